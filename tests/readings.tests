// Reads the finished labels as a person would, and compares that with the caller's cuts.

import bands { Cut, Places, Scale, Style }
import ./helpers/drawn_cuts { DrawnCuts, Few, cut_at }
import ./helpers/locales { Locale, Unit, style_for }
import ./helpers/read_back { check_and_mend }
import ./helpers/reader { read_label }

type Step = Int where it > 0

// Reading back is slow on long lists.
type AnyCuts = List<Cut<Int>> where it.size <= 8

test "round cuts read back as their bands" (drawn: DrawnCuts, places: Few, min_places: Few) {
  check_and_mend(drawn.cuts(), drawn.step(), Style { min_places }, places)
}

test "labels in other languages and units read back as their bands" (
  drawn: DrawnCuts,
  locale: Locale,
  unit: Unit,
  places: Few,
  min_places: Few,
) {
  for suffix_once in [false, true] {
    style = Style { ..style_for(locale, unit), min_places, suffix_once }
    check_and_mend(drawn.cuts(), drawn.step(), style, places)
  }
}

// A Spanish reader carries the last words of a range back to a first number that lacks them, so
// long as the range then still goes upward.
test "no range in Spanish can be read as starting higher than it does" {
  style = Style {
    scales: [
      Scale { zeros: 3, suffix: " mil" },
      Scale { zeros: 6, suffix: " millones" },
      Scale { zeros: 9, suffix: " mil millones" },
      Scale { zeros: 12, suffix: " billones" },
    ],
    scale_each_cut: true,
  }

  numbers = List.filled_by(17, zeros => 10.pow(zeros)).flat_map(one => [one, 2 * one, 5 * one + 1])
  var misread = List<Text>()
  for index, start in numbers {
    for end in numbers[index + 1..] {
      label = bands.label([:starts_at(start), :ends_at(end)], 1, style)[1].label
      [low, high] = read_label(label, style, 0).numbers else panic("it's a range")
      for scale in style.scales {
        if label.ends_with(scale.suffix)
            and low.zeros != high.zeros
            and low.units * 10.pow(scale.zeros) < high.units {
          misread.push(label)
        }
      }
    }
  }

  expect misread == []
}

test "any cuts read back as their bands" (
  cuts: AnyCuts,
  step: Step,
  places: Places,
  min_places: Places,
) {
  check_and_mend(cuts, step, Style { min_places }, places)
}

test "every pair of small cuts reads back as its bands" {
  step = each(1, 2, 3, 5, 7, 10, 12)
  for low in -12..=12 {
    for high in low..=21 {
      for sides in 0..4 {
        check_and_mend([cut_at(low, sides < 2), cut_at(high, sides % 2 == 0)], step, Style {}, 1)
      }
    }
  }
}
