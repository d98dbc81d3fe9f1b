// Reads the finished labels as a person would, and compares that with the caller's cuts. Nothing
// here shares code with the package.

import bands { Cut, Places, Style }
import ./round_cuts { Few, Legend, cut_at, in_order, position }

// What a label says, in half units of the data. An end that's left out moves in by one half.
data Reading { low: i128?, high: i128? }

fn read_label(label: Str, places: Int) -> Reading {
  halves = label.words().map(word => read_number(word, places).map(units => units * 2))
  shape = label.words().map(word => if read_number(word, places) is none { word } else { "N" })
  n = halves.filter_map(number => number)
  match shape.join(" ") {
    "any value" => Reading { low: none, high: none }
    "N" => Reading { low: n[0], high: n[0] }
    "under N" => Reading { low: none, high: n[0] - 1 }
    "N or less" => Reading { low: none, high: n[0] }
    "over N" => Reading { low: n[0] + 1, high: none }
    "N or more" => Reading { low: n[0], high: none }
    "N to N" => Reading { low: n[0], high: n[1] }
    "N to under N" => Reading { low: n[0], high: n[1] - 1 }
    "over N to N" => Reading { low: n[0] + 1, high: n[1] }
    "over N and under N" => Reading { low: n[0] + 1, high: n[1] - 1 }
    else => panic("can't read {label}")
  }
}

// Returns a number such as -1,234.5k in units of the data, or none for any other word.
fn read_number(word: Str, places: Int) -> i128? {
  if not word.bytes.any(byte => byte.is_digit()) { return none }

  var number: i128 = 0, zeros = places, is_fraction = false
  for byte in word.trim_prefix("-").bytes {
    match byte {
      '0'..='9' => {
        number = number * 10 + i128(byte - '0')
        if is_fraction { zeros -= 1 }
      }
      '.' => is_fraction = true
      ',' => {}
      else => zeros += scale_zeros(byte) else panic("can't read {word}")
    }
  }

  for _ in 0..zeros { number *= 10 }
  for _ in zeros..0 {
    if number % 10 != 0 { panic("{word} is finer than the data") }
    number /= 10
  }

  if word.starts_with("-") { -number } else { number }
}

fn scale_zeros(letter: u8) -> Int? { "kMBT".find(letter).map(index => 3 * (index + 1)) }

fn admits(reading: Reading, value: Int) -> Bool {
  halves = i128(value) * 2
  (reading.low else halves) <= halves <= (reading.high else halves)
}

fn real_band(value: Int, cuts: [Cut<Int>]) -> Int {
  cuts.count(cut => value > position(cut) or cut == :starts_at(value))
}

// The possible values near every cut. Each band that isn't empty has its ends among them.
fn values_to_try(cuts: [Cut<Int>], step: Int) -> List<Int> {
  var values: List<Int> = [0]
  for cut in cuts {
    for offset in -2..=2 {
      if Int.of((i128(position(cut) / step) + offset) * step) is some(value) { values.push(value) }
    }
  }

  values
}

// Checks one call, whose cuts are in order. Returns the first empty band, if it has one.
fn check_call(cuts: [Cut<Int>], step: Int, style: Style, places: Places) -> Int? {
  values = values_to_try(cuts, step)
  members =
    List.filled_by(cuts.size + 1, band => values.filter(value => real_band(value, cuts) == band))
  empty = List.filled_by(members.size, band => band).filter(band => members[band].is_empty())
  if not empty.is_empty() {
    expect bands.label(cuts, step, style, places) fails :empty_bands(listed) and listed == empty
    return empty[0]
  }

  labeled = bands.label(cuts, step, style, places)
  readings = labeled.map(band => read_label(band.label, places))
  expect labeled.size == members.size
  for index, band in labeled {
    for value in values {
      expect admits(readings[index], value) == members[index].has(value)
    }

    expect band.first == if index > 0 { members[index].min() } else { none }
    expect band.last == if index < cuts.size { members[index].max() } else { none }
    expect band.label.has(' ') == (band.first is none or band.first != band.last)
    if index > 0 {
      expect readings[index - 1].high is some(end)
        and readings[index].low is some(start)
        and end < start
    }
  }

  // All the numbers but zero end with the same scale, or with none.
  numbers = labeled
    .flat_map(band => band.label.words().map(word => Text(word)))
    .filter(word => read_number(word, places) is some(units) and units != 0)
  expect Set.of(numbers.map(word => scale_zeros(word[word.size - 1]) else 0)).size <= 1
  none
}

// Drops a cut beside an empty band until there are none, so that every input ends in labels.
fn check_and_mend(unsorted: [Cut<Int>], step: Int, style: Style, places: Places) {
  var cuts = in_order(unsorted)
  while check_call(cuts, step, style, places) is some(empty) { _ = cuts.remove(max(empty - 1, 0)) }
}

type Step = Int where it > 0

// The model is slow on long lists.
type AnyCuts = List<Cut<Int>> where it.size <= 8

test "round cuts read back as their bands" (legend: Legend, places: Few, min_places: Few) {
  check_and_mend(legend.cuts(), legend.step(), Style { min_places }, places)
}

test "any cuts read back as their bands" (
  cuts: AnyCuts,
  step: Step,
  places: Places,
  min_places: Places,
) {
  check_and_mend(cuts, step, Style { min_places }, places)
}

test "every pair of small cuts reads back as its bands" {
  step = each(1, 2, 3, 5, 7, 10, 12)
  for low in -12..=12 {
    for high in low..=21 {
      for sides in 0..4 {
        check_and_mend([cut_at(low, sides < 2), cut_at(high, sides % 2 == 0)], step, Style {}, 1)
      }
    }
  }
}
