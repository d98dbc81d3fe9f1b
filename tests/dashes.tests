// After a negative number, a range's dash would pass for a minus sign, as in "-5-4". Labels are
// given lowest first, with | between them.

import bands { Phrases, Style }
import ./helpers/drawn_cuts { Few, DrawnCuts, with_no_empty_band }
import ./helpers/legends { labels, legend, starting_at, with_range }

test "a range's dash gets a space on each side if its first number is negative" {
  style = with_range(`{}-{}`, Style { scale_each_cut: each(false, true) })
  expect legend(starting_at([-10, -5, 5, 10]), 1, style)
    == "under -10 | -10 - -6 | -5 - 4 | 5-9 | 10 or more"
}

test "the spaces come between the dash and a unit" {
  celsius = with_range(`{}–{}`, Style { minus_sign: "−", suffix: "°C" })
  expect legend(starting_at([-5, 0, 5]), 1, Style { ..celsius, suffix_once: true })
    == "under −5°C | −5 – −1°C | 0–4°C | 5°C or more"
  expect legend(starting_at([-5, 5]), 1, celsius) == "under −5°C | −5°C – 4°C | 5°C or more"

  dollars = with_range(`{}-{}`, Style { prefix: "$" })
  expect legend(starting_at([-5, 5]), 1, dollars) == "under -$5 | -$5 - $4 | $5 or more"
}

test "anything but a lone dash is left as it is" {
  words = each(" - ", "- ", "—", "~", "..", "%–%", "kg-")
  from_to = `{}` + words + `{}`
  expect legend(starting_at([-5, 5]), 1, with_range(from_to)) == "under -5 | -5{words}4 | 5 or more"
}

test "a dash beside a phrase's own currency isn't alone" {
  expect legend(starting_at([-5, 5]), 1, with_range(`${}-${}`)) == "under -5 | $-5-$4 | 5 or more"
}

test "one kind of range may have a lone dash, and another a dash with spaces" {
  phrases = Phrases { from_to: `{}-{}`, from_to_under: `{} - {}` }
  expect legend(starting_at([-5, 5, 10]), 1, Style { phrases })
    == "under -5 | -5 - 4 | 5-9 | 10 or more"
}

// All four kinds of range, with only `words` between their numbers.
fn ranges_with(words: Str) -> Phrases {
  range = `{}` + words + `{}`
  Phrases {
    from_to: range,
    from_to_under: "[{range})",
    over_to: "({range}]",
    over_to_under: "({range})",
  }
}

const dashes: List<Text> = [
  "-",
  "\u{2010}",
  "\u{2011}",
  "\u{2012}",
  "–",
  "−",
  "－",
  "\u{200e}-\u{200e}",
]

test "any dash is spaced in just the ranges that start below zero, and nothing else changes" (
  drawn: DrawnCuts,
  places: Few,
  scale_each_cut: Bool,
  suffix_once: Bool,
) {
  cuts = with_no_empty_band(drawn.cuts(), drawn.step())
  style = Style { phrases: ranges_with("~"), suffix: "°C", scale_each_cut, suffix_once }
  with_tildes = labels(cuts, drawn.step(), style, places)
  for dash in dashes {
    expected = with_tildes.map(label => {
      starts_below_zero = label.cut('~').0.contains("-")
      label.replace("~", if starts_below_zero { " {dash} " } else { dash })
    })

    dashed = Style { ..style, phrases: ranges_with(dash) }
    expect labels(cuts, drawn.step(), dashed, places) == expected
  }
}
