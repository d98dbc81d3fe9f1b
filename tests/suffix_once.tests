// Examples of `suffix_once`, and what it leaves alone. Labels are given lowest first, with |
// between them.

import bands { Cut, Phrases, Style }
import ./helpers/drawn_cuts { Few, DrawnCuts, with_no_empty_band }
import ./helpers/legends {
  decimal_legend, labels, legend, starting_at, with_range, with_suffix_once,
}

type Tenths = Decimal(1)
type Hundredths = Decimal(2)

test "a range has its suffix once, but only when asked" {
  cuts = starting_at([2, 4, 8])
  nights = Style { suffix: " nights" }
  expect legend(cuts, 1, with_suffix_once(nights))
    == "under 2 nights | 2 to 3 nights | 4 to 7 nights | 8 nights or more"
  expect labels(cuts, 1, nights)[1] == "2 nights to 3 nights"
  expect legend([], 1, with_suffix_once(nights)) == "any value"
}

test "a range that starts over a number has its suffix once" {
  cuts: List<Cut<Tenths>> = [:ends_at(2), :ends_at(5), :ends_at(20)]
  expect decimal_legend<Tenths>(cuts, 0.1, with_suffix_once(Style { suffix: " kg" }))
    == "2 kg or less | over 2 to 5 kg | over 5 to 20 kg | over 20 kg"
}

test "the first number keeps its prefix and its scale" {
  salary = Style { prefix: "$", suffix: " a year" }
  expect legend(starting_at([15_000, 25_000, 50_000]), 1, with_suffix_once(salary))
    == "under $15k a year | $15k to under $25k a year | $25k to under $50k a year | $50k a year or more"
}

test "the first number keeps its sign, and a band of one value keeps its suffix" {
  cuts: List<Cut<Tenths>> = [:starts_at(-5), :starts_at(0), :ends_at(0), :starts_at(5)]
  expect decimal_legend<Tenths>(cuts, 0.1, with_suffix_once(Style { suffix: "%" }))
    == "under -5% | -5 to under 0% | 0% | over 0 and under 5% | 5% or more"
}

test "the first number keeps a scale of its own" {
  people = Style { suffix: " people", scale_each_cut: true }
  expect legend(starting_at([100, 1_000, 500_000, 2_000_000]), 1, with_suffix_once(people))
    == "under 100 people | 100 to under 1k people | 1k to under 500k people | 500k to under 2M people | 2M people or more"
}

test "the first number keeps its places, in the caller's phrases" {
  euros = Style {
    phrases: Phrases { under: `unter {}`, from_to: `{} bis {}`, or_more: `mindestens {}` },
    suffix: " €",
    min_places: 2,
    decimal_mark: ",",
    group_separator: ".",
  }

  cuts: List<Cut<Hundredths>> = [:starts_at(10), :starts_at(25), :starts_at(50)]
  expect decimal_legend<Hundredths>(cuts, 0.01, with_suffix_once(euros))
    == "unter 10,00 € | 10,00 bis 24,99 € | 25,00 bis 49,99 € | mindestens 50,00 €"
}

test "the space that a suffix starts with goes too" {
  style = Style { suffix: " km", phrases: Phrases { from_to: `{}–{}` } }
  expect legend(starting_at([5, 10, 20]), 1, with_suffix_once(style))
    == "under 5 km | 5–9 km | 10–19 km | 20 km or more"
}

test "a scale that would run into the suffix is left off both numbers" {
  style = Style { suffix: "m²", scale_each_cut: each(false, true) }
  expect legend(starting_at([5_000, 1_000_000]), 1, with_suffix_once(style))
    == "under 5,000m² | 5,000 to 999,999m² | 1,000,000m² or more"
}

test "a phrase keeps its words, even where they're the same as the suffix" {
  style = Style { suffix: " m", phrases: Phrases { from_to: `{} m up to {} deep` } }
  expect legend(starting_at([5, 10]), 1, with_suffix_once(style))
    == "under 5 m | 5 m up to 9 m deep | 10 m or more"
}

test "a scale is left out if it would run into the words after a first number" {
  cuts = starting_at([5_000, 10_000])
  base = Style { suffix: " up", scale_each_cut: each(false, true) }
  for phrases in [
    Phrases { from_to: `{}m to {}` },
    Phrases { from_to_under: `{}m to {}` },
    Phrases { over_to: `{}m to {}` },
    Phrases { over_to_under: `{}m to {}` },
  ] {
    style = Style { ..base, phrases }
    expect labels(cuts, 1_000, style)[0] == "under 5k up"
    expect legend(cuts, 1_000, with_suffix_once(style)).starts_with("under 5,000 up | 5,000")
  }
}

test "a scale is kept where the suffix still stands between it and the words" {
  phrases = Phrases { from_to: `{} to {}ish`, or_more: `{}plus` }
  style = Style { phrases, suffix: "%", scale_each_cut: each(false, true) }
  expect legend(starting_at([5_000, 10_000]), 1_000, with_suffix_once(style))
    == "under 5k% | 5k to 9k%ish | 10k%plus"
}

fn expect_no_change(cuts: [Cut<Int>], step: Int, style: Style, places: Few) {
  (off, on) = (Style { ..style, suffix_once: false }, Style { ..style, suffix_once: true })
  expected = bands.label(cuts, step, off, places) catch problem {
    expect bands.label(cuts, step, on, places) fails same and same == problem
    return
  }

  expect bands.label(cuts, step, on, places) == expected
}

test "with no suffix, the option changes no answer" (drawn: DrawnCuts, style: Style, places: Few) {
  cuts = with_no_empty_band(drawn.cuts(), drawn.step())
  expect_no_change(cuts, drawn.step(), Style { ..style, suffix: "" }, places)

  // A style that's drawn is nearly always refused, and these mostly aren't.
  for from_to in [`{} to {}`, `{}-{}`, `{}to{}`, `{},{}`] {
    plain = Style { ..with_range(from_to), scale_each_cut: style.scale_each_cut }
    expect_no_change(cuts, drawn.step(), plain, places)
    expect_no_change(drawn.cuts(), drawn.step(), plain, places)
  }
}
