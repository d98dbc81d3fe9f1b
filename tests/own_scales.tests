// Examples of `scale_each_cut`. Labels are given lowest first, with | between them.

import bands { Cut, Phrases, Places, Scale, Style }
import ./helpers/legends { decimal_legend, ending_at, labels, legend, starting_at }

type Hundredths = Decimal(2)

const each_cut: Style = Style { scale_each_cut: true }

// Returns how a cut is written, where it has no neighbor to think of.
fn written(at: Int, style: Style, places: Places = 0) -> Text {
  labels([:starts_at(at)], 1, style, places)[0].trim_prefix("under ")
}

test "each cut takes its own scale, but only when asked" {
  cuts = starting_at([50_000, 1_000_000, 50_000_000, 1_000_000_000])
  dollars = Style { prefix: "$" }
  expect legend(cuts, 1, Style { ..dollars, scale_each_cut: true })
    == "under $50k | $50k to under $1M | $1M to under $50M | $50M to under $1B | $1B or more"
  expect labels(cuts, 1, dollars)[4] == "$1,000,000k or more"
}

test "a cut is written in full unless its scale saves two digits and needs at most two places" {
  pounds = Style { ..each_cut, prefix: "£" }
  expect legend(ending_at([12_570, 50_270, 1_234_000, 2_250_000]), 1, pounds)
    == "£12,570 or less | £12,571 to £50,270 | £50,271 to £1,234,000 | £1,234,001 to £2.25M | over £2.25M"

  positions = [999, 1_000, 1_250, 1_500, -1_500, 12_500, 1_250_000, 1_234_000]
  expect positions.map(at => written(at, each_cut))
    == ["999", "1k", "1,250", "1.5k", "-1.5k", "12.5k", "1.25M", "1,234,000"]
}

test "the places that a cut is padded to aren't digits that a scale saves" {
  expect written(125_000, Style { ..each_cut, min_places: 2 }, places: 2) == "1,250.00"
}

test "the scales are the caller's, in any order" {
  scales: List<Scale> = [Scale { zeros: 4, suffix: "万" }, Scale { zeros: 8, suffix: "億" }]
  for listed in [scales, scales.reversed()] {
    style = Style { ..each_cut, suffix: "円", scales: listed }
    expect legend(starting_at([3_000_000, 50_000_000, 100_000_000]), 1, style)
      == "under 300万円 | 300万円 to under 5,000万円 | 5,000万円 to under 1億円 | 1億円 or more"
  }
}

test "the first of equal scales wins, unless it would run into the unit or a phrase" {
  scales: List<Scale> = [Scale { zeros: 3, suffix: "k" }, Scale { zeros: 3, suffix: "千" }]
  expect written(5_000, Style { ..each_cut, scales }) == "5k"
  expect written(5_000, Style { ..each_cut, scales, suffix: "m" }) == "5千m"
  expect written(5_000, Style { ..each_cut, scales, phrases: Phrases { over: `{}plus` } }) == "5千"
}

test "a scale that would run into the unit is left out before the largest is chosen" {
  expect legend(starting_at([5_000, 1_000_000]), 1, Style { ..each_cut, suffix: "m²" })
    == "under 5,000m² | 5,000m² to 999,999m² | 1,000,000m² or more"
  scales: List<Scale> = [Scale { zeros: 4, suffix: "万" }, Scale { zeros: 6, suffix: "M" }]
  expect written(5_000_000, Style { ..each_cut, scales, suffix: "m²" }) == "500万m²"
}

test "ranges name the values beside a cut, unless they'd show more places than it does" {
  cuts: List<Cut<Hundredths>> = [:starts_at(1.25), :starts_at(2.5), :starts_at(4.75)]
  expect decimal_legend(cuts, 0.25, Style { ..each_cut, suffix: " h" })
    == "under 1.25 h | 1.25 h to under 2.5 h | 2.5 h to 4.5 h | 4.75 h or more"
  expect legend(starting_at([5_000, 10_000]), 1_000, each_cut)
    == "under 5k | 5k to 9k | 10k or more"
  expect legend([:ends_at(5_000), :starts_at(10_000)], 1, each_cut)
    == "5k or less | over 5k and under 10k | 10k or more"
}

test "an open end follows the owner of its cut" {
  expect legend(starting_at([18, 25, 35]), 1, each_cut)
    == "under 18 | 18 to 24 | 25 to 34 | 35 or more"
  expect legend(ending_at([17, 24, 34]), 1, each_cut)
    == "17 or less | 18 to 24 | 25 to 34 | over 34"
  expect legend(ending_at([999_999]), 1, each_cut) == "999,999 or less | over 999,999"
  expect legend(ending_at([100]), 12, each_cut) == "96 or less | over 96"
}

test "only numbers with no scale are padded" {
  dollars = Style { ..each_cut, prefix: "$", min_places: 2 }
  cuts: List<Cut<Hundredths>> = [
    :starts_at(10),
    :starts_at(500),
    :starts_at(1_500),
    :starts_at(2_000_000),
  ]
  expect decimal_legend(cuts, 0.01, dollars)
    == "under $10.00 | $10.00 to $499.99 | $500.00 to under $1.5k | $1.5k to under $2M | $2M or more"
}

test "a zero at a cut's scale has neither the scale's suffix nor padding" {
  dollars = Style { ..each_cut, prefix: "$", min_places: 2 }
  expect legend(starting_at([-5_000, 1_000]), 1_000, dollars)
    == "under -$5k | -$5k to $0 | $1k or more"
  expect written(0, dollars) == "$0.00"
}

test "a band of one value is scaled as if it were a cut" {
  expect legend(starting_at([100, 1_000, 1_010]), 12, each_cut)
    == "under 108 | 108 to under 1k | 1,008 | 1,020 or more"
  expect legend([:ends_at(1_999_999), :starts_at(2_000_001)], 1, each_cut)
    == "1,999,999 or less | 2M | 2,000,001 or more"
}

test "a cut is written in full if the range below would borrow its scale" {
  expect legend(starting_at([100, 500_000, 1_000_000]), 1, each_cut)
    == "under 100 | 100 to 499,999 | 500,000 to under 1M | 1M or more"
  expect legend(starting_at([100, 1_000, 500_000, 1_000_000]), 1, each_cut)
    == "under 100 | 100 to under 1k | 1k to under 500k | 500k to under 1M | 1M or more"
  expect legend(starting_at([-2_000_000, -1_000, 0]) + ending_at([0, 1_250_000]), 1, each_cut)
    == "under -2M | -2M to under -1k | -1k to -1 | 0 | 1 to 1,250,000 | over 1,250,000"
}

test "a scale is only borrowed if the first number would still be the lower" {
  expect legend(starting_at([5, 5_000]), 1, each_cut) == "under 5 | 5 to under 5k | 5k or more"
  expect legend(starting_at([4, 5_000]), 1, each_cut) == "under 4 | 4 to 4,999 | 5,000 or more"
  expect legend(starting_at([-100, 1_000]), 1, each_cut)
    == "under -100 | -100 to 999 | 1,000 or more"
  expect legend(starting_at([-5_123, -1_000]), 1, each_cut)
    == "under -5,123 | -5,123 to -1,001 | -1,000 or more"
}

test "it's the numbers that a range shows which count, and not its cuts" {
  expect legend([:ends_at(4), :starts_at(5_000)], 1, each_cut)
    == "4 or less | 5 to under 5k | 5k or more"
  expect legend([:ends_at(0), :starts_at(5_000)], 1, each_cut)
    == "0 or less | 1 to 4,999 | 5,000 or more"
}

test "a zero, or a band of one value, neither borrows a scale nor lends one" {
  expect legend(starting_at([0, 5_000]), 1, each_cut) == "under 0 | 0 to under 5k | 5k or more"
  expect legend(starting_at([-1_234_000, 1_000]), 1_000, each_cut)
    == "under -1,234,000 | -1,234,000 to 0 | 1k or more"
  expect legend(starting_at([-1_001, -1_000]), 1, each_cut) == "under -1,001 | -1,001 | -1k or more"
}

test "a cut that loses its scale can take the next cut's with it" {
  expect legend(starting_at([-9_123, -8_000, -7_000, 0]), 1, each_cut)
    == "under -9,123 | -9,123 to -8,001 | -8,000 to -7,001 | -7,000 to -1 | 0 or more"
}

test "no cuts and empty bands are as they are with a shared scale" {
  expect legend([], 1, each_cut) == "any value"
  expect legend(starting_at([100, 1_000, 1_005]), 12, each_cut) fails :empty_bands([2])
}

test "cuts at the ends of Int's range are labeled" {
  expect legend([:ends_at(Int.min_value()), :starts_at(Int.max_value())], 1, each_cut, places: 18)
    == "-9.223372036854775808 or less | -9.223372036854775807 to 9.223372036854775806 | 9.223372036854775807 or more"
  expect written(9_000_000_000_000_000_000, each_cut) == "9,000,000T"
}

const spanish: Style = Style {
  ..each_cut,
  phrases: Phrases { from_to: `de {} a {}` },
  scales: [
    Scale { zeros: 3, suffix: " mil" },
    Scale { zeros: 6, suffix: " millones" },
    Scale { zeros: 9, suffix: " mil millones" },
  ],
}

fn one_band(start: Int, end: Int, style: Style) -> Text {
  legend([:starts_at(start), :ends_at(end)], 1, style)
}

test "a cut is written in full if the range below would borrow the end of its scale" {
  expect one_band(2_000, 5_000_000_000, spanish)
    == "under 2 mil | de 2 mil a 5,000,000,000 | over 5,000,000,000"
  expect one_band(500, 5_000_000_000, spanish)
    == "under 500 | de 500 a 5,000,000,000 | over 5,000,000,000"
}

test "a first number that has a scale can borrow another" {
  korean = Style {
    ..each_cut,
    phrases: Phrases { from_to: `{}~{}` },
    scales: [
      Scale { zeros: 3, suffix: "천" },
      Scale { zeros: 4, suffix: "만" },
      Scale { zeros: 8, suffix: "억" },
    ],
    suffix: "원",
    suffix_once: true,
  }

  expect one_band(1_000, 50_000_000, korean) == "under 1천원 | 1천~50,000,000원 | over 50,000,000원"

  japanese = Style {
    ..each_cut,
    phrases: Phrases { from_to: `{}〜{}` },
    scales: [
      Scale { zeros: 3, suffix: "千" },
      Scale { zeros: 4, suffix: "万" },
      Scale { zeros: 7, suffix: "千万" },
    ],
    suffix: "円",
    suffix_once: true,
  }

  expect one_band(1_000, 50_000_000, japanese)
    == "under 1千円 | 1千〜50,000,000円 | over 50,000,000円"
}

test "scales that combine stand if the first number would no longer be the lower" {
  expect one_band(5_000, 5_000_000_000, spanish)
    == "under 5 mil | de 5 mil a 5 mil millones | over 5 mil millones"
  expect one_band(2_000, 5_000_000, spanish)
    == "under 2 mil | de 2 mil a 5 millones | over 5 millones"
  expect one_band(2_000, 5_000_000_000, each_cut) == "under 2k | 2k to 5B | over 5B"
}

test "a first number with a scale borrows none if it's negative, or its scale is the second's" {
  expect one_band(-5_000, 2_000_000, each_cut) == "under -5k | -5k to 2M | over 2M"
  thousands = Style { ..each_cut, scales: [Scale { zeros: 3, suffix: "k" }] }
  expect one_band(2_000, 5_000_000, thousands) == "under 2k | 2k to 5,000k | over 5,000k"
}

test "a scale can be borrowed even in a language whose scales don't combine" {
  expect one_band(1_000, 5_000_000_000_000_000, each_cut)
    == "under 1k | 1k to 5,000,000,000,000,000 | over 5,000,000,000,000,000"
  expect one_band(1_000, 1_000_000_000_000_000, each_cut) == "under 1k | 1k to 1,000T | over 1,000T"
}
