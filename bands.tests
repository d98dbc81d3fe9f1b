import ./tests/helpers/legends { decimal_labels, labels, starting_at }

type Amount = Decimal(3)
type Usd = Decimal(2)

test "each band has a label, and its first and last values" {
  expect label([:starts_at(5), :starts_at(10)], step: 1) == [
    Band { label: "under 5", first: none, last: 4 },
    Band { label: "5 to 9", first: 5, last: 9 },
    Band { label: "10 or more", first: 10, last: none },
  ]
}

test "labels follow the owner of each cut, and the step" {
  expect labels([:ends_at(5), :ends_at(10)]) == ["5 or less", "6 to 10", "over 10"]
  expect labels([:starts_at(12), :starts_at(33)], 5) == ["under 15", "15 to 30", "35 or more"]
}

test "single values and a band with no ends have their own wording" {
  expect labels([:starts_at(1), :starts_at(2), :starts_at(3)]) == ["under 1", "1", "2", "3 or more"]
  expect labels([]) == ["any value"]
}

test "an empty band is reported" {
  expect labels([:starts_at(11), :starts_at(14)], 5) fails :empty_bands([1])
  expect "{Problem.empty_bands([1, 3])}" == "no value can fall in the bands at indexes [1, 3]"
}

test "the other problems say what's wrong" {
  expect "{Problem.step_not_positive}" == "the step must be more than zero"
  expect "{Problem.out_of_order(2)}" == "the cut at index 2 is lower than the one before it"
  expect "{Problem.bad_phrase("few")}" == `the phrase "few" needs one {} for each of its numbers`
  expect "{Problem.ambiguous("1")}" == `"1" in the style could be read in more than one way`
}

test "the caller's phrases are used" {
  phrases = Phrases { under: `{}未満`, only: `ちょうど{}`, from_to: `{}〜{}`, or_more: `{}以上` }
  expect labels([:starts_at(5), :starts_at(6), :starts_at(10)], 1, Style { phrases })
    == ["5未満", "ちょうど5", "6〜9", "10以上"]
}

test "each of the ten phrases is the caller's" {
  phrases = Phrases {
    any_value: "all",
    only: `={}`,
    under: `<{}`,
    or_less: `≤{}`,
    over: `>{}`,
    or_more: `≥{}`,
    from_to: `[{}; {}]`,
    from_to_under: `[{}; {})`,
    over_to: `({}; {}]`,
    over_to_under: `({}; {})`,
  }

  style = Style { phrases }
  expect decimal_labels<Amount>([], 0.1, style) == ["all"]
  expect decimal_labels<Amount>(
    [:starts_at(1), :starts_at(2), :ends_at(3), :ends_at(4), :starts_at(5)],
    0.1,
    style,
  ) == ["<1", "[1; 2)", "[2; 3]", "(3; 4]", "(4; 5)", "≥5"]
  expect decimal_labels<Amount>([:ends_at(1), :ends_at(2)], 1, style) == ["≤1", "=2", ">2"]
}

test "a phrase that isn't set stays in English" {
  phrases = Phrases { under: `unter {}`, or_more: `ab {}` }
  expect labels(starting_at([5_000, 8_000]), 1, Style { phrases })
    == ["unter 5k", "5k to under 8k", "ab 8k"]
}

test "a minus sign is kept apart from a letter, where it would pass for a hyphen" {
  style = Style { phrases: Phrases { under: `U{}`, from_to: `{}to{}` } }
  expect labels([:starts_at(-9), :starts_at(-4), :starts_at(5)], 1, style)
    == ["U -9", "-9to -5", "-4to4", "5 or more"]
  expect labels([:starts_at(18)], 1, style)[0] == "U18"
}

test "a minus sign that can't pass for a hyphen gets no space" {
  expect labels([:starts_at(-5)], 1, Style { phrases: Phrases { under: `<{}` } })[0] == "<-5"
  expect labels([:starts_at(-5)], 1, Style { phrases: Phrases { under: `低于{}` } })[0] == "低于-5"
  expect labels([:starts_at(-5)], 1, Style {
    phrases: Phrases { under: `U{}` },
    minus_sign: "−",
  })[0] == "U−5"
}

test "a unit that looks like a placeholder isn't filled in" {
  expect labels([:starts_at(5), :starts_at(10)], 1, Style { suffix: `{}` })[1] == `5{} to 9{}`
}

test "decimal bands have their exact first and last values, however they're worded" {
  expect label_decimals<Amount>([:starts_at(5), :starts_at(10)], step: 0.01) == [
    Band { label: "under 5", first: none, last: 4.99 },
    Band { label: "5 to under 10", first: 5, last: 9.99 },
    Band { label: "10 or more", first: 10, last: none },
  ]
}

test "a float that's rounded as README.md says moves no value across its cut" {
  at = each(4.9904, 4.9906, 4.991, -4.9904, -4.9906)
  up = Amount.from_float(at, :ceiling) else panic("it's in range")
  down = Amount.from_float(at, :floor) else panic("it's in range")
  starting = label_decimals<Amount>([:starts_at(up)], 0.001)
  expect starting[0].last is some(last) and F64(last.units) / 1000.0 < at
  expect starting[1].first is some(first) and F64(first.units) / 1000.0 >= at
  ending = label_decimals<Amount>([:ends_at(down)], 0.001)
  expect ending[0].last is some(last) and F64(last.units) / 1000.0 <= at
  expect ending[1].first is some(first) and F64(first.units) / 1000.0 > at
}

test "the wording changes if that saves decimal places" {
  expect decimal_labels<Amount>([:ends_at(5), :ends_at(10)], 0.01)
    == ["5 or less", "over 5 to 10", "over 10"]
  expect decimal_labels<Amount>([:ends_at(-1), :starts_at(1)], 0.01)
    == ["-1 or less", "over -1 and under 1", "1 or more"]
  expect decimal_labels<Amount>([:ends_at(4.99), :ends_at(9.99)], 0.01)
    == ["under 5", "5 to under 10", "10 or more"]
}

test "a range names its last value if that takes no more places" {
  expect decimal_labels<Amount>([:starts_at(18.5), :starts_at(25)], 0.1)
    == ["under 18.5", "18.5 to 24.9", "25 or more"]
}

test "a number is only shortened within the gap between two values" {
  cuts: List<Cut<Amount>> = [:starts_at(1.375), :starts_at(2.75)]
  expect decimal_labels<Amount>(cuts, 0.125) == ["under 1.3", "1.3 to under 2.7", "2.7 or more"]
  expect decimal_labels<Amount>(cuts, 0.001) == ["under 1.375", "1.375 to 2.749", "2.75 or more"]
}

test "a single value keeps all its digits" {
  expect decimal_labels<Amount>([:starts_at(0.125), :ends_at(0.125)], 0.125)
    == ["under 0.125", "0.125", "over 0.125"]
}

test "prices can always show their cents" {
  style = Style { prefix: "$", min_places: 2 }
  expect labels([:starts_at(250), :starts_at(1_000)], 1, style, places: 2)
    == ["under $2.50", "$2.50 to $9.99", "$10.00 or more"]
}

test "money is rounded like any other number, unless it has to show its cents" {
  cuts: List<Cut<Usd>> = [:starts_at(0.75), :starts_at(1.25)]
  expect decimal_labels<Usd>(cuts, 0.25, Style { prefix: "$" })
    == ["under $0.7", "$0.7 to $1", "$1.2 or more"]
  expect decimal_labels<Usd>(cuts, 0.25, Style { prefix: "$", min_places: 2 })
    == ["under $0.75", "$0.75 to $1.00", "$1.25 or more"]
}

test "large numbers share the scale that takes the fewest digits" {
  expect labels(starting_at([25_000, 50_000])) == ["under 25k", "25k to under 50k", "50k or more"]
  expect labels(starting_at([500_000, 1_000_000, 2_500_000]))
    == ["under 0.5M", "0.5M to under 1M", "1M to under 2.5M", "2.5M or more"]
  expect labels(starting_at([-2_000, 0])) == ["under -2k", "-2k to under 0", "0 or more"]
}

test "999,999 is never rounded up to a million" {
  expect labels([:ends_at(999_999)]) == ["under 1M", "1M or more"]
  expect labels([:starts_at(999_999)]) == ["under 999,999", "999,999 or more"]
  expect labels([:ends_at(1_000_000)]) == ["1M or less", "over 1M"]
}

test "a coarse step lets scaled ranges name their last values" {
  expect labels(starting_at([5_000, 10_000]), 1_000) == ["under 5k", "5k to 9k", "10k or more"]
}

test "a scale that would read badly isn't used" {
  expect labels(starting_at([1_000, 2_345]))[1] == "1,000 to 2,344"
  expect labels(starting_at([10, 1_000, 10_000]))[0] == "under 10"
  expect labels(starting_at([500, 1_000]))[1] == "500 to 999"
}

test "a scale isn't used where it would run into the unit" {
  expect labels(starting_at([5_000]), 1, Style { suffix: "m²" })[0] == "under 5,000m²"
  expect labels(starting_at([5_000]), 1, Style { suffix: "mph" })[0] == "under 5,000mph"
  expect labels(starting_at([5_000]), 1, Style { phrases: Phrases { under: `under {}m²` } })
    == ["under 5,000m²", "5,000 or more"]
}

test "a scale doesn't run into a unit that's written as one character" {
  expect labels([:starts_at(5_000)], 1, Style { suffix: "㎡" })[0] == "under 5,000㎡"
}

test "a scale is never a metric prefix, but the caller can count in a larger unit" {
  cuts = starting_at([5_000, 7_500])
  expect labels(cuts, 100, Style { suffix: "W" })
    == ["under 5,000W", "5,000W to 7,400W", "7,500W or more"]
  expect labels(cuts, 100, Style { suffix: "kW" }, places: 3)
    == ["under 5kW", "5kW to 7.4kW", "7.5kW or more"]
}

test "a scale is still used where it stands apart from the unit" {
  expect labels(starting_at([5_000]), 1, Style { suffix: " m²" })[0] == "under 5k m²"
  expect labels(starting_at([5_000]), 1, Style { suffix: "€" })[0] == "under 5k€"
  expect labels(starting_at([5_000]), 1, Style { suffix: "%", phrases: Phrases { under: `{}ish` } })
    == ["5k%ish", "5k% or more"]
  scales: List<Scale> = [Scale { zeros: 3, suffix: "k" }, Scale { zeros: 4, suffix: "万" }]
  expect labels(starting_at([50_000]), 1, Style { scales, suffix: "km" })[0] == "under 5万km"
}

test "a tie goes to the scale that's listed first" {
  (tens, hundreds) = (Scale { zeros: 1, suffix: "da" }, Scale { zeros: 2, suffix: "h" })
  expect labels(starting_at([250]), 1, Style { scales: [tens, hundreds] })[0] == "under 25da"
  expect labels(starting_at([250]), 1, Style { scales: [hundreds, tens] })[0] == "under 2.5h"
}

test "every digit of a fraction counts against a scale" {
  expect labels(starting_at([1_234_000]))[0] == "under 1,234k"
}

test "the scales are the caller's" {
  scales: List<Scale> = [Scale { zeros: 4, suffix: "万" }, Scale { zeros: 8, suffix: "億" }]
  expect labels(starting_at([3_000_000]), 1, Style { scales }) == ["under 300万", "300万 or more"]
  expect labels(starting_at([1_990, 2_000]), 1, Style { scales: [], group_separator: "" })
    == ["under 1990", "1990 to 1999", "2000 or more"]
}

test "cuts at the ends of Int's range are labeled" {
  expect labels([:ends_at(Int.min_value()), :starts_at(Int.max_value())]) == [
    "-9,223,372,036,854,775,808 or less",
    "-9,223,372,036,854,775,807 to 9,223,372,036,854,775,806",
    "9,223,372,036,854,775,807 or more",
  ]
}
