// Styles that come close to being refused, but are harmless, in real use or taken on trust.

import bands { Phrases, Style }
import ../helpers/legends { labels, sample_labels, starting_at, with_range }

test "units in real use are accepted" {
  for prefix in ["$", "US$ ", "Rs.", "kr. ", "€", "×", "CO2: "] {
    expect sample_labels(Style { prefix })[1] == "{prefix}5 to {prefix}9"
  }

  for suffix in ["%", "kg", "MB", "kΩ", " m²", " m2", " per 100,000", "/10", ".", ".-", "円"] {
    expect sample_labels(Style { suffix })[1] == "5{suffix} to 9{suffix}"
  }

  expect sample_labels(Style { suffix: "k", scales: [] })[1] == "5k to 9k"
}

test "phrases in real use are accepted" {
  for (phrase, label) in [
    (`{}-{}`, "5-9"),
    (`{}–{}`, "5–9"),
    (`{} - {}`, "5 - 9"),
    (`${}-${}`, "$5-$9"),
    (`US${}-US${}`, "US$5-US$9"),
    (`€ {}–€ {}`, "€ 5–€ 9"),
    (`€ {} - € {}`, "€ 5 - € 9"),
    (`{}kg–{}kg`, "5kg–9kg"),
    (`10-year {} to {}`, "10-year 5 to 9"),
    (`[{}，{}]`, "[5，9]"),
    (`{}元—{}元`, "5元—9元"),
    (`{}——{}`, "5——9"),
    (`{}…{}`, "5…9"),
    (`{}..{}`, "5..9"),
    (`[{}, {}]`, "[5, 9]"),
    (`{} to {} per 1,000`, "5 to 9 per 1,000"),
  ] {
    expect sample_labels(with_range(phrase))[1] == label
  }

  expect sample_labels(with_range(`{}-{}`, Style { prefix: "$", suffix: "/h" }))[1] == "$5/h-$9/h"
  expect sample_labels(Style { phrases: Phrases { under: `under-{}s`, or_more: `{}+` } })
    == ["under-5s", "5 to 9", "10+"]
  expect sample_labels(Style { phrases: Phrases { under: `<{}`, or_less: `〜{}`, or_more: `{}-` } })
    == ["<5", "5 to 9", "10-"]
}

test "a unit can keep a number apart from the digits in a phrase" {
  expect sample_labels(with_range(`2024 {} to {}`, Style { prefix: "$" }))[1] == "2024 $5 to $9"
  expect sample_labels(with_range(`{} to {} 2024`, Style { suffix: "%" }))[1] == "5% to 9% 2024"
}

test "a dot may follow a letter that carries a vowel sign or an accent" {
  prefix = each("रु.", "ரூ.", "e\u{301}.")
  expect sample_labels(Style { prefix })[1] == "{prefix}5 to {prefix}9"
}

test "a plus sign that stands apart from the start of a number is accepted" {
  expect sample_labels(Style { phrases: Phrases { or_more: `{}+` } })[2] == "10+"
  for over in [`+ de {}`, `+ {}`, `+ de ${}`, `+USD {}`] {
    expect sample_labels(Style { phrases: Phrases { over } })[1] == "5 to 9"
  }

  expect sample_labels(Style { suffix: " + VAT" })[1] == "5 + VAT to 9 + VAT"
  expect sample_labels(with_range(`{}-{}`, Style { suffix: "+" }))[1] == "5+-9+"
  expect sample_labels(Style { prefix: "±" })[1] == "±5 to ±9"
}

test "phrases differ if one has a space where the other has none" {
  expect sample_labels(Style { phrases: Phrases { or_more: `under{}` } })[2] == "under10"
}

test "a phrase keeps its own spaces in a label" {
  under = " less \u{a0}than \{} "
  expect sample_labels(Style { phrases: Phrases { under } })[0] == " less \u{a0}than 5 "
}

test "direction marks and wide forms are kept in the labels" {
  style = Style { minus_sign: "\u{200e}-", suffix: "\u{a0}\u{200f}₪" }
  expect labels([:starts_at(-5)], 1, style)[0] == "under \u{200e}-5\u{a0}\u{200f}₪"
  expect sample_labels(with_range(`{}－{}`, Style { suffix: "％" }))[1] == "5％－9％"
}

test "some text that could change a number is taken on trust" {
  expect sample_labels(Style { suffix: "e3", suffix_once: true })
    == ["under 5e3", "5 to 9e3", "10e3 or more"]
  expect sample_labels(Style { phrases: Phrases { under: `-USD {}` } })
    == ["-USD 5", "5 to 9", "10 or more"]
  expect labels(starting_at([5_000, 8_000]), 1, Style { suffix: " k" })
    == ["under 5k k", "5k k to under 8k k", "8k k or more"]
}
