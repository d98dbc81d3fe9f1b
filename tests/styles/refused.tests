// Which styles are refused, and what the failure names.

import bands { Phrases, Scale, Style }
import ../helpers/legends {
  labels, legend, sample_labels, starting_at, with_range, with_suffix_once,
}
import ../helpers/phrase_names { PhraseName, phrase_named }

// The default style, with one phrase replaced.
fn with_phrase(name: PhraseName, text: Str) -> Style {
  var style = Style {}
  edit phrase = phrase_named(edit style.phrases, name)
  phrase = text
  style
}

fn english(name: PhraseName) -> Text { phrase_named(Phrases {}, name) }

fn is_accepted(style: Style) -> Bool {
  _ = sample_labels(style) catch :ambiguous(_) { return false }
  true
}

test "phrases that would leave a doubt are refused" {
  expect labels([], 1, Style { phrases: Phrases { under: "few" } }) fails :bad_phrase("few")
  expect labels([], 1, Style { phrases: Phrases { only: `{} {}` } }) fails :bad_phrase(`{} {}`)
  expect labels([], 1, Style { phrases: Phrases { over_to: `{} to {}` } }) fails :ambiguous(
    `{} to {}`
  )
}

test "each phrase is checked, whether or not the cuts need it" {
  name = each(PhraseName.all)
  phrase = english(name)
  expect sample_labels(with_phrase(name, phrase + ` or {}`)) fails :bad_phrase(_)
  if name is not :any_value {
    expect sample_labels(with_phrase(name, phrase.replace_first(`{}`, "some"))) fails :bad_phrase(_)
    expect sample_labels(with_phrase(name, phrase.replace(`{}`, `1{}`))) fails :ambiguous(_)
  }
}

test "no two phrases can be the same" {
  name = each(PhraseName.all)
  for other in PhraseName.all {
    phrase = english(other)
    if other != name and phrase.count(`{}`) == english(name).count(`{}`) {
      expect sample_labels(with_phrase(name, phrase)) fails :ambiguous(part) and part == phrase
    }
  }
}

test "no two phrases can look the same" {
  for or_more in ["under\u{a0}\{}", "under \u{200b}\{}", `under  {}`] {
    expect sample_labels(Style { phrases: Phrases { or_more } }) fails :ambiguous(part)
      and part == or_more
  }

  expect sample_labels(Style { phrases: Phrases { under: ` {}` } }) fails :ambiguous(` {}`)

  phrases = Phrases { over: `über {}`, or_more: "u\u{308}ber \{}" }
  expect sample_labels(Style { phrases }) fails :ambiguous(part) and part == phrases.or_more
}

type Space = plain | no_break | narrow | wide | tab

table space_for(space: Space) -> Str {
  :plain    => " "
  :no_break => "\u{a0}"
  :narrow   => "\u{202f}"
  :wide     => "\u{3000}"
  :tab      => "\t"
}

// A change to a phrase that a reader wouldn't notice.
type Disguise =
  | other_space(Space)
  | extra_space(Space)
  | leading(Space)
  | trailing(Space)
  | zero_width_space
  | direction_marks
  | soft_hyphen
  | wide_letter

type Disguises = List<Disguise> where it.size <= 6

fn disguised(phrase: Str, disguise: Disguise) -> Text {
  match disguise {
    :other_space(space) => phrase.replace_first(" ", space_for(space))
    :extra_space(space) => phrase.replace(" ", " " + space_for(space))
    :leading(space) => space_for(space) + phrase
    :trailing(space) => phrase + space_for(space)
    :zero_width_space => phrase.replace_first(" ", " \u{200b} ")
    :direction_marks => "\u{2068}{phrase}\u{2069}"
    :soft_hyphen => phrase.replace_first("e", "\u{ad}e")
    :wide_letter => phrase.replace_first("o", "ｏ")
  }
}

test "however a phrase is disguised, it can stand for itself and for no other" (
  disguises: Disguises,
) {
  for original in PhraseName.all {
    var alike = english(original)
    for disguise in disguises { alike = disguised(alike, disguise) }
    for name in PhraseName.all {
      if english(name).count(`{}`) == english(original).count(`{}`) {
        expect is_accepted(with_phrase(name, alike)) == (name == original)
      }
    }
  }
}

test "a prefix that would change a number is refused" {
  prefix = each(
    "1",
    "$1",
    "1,",
    "1.",
    "1'",
    "1 ",
    "1\u{200b}",
    "１",
    ".",
    "$.",
    "-",
    "- ",
    "-$",
    "$-",
    "−",
    "–",
  )
  expect sample_labels(Style { prefix }) fails :ambiguous(part) and part == prefix
}

test "a suffix that would change a number is refused" {
  suffix =
    each("0", ",000", ".5", " 000", "\u{202f}000", "'000", "٠", "²", " ½", "k", "M€", "k a year")
  expect sample_labels(Style { suffix }) fails :ambiguous(part) and part == suffix
}

test "a scale that can't be the start of a word is refused before letters too" {
  scales: List<Scale> = [Scale { zeros: 3, suffix: " тыс." }, Scale { zeros: 4, suffix: "万" }]
  suffix = each(" тыс.руб.", "万km")
  expect sample_labels(Style { scales, suffix }) fails :ambiguous(part) and part == suffix
}

test "a range whose words would change a number is refused" {
  phrase = each(
    `{}{}`,
    `{} {}`,
    `{},{}`,
    `{}.{}`,
    `{}0{}`,
    `{}0 to {}`,
    `{} to 1{}`,
    `1{} to {}`,
    `{} to {},000`,
    `-{} to {}`,
    `{} to -{}`,
    `{} -{}`,
    `-${} to ${}`,
    `{}--{}`,
    `.{} to {}`,
    `{} to .{}`,
    `{}k to {}`,
    `{} to {}k`,
  )
  expect sample_labels(with_range(phrase)) fails :ambiguous(part) and part == phrase
}

test "an open end whose words would change its number is refused" {
  under = each(
    `-{}`,
    `<-{}`,
    `–{}`,
    `under 1{}`,
    `under .{}`,
    `under {}0`,
    `under {}M`,
    `低于-{}`,
    `低于.{}`,
  )
  expect sample_labels(Style { phrases: Phrases { under } }) fails :ambiguous(part)
    and part == under
}

test "a minus sign in a phrase is refused after a letter, or before any currency" {
  under = each(`under−{}`, `under▲{}`, `-US${}`, `-€ {}`)
  expect sample_labels(Style { phrases: Phrases { under }, minus_sign: "▲" }) fails :ambiguous(part)
    and part == under
}

test "a range's dash is refused if a scale would leave it touching just the second number" {
  scales: List<Scale> = [Scale { zeros: 3, suffix: "k " }]
  expect sample_labels(with_range(`{}-{}`, Style { scales })) fails :ambiguous(`{}-{}`)
  expect sample_labels(with_range(`{}-{}`, Style { scales, suffix: "m" }))[1] == "5m-9m"
}

test "the caller's own marks count too" {
  style = Style {
    decimal_mark: "·",
    group_separator: "_",
    minus_sign: "▲",
    scales: [Scale { zeros: 4, suffix: "万" }],
  }

  prefix = each("·", ".", "1_", "1·", "▲", "-")
  expect sample_labels(Style { ..style, prefix }) fails :ambiguous(part) and part == prefix
  for suffix in ["_000", "·5", ",000", ".5", "万円"] {
    expect sample_labels(Style { ..style, suffix }) fails :ambiguous(part) and part == suffix
  }

  expect sample_labels(with_range(`{} to ▲{}`, style)) fails :ambiguous(`{} to ▲{}`)
  expect sample_labels(with_range(`{} to ▲${}`, style)) fails :ambiguous(`{} to ▲${}`)
  expect sample_labels(with_range(`{} to ¤{}`, Style { minus_sign: "¤" })) fails :ambiguous(
    `{} to ¤{}`
  )
  expect sample_labels(Style { group_separator: " to " }) fails :ambiguous(`{} to {}`)
  expect sample_labels(Style { minus_sign: "٠" }) fails :ambiguous("٠")
}

test "marks that would change how a number reads are refused" {
  expect labels([], 1, Style { decimal_mark: "," }) fails :ambiguous(",")
  expect labels([], 1, Style { minus_sign: "" }) fails :ambiguous("")
  expect labels([], 1, Style { decimal_mark: " " }) fails :ambiguous(" ")
  expect labels([], 1, Style { group_separator: "0" }) fails :ambiguous("0")
  expect labels([:starts_at(1_234)], 1, Style { group_separator: " " })[0] == "under 1 234"
}

test "scales that a reader couldn't tell apart are refused" {
  scales: List<Scale> = [Scale { zeros: 3, suffix: "M" }, Scale { zeros: 6, suffix: "M" }]
  expect labels([], 1, Style { scales }) fails :ambiguous("M")
  expect labels([], 1, Style { scales: [Scale { zeros: 3, suffix: "" }] }) fails :ambiguous("")
}

test "a mark that can't be seen is refused" {
  mark = each("\u{200e}", "\u{ad}", " \u{200f}")
  expect sample_labels(Style { minus_sign: mark }) fails :ambiguous(part) and part == mark
  expect sample_labels(Style { decimal_mark: mark }) fails :ambiguous(part) and part == mark
  expect sample_labels(Style { scales: [Scale { zeros: 3, suffix: mark }] }) fails :ambiguous(part)
    and part == mark
}

test "text is refused if it looks like text that is" {
  for prefix in ["－", "‐", "‑", "．", ".\u{200e}", "1\u{200e}"] {
    expect sample_labels(Style { prefix }) fails :ambiguous(part) and part == prefix
  }

  for suffix in ["’000", "．5", "\u{200e}0", "ｋ", "\u{200b}k"] {
    expect sample_labels(Style { suffix }) fails :ambiguous(part) and part == suffix
  }

  expect sample_labels(with_range("\{}\u{200e}\{}")) fails :ambiguous(_)
  expect sample_labels(Style { group_separator: "．" }) fails :ambiguous("．")
  scales: List<Scale> = [Scale { zeros: 6, suffix: " Mio." }]
  expect sample_labels(Style { scales, suffix: "\u{a0}Mio. €" }) fails :ambiguous("\u{a0}Mio. €")
}

test "words and units that are only harmful together are refused" {
  expect sample_labels(with_range(`{} to {}000`, Style { suffix: "," })) fails :ambiguous(
    `{} to {}000`
  )
  expect sample_labels(with_range(`1{} to {}`, Style { prefix: " " })) fails :ambiguous(`1{} to {}`)
  expect sample_labels(with_range(`{},{}`, Style { suffix: " m2" })) fails :ambiguous(`{},{}`)
  expect sample_labels(with_range(`{},{}`, Style { prefix: "1st " })) fails :ambiguous(`{},{}`)
  expect sample_labels(with_range(`{}-{}`, Style { suffix: each(".-", "% ") })) fails :ambiguous(
    `{}-{}`
  )
  expect sample_labels(with_range(`{}{}`, Style { suffix: "%" })) fails :ambiguous(`{}{}`)
}

test "a combining mark doesn't change whether a dot or a hyphen may follow" {
  base = each("e", "र", "ש", "か", "$", " ")
  mark = each("\u{301}", "\u{941}", "\u{940}", "\u{5b4}\u{5bc}", "\u{3099}")
  for end in [".", "-"] {
    expect is_accepted(with_range(base + mark + end + `{} to {}`))
      == is_accepted(with_range(base + end + `{} to {}`))
  }
}

test "a plus sign that would be a number's second sign is refused" {
  for prefix in ["+", "+$", "＋", "$+", "C++ level "] {
    expect sample_labels(Style { prefix }) fails :ambiguous(part) and part == prefix
  }

  for from_to in [`+{} to +{}`, `{} to +{}`, `{}+{}`, `{} to+{}`] {
    expect sample_labels(with_range(from_to)) fails :ambiguous(part) and part == from_to
  }

  for over in [`+${}`, `+US${}`, `+€ {}`, `$+{}`] {
    expect sample_labels(Style { phrases: Phrases { over } }) fails :ambiguous(part)
      and part == over
  }
}

test "some harmless styles are refused" {
  expect sample_labels(with_range(`{}%–{}%`)) fails :ambiguous(`{}%–{}%`)
  expect sample_labels(Style { prefix: "B/." }) fails :ambiguous("B/.")
  expect sample_labels(Style { prefix: "z-score " }) fails :ambiguous("z-score ")
  scales: List<Scale> = [Scale { zeros: 12, suffix: "조" }]
  expect sample_labels(Style { suffix: "조각", scales }) fails :ambiguous("조각")
}

test "if much is wrong, the failure names a bad phrase, or else the prefix, or else the suffix" {
  cuts = starting_at([10, 5])
  style = Style { suffix: "k", prefix: "+", phrases: Phrases { under: "few" } }
  expect labels(cuts, 0, style) fails :bad_phrase("few")
  expect labels(cuts, 0, Style { suffix: "k", prefix: "+" }) fails :ambiguous("+")
  expect labels(cuts, 0, Style { suffix: "k" }) fails :ambiguous("k")
}

// The rest are about `suffix_once`, with which a range's words touch its first number.

test "a range is refused if only the suffix kept its words from changing the first number" {
  cuts = starting_at([5, 10])
  phrase = each(`{},{}`, `{}.{}`, `{}0 to {}`, `{},000 to {}`, `{}k to {}`, `{}ｋ to {}`)
  style = with_range(phrase, Style { suffix: " m" })
  expect labels(cuts, 1, style)[1].starts_with("5 m")
  expect legend(cuts, 1, with_suffix_once(style)) fails :ambiguous(part) and part == phrase
}

test "each of the four ranges is checked, whether or not the cuts need it" {
  bad = `{},{}`
  phrases = each(
    Phrases { from_to: bad },
    Phrases { from_to_under: bad },
    Phrases { over_to: bad },
    Phrases { over_to_under: bad },
  )
  expect legend([], 1, with_suffix_once(Style { phrases, suffix: "%" })) fails :ambiguous(part)
    and part == bad
}

test "a range is accepted if only the first number's suffix was in the way" {
  cuts = starting_at([5, 10])
  francs = with_range(`{}-{}`, Style { suffix: ".-" })
  expect bands.label(cuts, 1, francs) fails :ambiguous(`{}-{}`)
  expect legend(cuts, 1, with_suffix_once(francs)) == "under 5.- | 5-9.- | 10.- or more"
}

test "the last number is still checked with its suffix" {
  expect legend([], 1, with_suffix_once(Style { suffix: "k" })) fails :ambiguous("k")
  joining = with_range(`{} to {}000`, Style { suffix: "," })
  expect legend([], 1, with_suffix_once(joining)) fails :ambiguous(`{} to {}000`)
  apart = with_range(`{} to {} 2024`, Style { suffix: "%" })
  expect legend(starting_at([5, 10]), 1, with_suffix_once(apart))
    == "under 5% | 5 to 9% 2024 | 10% or more"
}
