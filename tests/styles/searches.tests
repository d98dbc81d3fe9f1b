// Searches for a misleading style that isn't refused, by putting every short run of some
// troublesome characters on each side of a number.

import bands { Phrases, Scale, Style }
import ../helpers/glance { numbers_at_a_glance }
import ../helpers/locales { Locale, style_for }
import ../helpers/read_back { check_and_mend }

type Slot = prefix | suffix | opening | middle | closing

fn style_with(text: Str, slot: Slot, style: Style) -> Style {
  match slot {
    :prefix => Style { ..style, prefix: text }
    :suffix => Style { ..style, suffix: text }
    :opening => Style { ..style, phrases: Phrases { from_to: text + `{} to {}` } }
    :middle => Style { ..style, phrases: Phrases { from_to: `{}` + text + `{}` } }
    :closing => Style { ..style, phrases: Phrases { from_to: `{} to {}` + text } }
  }
}

// Each slot is tried in both. The second has a suffix that its ranges can't rely on to keep their
// first number apart from their words.
const base_styles: List<Style> = [Style {}, Style { suffix: "%", suffix_once: true }]

const pieces: List<Text> = ["", "1", "000", ",", ".", " ", "-", "$", "k ", "kg", "于"]

test "whatever text a style puts beside a number, it's refused or the number reads the same" {
  slot = each(Slot.all)
  base = each(base_styles)
  var misread = List<Text>()
  for start in pieces.flat_map(first => pieces.map(second => first + second)) {
    for end in pieces {
      style = style_with(start + end, slot, base)
      labeled = bands.label([:starts_at(5), :starts_at(900)], 1, style) catch :ambiguous(_) {
        continue
      }

      // There are 9 places so that a stray fraction can be read too.
      seen = numbers_at_a_glance(labeled[1].label, style, 9)
      is_misread = not (seen.has(5_000_000_000) and seen.has(899_000_000_000))
      if is_misread {
        misread.push(labeled[1].label)
        continue
      }

      check_and_mend([:starts_at(-12_345), :starts_at(-5), :starts_at(2_500)], 1, style, 1)
      check_and_mend([:starts_at(-5_000), :starts_at(20_000)], 1_000, style, 0)
    }
  }

  expect misread == []
}

test "whatever words a phrase has, it's refused or its negative numbers read as negative" {
  slot = each(Slot.opening, Slot.middle, Slot.closing)
  base = each(base_styles)
  var misread = List<Text>()
  for words in pieces.flat_map(first => pieces.map(second => first + second)) {
    style = style_with(words, slot, base)
    labeled = bands.label([:starts_at(-899), :starts_at(-4)], 1, style) catch :ambiguous(_) {
      continue
    }

    seen = numbers_at_a_glance(labeled[1].label, style, 0)
    if not (seen.has(-899) and seen.has(-5)) { misread.push(labeled[1].label) }
  }

  expect misread == []
}

test "both numbers of a range with a dash keep their signs at a glance" {
  style = Style { ..each(base_styles), prefix: each("", "$"), scale_each_cut: each(false, true) }
  ends: List<Int> = [-20_000, -899, -5, 0, 4, 2_500]
  for index, low in ends {
    for high in ends[index + 1..] {
      labeled = bands.label([:starts_at(low), :ends_at(high)], 1, style_with("-", :middle, style))
      expect numbers_at_a_glance(labeled[1].label, style, 0) == [i128(low), i128(high)]
    }
  }
}

test "no phrase can write a positive number as the package writes a negative one" {
  minus_sign = each("-", "−", "–", "▲")
  var accepted = List<Text>()
  for words in pieces {
    for prefix in ["", "$", "US$", "€ ", "R$ ", "₨"] {
      style = Style { minus_sign, prefix, phrases: Phrases { under: words + `{}` } }
      negative = bands.label([:starts_at(-7)], 1, style) catch :ambiguous(_) { continue }
      phrases = Phrases { under: negative[0].label.replace("7", `{}`) }
      positive = bands.label([:starts_at(7)], 1, Style {
        minus_sign,
        phrases,
      }) catch :ambiguous(_) {
        continue
      }

      accepted.push(positive[0].label)
    }
  }

  expect accepted == []
}

const signs: List<Text> = ["", "+", "-", "$", "US$", "€ ", " ", "to"]

// Whether a plus and a minus sign touch, or have no more than currencies between them, before a 7
// or a 3.
fn has_two_signs(label: Str) -> Bool {
  var bare = copy label
  for currency in ["US$", "$", "€ "] { bare = bare.replace(currency, "") }
  ["+-7", "-+7", "+-3", "-+3"].any(number => bare.contains(number))
}

test "whatever text a style puts before a number, it's refused or the number has one sign" {
  slot = each(Slot.prefix, Slot.opening, Slot.middle)
  base = Style { ..each(base_styles), prefix: each("", "$") }
  var misread = List<Text>()
  for text in signs.flat_map(first => signs.map(second => first + second)) {
    style = style_with(text, slot, base)
    labeled = bands.label([:starts_at(-7), :ends_at(-3)], 1, style) catch :ambiguous(_) { continue }
    if has_two_signs(labeled[1].label) { misread.push(labeled[1].label) }
  }

  expect misread == []
}

test "whatever a scale ends with, it's refused or a range's dash isn't read as a sign" {
  base = each(base_styles)
  var misread = List<Text>()
  for end in [" ", "-", " -", "k"] {
    style =
      style_with("-", :middle, Style { ..base, scales: [Scale { zeros: 3, suffix: "k" + end }] })
    labeled = bands.label(
      [:starts_at(5_000), :starts_at(9_000)],
      1_000,
      style,
    ) catch :ambiguous(_) {
      continue
    }

    if numbers_at_a_glance(labeled[1].label, style, 0) != [5_000, 8_000] {
      misread.push(labeled[1].label)
    }
  }

  expect misread == []
}

test "whatever follows a scale in a style, it's refused or the number isn't read as scaled" {
  base = each(base_styles)
  plain = Style {
    ..style_for(each(Locale.all), :plain),
    suffix: base.suffix,
    suffix_once: base.suffix_once,
  }

  slot = each(Slot.suffix, Slot.middle, Slot.closing)
  for scale in plain.scales {
    for tail in pieces {
      style = style_with(scale.suffix + tail, slot, plain)
      labeled = bands.label([:starts_at(5), :starts_at(900)], 1, style) catch :ambiguous(_) {
        continue
      }

      seen = numbers_at_a_glance(labeled[1].label, style, 0)
      expect seen.has(5) and seen.has(899)
    }
  }
}

// Pairs of a plain text and one that looks like it.
const look_alikes: List<(Text, Text)> = [
  ("-", "－"),
  ("-", "\u{2010}"),
  ("-", "\u{2011}"),
  ("-", "\u{2012}"),
  ("-", "\u{200e}-\u{200e}"),
  ("+", "＋"),
  ("+", "⁺"),
  ("+", "\u{200e}+\u{200e}"),
  (".", "．"),
  (".", "\u{61c}.\u{61c}"),
  (", ", "，"),
  (" ", "\u{a0}"),
  (" ", "\u{200f} \u{200f}"),
  ("1", "\u{ad}1\u{ad}"),
  ("k", "ｋ"),
  ("k", "\u{2068}k\u{2069}"),
  ("kg", "㎏"),
  ("$", "＄"),
]

// The labels have a negative number, and would be shorter with a scale.
fn outcome(style: Style) -> Text {
  labeled = bands.label([:starts_at(-5_000), :starts_at(9_000)], 1_000, style) catch :ambiguous(_) {
    return "refused"
  }

  labeled[1].label
}

test "text that looks the same is treated the same" {
  slot = each(Slot.all)
  for (plain, alike) in look_alikes {
    for other in pieces {
      for (before, after) in [(other, Text("")), (Text(""), other)] {
        expect outcome(style_with(before + alike + after, slot, Style {})).replace(alike, plain)
          == outcome(style_with(before + plain + after, slot, Style {}))
      }
    }
  }
}
