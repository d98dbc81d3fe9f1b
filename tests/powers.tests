// A scale that touches a unit with a power is raised along with it, so "5千米²" is 5 km². Labels
// are given lowest first, with | between them.

import bands { Cut, Phrases, Scale, Style }
import ./helpers/legends { legend }

const chinese: List<Scale> = [Scale { zeros: 3, suffix: "千" }, Scale { zeros: 4, suffix: "万" }]
const japanese: List<Scale> = [Scale { zeros: 3, suffix: "キロ" }]

const cuts: List<Cut<Int>> = [:starts_at(5_000), :starts_at(8_000)]

test "a scale is left off a unit with a power" {
  scale_each_cut = each(false, true)
  for (scales, suffix) in [
    (chinese, "米²"),
    (chinese, "米³"),
    (chinese, "米^2"),
    (chinese, "米⁻¹"),
    (japanese, "メートル²"),
  ] {
    expect legend(cuts, 1, Style { scales, suffix, scale_each_cut })
      == "under 5,000{suffix} | 5,000{suffix} to 7,999{suffix} | 8,000{suffix} or more"
  }
}

test "a scale is kept if the letters that it touches have no power" {
  suffix = each("平方米", "元/米²", "m²")
  expect legend(cuts, 1, Style { scales: chinese, suffix, scale_each_cut: each(false, true) })
    == "under 5千{suffix} | 5千{suffix} to under 8千{suffix} | 8千{suffix} or more"
}

test "a label's own numbers aren't powers" {
  style = Style { scales: chinese, suffix: "米", scale_each_cut: each(false, true) }
  for words in ["到", "-", "^"] {
    phrases = Phrases { from_to_under: `{}` + words + `{}` }
    expect legend(cuts, 1, Style { ..style, phrases })
      == "under 5千米 | 5千米{words}8千米 | 8千米 or more"
  }
}

// Units in scripts that have no case. Some have vowel signs, or are written as one character.
const units: List<Text> = ["米", "メートル", "㍍", "미터", "मीटर", "เมตร", "متر", "\u{200b}米"]

const powers: List<Text> = [
  "²",
  "2",
  "２",
  "२",
  "^3",
  "＾3",
  "⁻¹",
  "-1",
  "−1",
  "▲1",
  "^-1",
  "-^1",
  "\u{2060}²",
  "²/年",
]

// After these, a digit belongs to something else.
const other_endings: List<Text> = ["", "^", "-", " 2", "/10", "/米²", "m²", "^^2", "--1", "^ 2"]

// Each way for a style to put `text` after a number: the suffix has its start, and a phrase has the
// rest.
fn styles_with(text: Str, base: Style) -> List<Style> {
  after_first = Phrases { from_to_under: `{}` + text + ` to under {}` }
  var styles: List<Style> = [
    Style { ..base, suffix: text },
    Style { ..base, suffix: " a year", suffix_once: true, phrases: after_first },
  ]

  var rest = text
  while not rest.is_empty() {
    for phrases in [
      Phrases { under: `under {}` + rest },
      Phrases { from_to_under: `{}` + rest + ` to under {}` },
      Phrases { from_to_under: `{} to under {}` + rest },
    ] {
      styles.push(Style { ..base, suffix: text.trim_suffix(rest), phrases })
    }

    _ = rest.next_char()
  }

  styles
}

test "wherever a unit and its power are written, no scale is raised along with them" {
  scale = each("千", "キロ", "k", "किलो", " 천\u{200e}")
  base = Style {
    scales: [Scale { zeros: 3, suffix: scale }],
    minus_sign: "▲",
    scale_each_cut: each(false, true),
  }

  for unit in units {
    for power in powers {
      for style in styles_with(unit + power, base) {
        expect not legend(cuts, 1, style).contains(scale)
      }
    }

    for ending in other_endings {
      for style in styles_with(unit + ending, base) {
        expect legend(cuts, 1, style).contains(scale)
      }
    }
  }
}

test "a scale that doesn't end in a letter stands apart from a unit with a power" {
  scale = each("千 ", " тыс.")
  style = Style { scales: [Scale { zeros: 3, suffix: scale }], suffix: "米²" }
  expect legend(cuts, 1, style).starts_with("under 5{scale}米²")
}

test "a scale that's left out makes way for another" {
  scales = chinese + [Scale { zeros: 3, suffix: "k " }]
  style = Style { scales, suffix: "米²", scale_each_cut: each(false, true) }
  expect legend(cuts, 1, style).starts_with("under 5k 米²")
}
