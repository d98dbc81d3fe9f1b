// A scale that touches a unit with a power is raised along with it, so "5千米²" is 5 km². Labels
// are given lowest first, with | between them.

import bands { Phrases, Scale, Style }

const chinese: List<Scale> = [Scale { zeros: 3, suffix: "千" }, Scale { zeros: 4, suffix: "万" }]
const japanese: List<Scale> = [Scale { zeros: 3, suffix: "キロ" }]

fn legend(style: Style) -> Text {
  bands.label([:starts_at(5_000), :starts_at(8_000)], 1, style).map(band => band.label).join(" | ")
}

test "a scale is left off a unit with a power" {
  scale_each_cut = each(false, true)
  for (scales, suffix) in [
    (chinese, "米²"),
    (chinese, "米³"),
    (chinese, "米^2"),
    (chinese, "米⁻¹"),
    (japanese, "メートル²"),
  ] {
    expect legend(Style { scales, suffix, scale_each_cut })
      == "under 5,000{suffix} | 5,000{suffix} to 7,999{suffix} | 8,000{suffix} or more"
  }
}

test "a scale is kept if the letters that it touches have no power" {
  suffix = each("平方米", "元/米²", "m²")
  expect legend(Style { scales: chinese, suffix, scale_each_cut: each(false, true) })
    == "under 5千{suffix} | 5千{suffix} to under 8千{suffix} | 8千{suffix} or more"
}

test "a label's own numbers aren't powers" {
  style = Style { scales: chinese, suffix: "米", scale_each_cut: each(false, true) }
  for words in ["到", "-", "^"] {
    phrases = Phrases { from_to_under: `{}` + words + `{}` }
    expect legend(Style { ..style, phrases }) == "under 5千米 | 5千米{words}8千米 | 8千米 or more"
  }
}
