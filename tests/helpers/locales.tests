// Whole styles in several languages and units.

import bands { Phrases, Scale, Style }

pub type Locale = english | german | japanese | intervals
pub type Unit = plain | dollars | rupees | kilograms | rate

pub fn style_for(locale: Locale, unit: Unit) -> Style {
  (prefix, suffix) = match unit {
    :plain => ("", "")
    :dollars => ("$", "")
    :rupees => ("Rs.", "/h")
    :kilograms => ("", "kg")
    :rate => ("", " per 1,000")
  }

  style = Style { prefix, suffix }
  match locale {
    :english => style
    :german => Style {
      ..style,
      phrases: phrases_from(
        `alle|genau {}|unter {}|bis {}|über {}|ab {}|{}-{}|{} bis unter {}|über {} bis {}|über {} bis unter {}`
      ),
      scales: [Scale { zeros: 3, suffix: " Tsd." }, Scale { zeros: 6, suffix: " Mio." }],
      decimal_mark: ",",
      group_separator: ".",
    }
    :japanese => Style {
      ..style,
      phrases: phrases_from(
        `全て|{}|{}未満|{}以下|{}超|{}以上|{}〜{}|{}以上{}未満|{}超{}以下|{}超{}未満`
      ),
      scales: [Scale { zeros: 4, suffix: "万" }, Scale { zeros: 8, suffix: "億" }],
      group_separator: "",
      minus_sign: "▲",
    }
    :intervals => Style {
      ..style,
      phrases: phrases_from(`all|= {}|< {}|≤ {}|> {}|≥ {}|[{}; {}]|[{}; {})|({}; {}]|({}; {})`),
      decimal_mark: "·",
      group_separator: "\u{202f}",
      minus_sign: "−",
    }
  }
}

// Takes the ten phrases in the order of their fields, with | between them.
pub fn phrases_from(row: Str) -> Phrases {
  [any_value, only, under, or_less, over, or_more, from_to, from_to_under, over_to, over_to_under] =
    row.split_text("|") else panic("there are ten phrases")
  Phrases {
    any_value,
    only,
    under,
    or_less,
    over,
    or_more,
    from_to,
    from_to_under,
    over_to,
    over_to_under,
  }
}
