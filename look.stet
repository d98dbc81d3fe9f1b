// What a reader sees of a style. This is only for checking it, and labels keep the caller's text.

import unicode
import ./style { Style, first_suffix }

// The parts of a style that go on its numbers, each of them `as_seen`.
pub type Look {
  pub readonly prefix: Text,
  pub readonly suffix: Text,
  pub readonly first_suffix: Text,  // The one on the first number of a range.
  pub readonly scales: List<Text>,
  pub readonly decimal_mark: Text,
  pub readonly group_separator: Text,
  pub readonly minus_sign: Text,
}

pub fn Look.new(style: Style) -> Look {
  Look {
    prefix: as_seen(style.prefix),
    suffix: as_seen(style.suffix),
    first_suffix: as_seen(first_suffix(style)),
    scales: style.scales.map(scale => as_seen(scale.suffix)),
    decimal_mark: as_seen(style.decimal_mark),
    group_separator: as_seen(style.group_separator),
    minus_sign: as_seen(style.minus_sign),
  }
}

pub fn looks_blank(text: Str) -> Bool { as_seen(text).is_blank() }

pub fn look_alike(one: Str, other: Str) -> Bool { as_seen(one) == as_seen(other) }

// What a reader can tell a phrase by. They can't count spaces, or see one at either end, or see
// whether an accent is a character of its own.
pub fn phrase_as_seen(phrase: Str) -> Text { unicode.words(unicode.nfc(as_seen(phrase))).join(" ") }

// Drops what's invisible, such as direction marks, and puts the plain form in place of such
// characters as "．", "㎡" and a no-break space.
pub fn as_seen(text: Str) -> Text {
  if text.is_ascii() { return text }

  var seen = ""
  for char in text.chars {
    if unicode.is_default_ignorable(char) { continue }
    if char == '’' {
      seen.add("'")
    } else if char == '，' {
      seen.add(", ")  // It comes with its own space, as in "[5，9]".
    } else if unicode.category(char) is :currency_symbol {
      seen.push_char(char)  // The plain form of "₨" is "Rs", which is no longer a currency symbol.
    } else {
      seen.add(unicode.nfkc("{char}"))
    }
  }

  seen
}
