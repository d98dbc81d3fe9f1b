// What a reader sees of a style. This is only for checking it, and labels keep the caller's text.

import unicode

// Text that came from `as_seen`, or a part of it. A parameter of this type needs such text, and a
// plain Str takes the caller's own. It's only an alias, so the compiler can't tell them apart.
pub type Seen = Str

// Drops what's invisible, such as direction marks, and puts the plain form in place of such
// characters as "．", "㎡" and a no-break space.
pub fn as_seen(text: Str) -> Text {
  if text.is_ascii() { return text }

  var seen = ""
  for char in text.chars {
    if unicode.is_default_ignorable(char) { continue }
    if char == '’' {
      seen.add("'")
    } else if char == '，' {
      seen.add(", ")  // It comes with its own space, as in "[5，9]".
    } else if unicode.category(char) is :currency_symbol {
      seen.push_char(char)  // The plain form of "₨" is "Rs", which is no longer a currency symbol.
    } else {
      seen.add(unicode.nfkc("{char}"))
    }
  }

  seen
}

pub fn looks_blank(text: Str) -> Bool { as_seen(text).is_blank() }

pub fn look_alike(one: Str, other: Str) -> Bool { as_seen(one) == as_seen(other) }

// What a reader can tell a phrase by. They can't count spaces, or see one at either end, or see
// whether an accent is a character of its own.
pub fn phrase_as_seen(phrase: Str) -> Text { unicode.words(unicode.nfc(as_seen(phrase))).join(" ") }
