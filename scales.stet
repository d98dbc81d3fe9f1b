// Decides which of a style's scales have to be left out.

import unicode
import ./characters {
  before_first_digit, has_case, is_combining, is_one_dash, last_letter, make_one_word,
}
import ./look { Seen, as_seen }
import ./phrases { every_kind, phrase_for }
import ./style { Places, Scale, Style, first_suffix, placeholder }

// Returns how many zeros one of a scale has, when it's counted in units of the data's last place.
// It's none if that's more units than an Int can count, so that no number reaches the scale.
pub fn zeros_in_units(scale: Scale, places: Places) -> Places? { Places.of(places + scale.zeros) }

// Whether, in some label, a scale would make one word with the letters after it, as in "5km²" for
// 5,000m², or would share their power, as in "5千米²".
pub fn runs_into_what_follows(scale: Scale, style: Style) -> Bool {
  seen = as_seen(scale.suffix)
  for wording in every_kind {
    count = wording.numbers().size
    for index, words in phrase_for(wording, style.phrases).split_text(placeholder) {
      if index == 0 { continue }
      suffix = if index < count { first_suffix(style) } else { style.suffix }
      after = as_seen(suffix + words)
      if make_one_word(seen, after) or shares_a_power(seen, after, style) { return true }
    }
  }

  false
}

// Letters without case do join a scale if they have a power, which then covers the scale too.
fn shares_a_power(scale: Seen, text: Seen, style: Style) -> Bool {
  (unit, rest) = unicode.split_prefix_where(
    text,
    char => is_combining(char) or (unicode.is_letter(char) and not has_case(char)),
  )
  last_letter(unit) is not none
    and last_letter(scale) is not none
    and starts_with_a_power(rest, as_seen(style.minus_sign))
}

// A power is a digit, which may follow "^", a minus sign or both.
fn starts_with_a_power(text: Seen, minus_sign: Seen) -> Bool {
  marks = before_first_digit(text) else return false
  sign = marks.strip_prefix("^") else marks.trim_suffix("^")
  sign.is_empty() or sign == minus_sign or is_one_dash(sign)
}
