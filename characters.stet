// Finds the digits, dashes and letters in text that's `Seen`, for the judgments in clashes.stet,
// scales.stet and spacing.stet.

import unicode
import ./look { Seen }

pub fn before_first_digit(text: Seen) -> Seen? {
  (gap, rest) = unicode.split_prefix_where(text, char => not is_digit(char))
  if rest.is_empty() { none } else { gap }
}

pub fn after_last_digit(text: Seen) -> Seen? {
  (rest, gap) = unicode.split_suffix_where(text, char => not is_digit(char))
  if rest.is_empty() { none } else { gap }
}

// This includes the digits of other scripts, and such characters as ² and ½.
fn is_digit(char: Char) -> Bool {
  if Int(char) < 128 { return char.is_digit() }
  unicode.category(char) is :decimal_number | :other_number
}

// The hyphens, the short dashes and the minus sign. An em dash is too long to pass for a sign.
pub fn is_dash(char: Char) -> Bool { char is '-' | '\u{2010}'..='\u{2013}' | '\u{2212}' }

pub fn is_one_dash(text: Seen) -> Bool { text.char_count() == 1 and text.chars.all(is_dash) }

// Whether a sign also serves to join words, as every dash but the true minus sign does.
pub fn is_hyphen(sign: Seen) -> Bool {
  first_char(sign) is some(first) and is_dash(first) and first != '\u{2212}'
}

// Wide letters are left out. Chinese and Japanese have no spaces, so "低于-5" is "under -5".
pub fn ends_with_a_letter(text: Seen) -> Bool {
  last_letter(text) is some(last) and unicode.char_width(last) == 1
}

// Scripts without case are left out, since the 万 in "5万km" is still a scale.
pub fn make_one_word(left: Seen, right: Seen) -> Bool {
  last_letter(left) is some(last)
    and has_case(last)
    and first_char(right) is some(next)
    and has_case(next)
}

pub fn has_case(char: Char) -> Bool { unicode.is_lower(char) or unicode.is_upper(char) }

// Returns the letter that `text` ends with, looking past any accents or vowel signs on it.
pub fn last_letter(text: Seen) -> Char? {
  last = try last_char(unicode.split_suffix_where(text, is_combining).0)
  if unicode.is_letter(last) { last } else { none }
}

pub fn is_combining(char: Char) -> Bool {
  unicode.category(char) is :nonspacing_mark | :spacing_mark
}

fn first_char(text: Seen) -> Char? {
  var rest = text
  rest.next_char()
}

pub fn last_char(text: Seen) -> Char? {
  var rest = text
  rest.next_back()
}
