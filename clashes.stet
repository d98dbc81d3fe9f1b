// Finds text in a style that would change how a number beside it reads, such as the prefix "1".
//
// These rules aim to refuse no more than that, so "Rs.5", "5kg", "5 per 1,000" and "5-9" all pass.

import unicode
import ./look { as_seen }
import ./phrases { every_kind, phrase_for }
import ./style { Scale, Style, first_suffix, placeholder }

// The parts of a style that go on its numbers, each of them `as_seen`.
pub type Look {
  prefix: Text,
  suffix: Text,
  first_suffix: Text,  // The one on the first number of a range.
  scales: List<Text>,
  decimal_mark: Text,
  group_separator: Text,
  minus_sign: Text,
}

pub fn Look.new(style: Style) -> Look {
  Look {
    prefix: as_seen(style.prefix),
    suffix: as_seen(style.suffix),
    first_suffix: as_seen(first_suffix(style)),
    scales: style.scales.map(scale => as_seen(scale.suffix)),
    decimal_mark: as_seen(style.decimal_mark),
    group_separator: as_seen(style.group_separator),
    minus_sign: as_seen(style.minus_sign),
  }
}

pub fn is_clear_prefix(look: Look) -> Bool {
  is_clear_before(look.prefix, look)
    and not look.prefix.contains(look.minus_sign)
    and not look.prefix.chars.any(char => is_dash(char) or char == '+')
}

pub fn is_clear_suffix(look: Look) -> Bool { is_clear_after(look.suffix, look) }

// Whether a phrase's words, together with the prefix and the suffix, leave its numbers as they are.
pub fn is_clear_phrase(phrase: Str, look: Look) -> Bool {
  (start, rest) = phrase.cut_text(placeholder)
  (words, closing) = (rest else return true).cut_text(placeholder)
  opening = as_seen(start)
  not ends_with_a_sign(opening, look)
    and not ends_with_a_plus(opening)
    and is_clear_before(opening + look.prefix, look)
    and (closing is none or is_clear_between(as_seen(words), look))
    and is_clear_after(look.suffix + as_seen(closing else words), look)
}

// Whether a scale would join the letters after it in some label, as in "5km²" or "5千米²" for
// 5,000m².
pub fn runs_into_a_word(scale: Scale, style: Style) -> Bool {
  seen = as_seen(scale.suffix)
  for wording in every_kind {
    count = wording.numbers().size
    for index, words in phrase_for(wording, style.phrases).split_text(placeholder) {
      if index == 0 { continue }
      suffix = if index < count { first_suffix(style) } else { style.suffix }
      after = as_seen(suffix + words)
      if make_one_word(seen, after) or shares_a_power(seen, after, style) { return true }
    }
  }

  false
}

// Whether a minus sign straight after these words would pass for a hyphen, as in "under-5".
pub fn hides_a_sign(words: Str, style: Style) -> Bool {
  ends_with_a_letter(as_seen(words)) and is_hyphen(as_seen(style.minus_sign))
}

// Whether these words between a range's numbers are just a dash. After a negative number that would
// pass for a second minus sign, as in "-5-4".
pub fn is_lone_dash(words: Str) -> Bool { is_one_dash(as_seen(words)) }

fn is_clear_between(words: Str, look: Look) -> Bool {
  between = look.first_suffix + words + look.prefix
  not words.is_blank()
    and (not ends_with_a_sign(words, look) or is_range_dash(words, look))
    and not ends_with_a_plus(words)
    and is_clear_before(between, look)
    and is_clear_after(between + "0", look)  // The 0 stands for the second number.
}

// A dash that touches both numbers, as in "5-9", isn't read as a sign.
fn is_range_dash(words: Str, look: Look) -> Bool {
  split_at_sign(words, look) is some(("", _))
    and can_precede_a_dash(look.first_suffix, look)
    and look.scales.all(scale => can_precede_a_dash(scale + look.first_suffix, look))
}

fn can_precede_a_dash(unit: Str, look: Look) -> Bool {
  split_at_sign(unit, look) is none and not (last_char(unit) is some(last) and last.is_space())
}

// A hyphen after a letter, as in "under-5", isn't read as a sign either.
fn ends_with_a_sign(words: Str, look: Look) -> Bool {
  split_at_sign(words, look) is some((lead, sign))
    and not (is_hyphen(sign) and ends_with_a_letter(lead))
}

// Returns what's before the sign that `text` ends with, and the sign. A currency may follow it, as
// in "-$5", "-US$5" and "-€ 5".
fn split_at_sign(text: Str, look: Look) -> (Str, Str)? {
  from text

  if split_off_sign(text, look) is some(parts) { return parts }
  (before_symbol, before_letters) = try before_currency(text)
  split_off_sign(before_symbol, look) else split_off_sign(before_letters, look)
}

// Unlike a dash, a plus sign is never excused for joining two words or two numbers.
fn ends_with_a_plus(words: Str) -> Bool {
  words.ends_with("+") or (before_currency(words) is some((_, lead)) and lead.ends_with("+"))
}

// If `text` ends with a currency, returns what's before its symbol, and what's before any letters
// that go with that, as in "US$".
fn before_currency(text: Str) -> (Str, Str)? {
  from text

  var rest = unicode.split_suffix_where(text, char => char.is_space()).0
  if unicode.category(try rest.next_back()) is not :currency_symbol { return none }
  (rest, unicode.split_suffix_where(rest, has_case).0)
}

fn split_off_sign(text: Str, look: Look) -> (Str, Str)? {
  from text

  if text.strip_suffix(look.minus_sign) is some(lead) { return (lead, text[lead.size..]) }
  var lead = text
  if is_dash(try lead.next_back()) { (lead, text[lead.size..]) } else { none }
}

// Whether text can come just before a number's digits, without adding to them or making them a
// fraction. The dots in "Rs.5" and "5..9" don't.
fn is_clear_before(text: Str, look: Look) -> Bool {
  if after_last_digit(text) is some(gap) and joins_digits(gap, look) { return false }
  rest = text.strip_suffix(look.decimal_mark) else text.strip_suffix(".") else return true
  ends_with_a_letter(rest) or rest.ends_with(".")
}

// Whether text can come just after a number's digits, without adding to them or scaling them. The k
// in "5kg" is part of a longer word, so it doesn't.
fn is_clear_after(text: Str, look: Look) -> Bool {
  if before_first_digit(text) is some(gap) and joins_digits(gap, look) { return false }
  look.scales.all(scale => text.strip_prefix(scale) is not some(rest) or make_one_word(scale, rest))
}

// Whether two digits with this between them could be read as parts of one number. Readers know the
// common marks, whichever ones the style uses.
fn joins_digits(gap: Str, look: Look) -> Bool {
  gap.is_blank()
    or gap is "." | "," | "'"
    or gap == look.decimal_mark
    or gap == look.group_separator
}

pub fn has_a_digit(text: Str) -> Bool { before_first_digit(as_seen(text)) is not none }

fn before_first_digit(text: Str) -> Str? {
  (gap, rest) = unicode.split_prefix_where(text, char => not is_digit(char))
  if rest.is_empty() { none } else { gap }
}

fn after_last_digit(text: Str) -> Str? {
  (rest, gap) = unicode.split_suffix_where(text, char => not is_digit(char))
  if rest.is_empty() { none } else { gap }
}

// This includes the digits of other scripts, and such characters as ² and ½.
fn is_digit(char: Char) -> Bool {
  if Int(char) < 128 { return char.is_digit() }
  unicode.category(char) is :decimal_number | :other_number
}

// The hyphens, the short dashes and the minus sign. An em dash is too long to pass for a sign.
fn is_dash(char: Char) -> Bool { char is '-' | '\u{2010}'..='\u{2013}' | '\u{2212}' }

fn is_one_dash(text: Str) -> Bool { text.char_count() == 1 and text.chars.all(is_dash) }

// Whether a sign also serves to join words, as every dash but the true minus sign does.
fn is_hyphen(sign: Str) -> Bool {
  first_char(sign) is some(first) and is_dash(first) and first != '\u{2212}'
}

// Wide letters are left out. Chinese and Japanese have no spaces, so "低于-5" is "under -5".
fn ends_with_a_letter(text: Str) -> Bool {
  last_letter(text) is some(last) and unicode.char_width(last) == 1
}

// Scripts without case are left out, since the 万 in "5万km" is still a scale.
fn make_one_word(left: Str, right: Str) -> Bool {
  last_letter(left) is some(last)
    and has_case(last)
    and first_char(right) is some(next)
    and has_case(next)
}

// Letters without case do join a scale if they have a power, which then covers the scale too.
fn shares_a_power(scale: Str, text: Str, style: Style) -> Bool {
  (unit, rest) = unicode.split_prefix_where(
    text,
    char => is_combining(char) or (unicode.is_letter(char) and not has_case(char)),
  )
  last_letter(unit) is not none
    and last_letter(scale) is not none
    and starts_with_a_power(rest, as_seen(style.minus_sign))
}

// A power is a digit, which may follow "^", a minus sign or both.
fn starts_with_a_power(text: Str, minus_sign: Str) -> Bool {
  marks = before_first_digit(text) else return false
  sign = marks.strip_prefix("^") else marks.trim_suffix("^")
  sign.is_empty() or sign == minus_sign or is_one_dash(sign)
}

fn has_case(char: Char) -> Bool { unicode.is_lower(char) or unicode.is_upper(char) }

// Returns the letter that `text` ends with, looking past any accents or vowel signs on it.
fn last_letter(text: Str) -> Char? {
  last = try last_char(unicode.split_suffix_where(text, is_combining).0)
  if unicode.is_letter(last) { last } else { none }
}

fn is_combining(char: Char) -> Bool { unicode.category(char) is :nonspacing_mark | :spacing_mark }

fn first_char(text: Str) -> Char? {
  var rest = text
  rest.next_char()
}

fn last_char(text: Str) -> Char? {
  var rest = text
  rest.next_back()
}
