// Finds text in a style that would change how a number beside it reads, such as the prefix "1", so
// that refusals.stet can refuse it.
//
// These rules aim to refuse no more than that, so "Rs.5", "5kg", "5 per 1,000" and "5-9" all pass.

import ./characters {
  after_last_digit, before_first_digit, ends_with_a_letter, last_char, make_one_word,
}
import ./look { Seen, as_seen }
import ./signs { ending_of, ends_with_a_minus, has_a_sign }
import ./style { Style, first_suffix, placeholder }

// The parts of a style that go on its numbers, each of them `as_seen`.
pub type Look {
  prefix: Text,
  suffix: Text,
  first_suffix: Text,  // The one on the first number of a range.
  scales: List<Text>,
  decimal_mark: Text,
  group_separator: Text,
  minus_sign: Text,
}

pub fn Look.new(style: Style) -> Look {
  Look {
    prefix: as_seen(style.prefix),
    suffix: as_seen(style.suffix),
    first_suffix: as_seen(first_suffix(style)),
    scales: style.scales.map(scale => as_seen(scale.suffix)),
    decimal_mark: as_seen(style.decimal_mark),
    group_separator: as_seen(style.group_separator),
    minus_sign: as_seen(style.minus_sign),
  }
}

pub fn is_clear_prefix(look: Look) -> Bool {
  is_clear_before(look.prefix, look) and not has_a_sign(look.prefix, look.minus_sign)
}

pub fn is_clear_suffix(look: Look) -> Bool { is_clear_after(look.suffix, look) }

// Whether a phrase's words, together with the prefix and the suffix, leave its numbers as they are.
pub fn is_clear_phrase(phrase: Str, look: Look) -> Bool {
  (start, rest) = phrase.cut_text(placeholder)
  (words, closing) = (rest else return true).cut_text(placeholder)
  opening = as_seen(start)
  ending_of(opening, look.minus_sign) is :no_sign
    and is_clear_before(opening + look.prefix, look)
    and (closing is none or is_clear_between(as_seen(words), look))
    and is_clear_after(look.suffix + as_seen(closing else words), look)
}

pub fn has_a_digit(text: Str) -> Bool { before_first_digit(as_seen(text)) is not none }

fn is_clear_between(words: Seen, look: Look) -> Bool {
  adds_a_sign = match ending_of(words, look.minus_sign) {
    :no_sign => false
    :sign => true
    :bare_minus => not can_join_with_a_dash(look)
  }

  between = look.first_suffix + words + look.prefix
  not words.is_blank()
    and not adds_a_sign
    and is_clear_before(between, look)
    and is_clear_after(between + "0", look)  // The 0 stands for the second number.
}

// A dash that touches both numbers, as in "5-9", isn't read as a sign. This says whether one would
// touch the first number, whichever scale that has.
fn can_join_with_a_dash(look: Look) -> Bool {
  can_precede_a_dash(look.first_suffix, look)
    and look.scales.all(scale => can_precede_a_dash(scale + look.first_suffix, look))
}

fn can_precede_a_dash(unit: Seen, look: Look) -> Bool {
  not ends_with_a_minus(unit, look.minus_sign)
    and not (last_char(unit) is some(last) and last.is_space())
}

// Whether text can come just before a number's digits, without adding to them or making them a
// fraction. The dots in "Rs.5" and "5..9" don't.
fn is_clear_before(text: Seen, look: Look) -> Bool {
  if after_last_digit(text) is some(gap) and joins_digits(gap, look) { return false }
  rest = text.strip_suffix(look.decimal_mark) else text.strip_suffix(".") else return true
  ends_with_a_letter(rest) or rest.ends_with(".")
}

// Whether text can come just after a number's digits, without adding to them or scaling them. The k
// in "5kg" is part of a longer word, so it doesn't.
fn is_clear_after(text: Seen, look: Look) -> Bool {
  if before_first_digit(text) is some(gap) and joins_digits(gap, look) { return false }
  look.scales.all(scale => text.strip_prefix(scale) is not some(rest) or make_one_word(scale, rest))
}

// Whether two digits with this between them could be read as parts of one number. Readers know the
// common marks, whichever ones the style uses.
fn joins_digits(gap: Seen, look: Look) -> Bool {
  gap.is_blank()
    or gap is "." | "," | "'"
    or gap == look.decimal_mark
    or gap == look.group_separator
}
