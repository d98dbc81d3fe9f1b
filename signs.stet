// Finds what a reader could take for a number's sign: a plus sign, a dash or the style's own minus
// sign.

import unicode
import ./characters { ends_with_a_letter, has_case, is_dash, is_hyphen }
import ./look { Seen }

// How some words end, to a reader who finds a number straight after them.
pub type Ending =
  | no_sign
  | sign
  | bare_minus  // A minus sign or a dash with no words before it, which may be a range's dash.

pub fn has_a_sign(text: Seen, minus_sign: Seen) -> Bool {
  text.contains(minus_sign) or text.chars.any(char => is_dash(char) or char == '+')
}

// A hyphen after a letter, as in "under-5", isn't read as a sign. A plus sign always is, since it
// never just joins two words or two numbers.
pub fn ending_of(words: Seen, minus_sign: Seen) -> Ending {
  if ends_with_a_plus(words) { return :sign }
  (lead, minus) = split_at_minus(words, minus_sign) else return :no_sign
  if lead.is_empty() { return :bare_minus }
  if is_hyphen(minus) and ends_with_a_letter(lead) { :no_sign } else { :sign }
}

// Here and below, a currency may follow the sign, as in "-$5", "-US$5" and "+€ 5".
pub fn ends_with_a_minus(text: Seen, minus_sign: Seen) -> Bool {
  split_at_minus(text, minus_sign) is not none
}

fn ends_with_a_plus(text: Seen) -> Bool {
  text.ends_with("+") or (before_currency(text) is some((_, lead)) and lead.ends_with("+"))
}

// Returns what's before the minus sign or dash that `text` ends with, and that sign.
fn split_at_minus(text: Seen, minus_sign: Seen) -> (Seen, Seen)? {
  from text

  if split_off_minus(text, minus_sign) is some(parts) { return parts }
  (before_symbol, before_letters) = try before_currency(text)
  split_off_minus(before_symbol, minus_sign) else split_off_minus(before_letters, minus_sign)
}

fn split_off_minus(text: Seen, minus_sign: Seen) -> (Seen, Seen)? {
  from text

  if text.strip_suffix(minus_sign) is some(lead) { return (lead, text[lead.size..]) }
  var lead = text
  if is_dash(try lead.next_back()) { (lead, text[lead.size..]) } else { none }
}

// If `text` ends with a currency, returns what's before its symbol, and what's before any letters
// that go with that, as in "US$".
fn before_currency(text: Seen) -> (Seen, Seen)? {
  from text

  var rest = unicode.split_suffix_where(text, char => char.is_space()).0
  if unicode.category(try rest.next_back()) is not :currency_symbol { return none }
  (rest, unicode.split_suffix_where(rest, has_case).0)
}
