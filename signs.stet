// Finds what a reader could take for a number's sign: a plus sign, a dash or the style's own minus
// sign.

import unicode
import ./characters { ends_with_a_letter, has_case, is_dash, is_hyphen }
import ./look { Seen }

// How some words end, to a reader who finds a number straight after them.
pub type Ending =
  | no_sign
  | sign
  | bare_minus  // A minus sign or a dash with no words before it, which may be a range's dash.

pub fn has_a_sign(text: Seen, minus_sign: Seen) -> Bool {
  text.contains(minus_sign) or text.chars.any(char => is_dash(char) or char == '+')
}

// A hyphen after a letter, as in "under-5", isn't read as a sign. A plus sign always is, since it
// never just joins two words or two numbers.
pub fn ending_of(words: Seen, minus_sign: Seen) -> Ending {
  leads = where_a_sign_could_end(words)
  if leads.any(lead => lead.ends_with("+")) { return :sign }
  for lead in leads {
    (before, minus) = split_off_minus(lead, minus_sign) else continue
    if before.is_empty() { return :bare_minus }
    return if is_hyphen(minus) and ends_with_a_letter(before) { :no_sign } else { :sign }
  }

  :no_sign
}

pub fn ends_with_a_minus(text: Seen, minus_sign: Seen) -> Bool {
  where_a_sign_could_end(text).any(lead => split_off_minus(lead, minus_sign) is not none)
}

// A currency may come between a sign and its number, as in "-$5", "-US$5" and "+€ 5". So this
// returns the whole text, then what's before a currency symbol at its end, and then what's before
// that symbol's letters. Those last two are empty if there's no such symbol.
fn where_a_sign_could_end(text: Seen) -> [Seen; 3] {
  from text

  var rest = unicode.split_suffix_where(text, char => char.is_space()).0
  if rest.next_back() is some(last) and unicode.category(last) is :currency_symbol {
    return [text, rest, unicode.split_suffix_where(rest, has_case).0]
  }

  [text, "", ""]
}

// Returns what's before the minus sign or dash that `text` ends with, and that sign.
fn split_off_minus(text: Seen, minus_sign: Seen) -> (Seen, Seen)? {
  from text

  if text.strip_suffix(minus_sign) is some(lead) { return (lead, text[lead.size..]) }
  var lead = text
  if is_dash(try lead.next_back()) { (lead, text[lead.size..]) } else { none }
}
