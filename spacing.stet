// Decides where a label needs a space that its phrase doesn't have, to keep its signs clear.

import ./characters { ends_with_a_letter, is_hyphen, is_one_dash }
import ./look { as_seen }
import ./style { Style }

// Whether a minus sign straight after these words would pass for a hyphen, as in "under-5".
pub fn hides_a_sign(words: Str, style: Style) -> Bool {
  ends_with_a_letter(as_seen(words)) and is_hyphen(as_seen(style.minus_sign))
}

// Whether these words between a range's numbers are just a dash. After a negative number that would
// pass for a second minus sign, as in "-5-4".
pub fn is_lone_dash(words: Str) -> Bool { is_one_dash(as_seen(words)) }
