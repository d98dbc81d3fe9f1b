// Reads a label as a hasty person would. Nothing here shares code with the package.

import bands { Style }
import ./reader { ends_with_a_letter, read_number, starts_with_a_digit }

// Finds the numbers in a label at a glance, knowing the marks and scales but none of the words or
// units. It takes a dash for a sign unless it comes straight after a word, or after a number that
// has no sign of its own.
pub fn numbers_at_a_glance(label: Str, style: Style, places: Int) -> List<i128> {
  var seen = List<i128>(), rest = label
  while not rest.is_empty() {
    if not starts_with_a_digit(rest) {
      _ = rest.next_char()
      continue
    }

    before = label[..label.size - rest.size]
    is_fraction =
      before.strip_suffix(".") is some(lead) and not lead.ends_with(".") and not lead.ends_with("g")
    has_seen_a_sign = seen.any(earlier => earlier < 0)
    is_negative = before.trim_suffix("$").strip_suffix("-") is some(lead)
      and not ends_with_a_letter(lead)
      and (has_seen_a_sign or lead.bytes.last()?.is_digit() != true)
    (number, after) = read_number(rest, style, places) else break
    if not is_fraction {
      seen.push(if is_negative { -number.units } else { number.units })
    }

    rest = after
  }

  seen
}
