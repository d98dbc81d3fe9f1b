// Writes numbers. Nothing is rounded here: the only digits that are dropped are trailing zeros.

import ./style { Places, Scale, Style }

// A way to write counts of a unit, which is 1 in the last of `places` decimal places.
pub data Notation { places: Places, scale: Scale? }

// The digits on each side of the decimal mark.
data Digits { whole: Text, fraction: Text }

pub fn write_number(units: Int, notation: Notation, style: Style) -> Text {
  digits = digits_of(units, notation, style)
  var text = if units < 0 { style.minus_sign + style.prefix } else { style.prefix }
  text.add(digits.whole.with_commas().replace(",", style.group_separator))
  if not digits.fraction.is_empty() { text.add(style.decimal_mark + digits.fraction) }
  if notation.scale is some(scale) and units != 0 { text.add(scale.suffix) }
  text + style.suffix
}

// Returns how many digits `write_number` would write.
pub fn count_digits(units: Int, notation: Notation, style: Style) -> Size {
  digits = digits_of(units, notation, style)
  digits.whole.size + digits.fraction.size
}

// A scaled number isn't padded, since the places of $1.50k aren't cents.
fn digits_of(units: Int, notation: Notation, style: Style) -> Digits {
  scale = notation.scale else return split_digits(units, notation.places, style.min_places)
  split_digits(units, notation.places + scale.zeros, 0)
}

fn split_digits(units: Int, places: Size, min_places: Places) -> Digits {
  all = "{units}".trim_prefix("-").pad_start(places + 1, '0')
  point = all.size - places
  var end = all.size
  while end > point and all[end - 1] == '0' { end -= 1 }
  Digits { whole: all[..point], fraction: all[point..end].pad_end(min_places, '0') }
}
