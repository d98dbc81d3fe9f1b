// Writes numbers. Nothing is rounded here: the only digits that are dropped are trailing zeros.

import ./style { Places, Style }

// The digits on each side of the decimal mark.
data Digits { whole: Text, fraction: Text }

// Writes a count of units, where a unit is 1 in the last of `places` decimal places.
pub fn write_number(units: Int, places: Places, style: Style) -> Text {
  digits = split_digits(units, places, style.min_places)
  var text = if units < 0 { style.minus_sign + style.prefix } else { style.prefix }
  text.add(digits.whole.with_commas().replace(",", style.group_separator))
  if not digits.fraction.is_empty() { text.add(style.decimal_mark + digits.fraction) }
  text + style.suffix
}

fn split_digits(units: Int, places: Size, min_places: Places) -> Digits {
  all = "{units}".trim_prefix("-").pad_start(places + 1, '0')
  point = all.size - places
  var end = all.size
  while end > point and all[end - 1] == '0' { end -= 1 }
  Digits { whole: all[..point], fraction: all[point..end].pad_end(min_places, '0') }
}
