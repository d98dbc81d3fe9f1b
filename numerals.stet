// Writes numbers. Nothing is rounded here: the only digits that are dropped are trailing zeros.

part proofs/digits

import ./style { Places, Scale, Style }

// A way to write counts of a unit, which is 1 in the last of `places` decimal places.
pub data Notation { places: Places, scale: Scale? }

// The digits on each side of the decimal mark.
pub data Digits { whole: Text, fraction: Text }

// The text of a number up to its suffix, worked out by arithmetic where the code cuts up a string.
pub spec fn numeral(units: Int, notation: Notation, style: Style) -> [u8] {
  fraction = fraction_shown(units, notation, style)
  (if units < 0 { style.minus_sign.bytes } else { [] })
    + style.prefix
    + decimal_with_commas(whole_part(units, notation)).replace(",", style.group_separator)
    + (if fraction.size > 0 { style.decimal_mark + fraction } else { [] })
    + (if notation.scale is some(scale) and units != 0 { scale.suffix.bytes } else { [] })
}

pub spec fn digit_count(units: Int, notation: Notation, style: Style) -> Int {
  decimal(whole_part(units, notation)).size + fraction_shown(units, notation, style).size
}

// A written 1 stands for 10 to this power of the units.
spec fn places_of(notation: Notation) -> Int { notation.places + (notation.scale?.zeros else 0) }

spec fn whole_part(units: Int, notation: Notation) -> Int {
  units.abs() / 10.power(places_of(notation))
}

spec fn fraction_shown(units: Int, notation: Notation, style: Style) -> [u8] {
  needed = fraction_digits(units.abs(), places_of(notation))
  if notation.scale is none {
    needed + repeated_byte('0', style.min_places - needed.size)
  } else {
    needed
  }
}

// The last `places` digits of `count`, without their trailing zeros.
spec fn fraction_digits(count: Int, places: Int) -> [u8] {
  decreases places

  if places > 0 and count % 10 == 0 {
    fraction_digits(count / 10, places - 1)
  } else {
    last_digits(count, places)
  }
}

spec fn last_digits(count: Int, places: Int) -> [u8] {
  decreases places
  claim result.size == max(places, 0)

  if places <= 0 {
    []
  } else {
    last_digits(count / 10, places - 1) + [u8('0' + count.floor_mod(10))]
  }
}

// A shortened number is exactly what it says: its digits, read with their decimal mark and their
// scale, are worth the number that was written. It ends in no zero that the style didn't ask for.
pub proof fn numerals_are_exact(units: Int, notation: Notation, style: Style) {
  spec fraction = fraction_shown(units, notation, style)
  spec digits = decimal(whole_part(units, notation)) + fraction
  claim every digit in digits { '0' <= digit <= '9' }
  claim value_of_digits(digits, 10) * 10.power(places_of(notation))
    == units.abs() * 10.power(fraction.size)
  claim fraction.last() != '0' or (notation.scale is none and fraction.size == style.min_places)

  needed = fraction_digits(units.abs(), places_of(notation))
  fraction_digits_are_exact(units.abs(), places_of(notation))
  zeros_multiply(decimal(whole_part(units, notation)) + needed, fraction.size - needed.size)
  power_of_sum(10, needed.size, fraction.size - needed.size)
}

// Returns a number with its sign, its prefix and its scale. The label adds the suffix.
pub fn write_number(units: Int, notation: Notation, style: Style) -> Text {
  claim result == numeral(units, notation, style)

  digits = digits_of(units, notation, style)
  var text = if units < 0 { style.minus_sign + style.prefix } else { style.prefix }
  text.add(digits.whole.with_commas().replace(",", style.group_separator))
  if not digits.fraction.is_empty() { text.add(style.decimal_mark + digits.fraction) }
  if notation.scale is some(scale) and units != 0 { text.add(scale.suffix) }
  text
}

// Returns how many digits `write_number` would write.
pub fn count_digits(units: Int, notation: Notation, style: Style) -> Size {
  claim result == digit_count(units, notation, style)

  digits = digits_of(units, notation, style)
  digits.whole.size + digits.fraction.size
}

// A scaled number isn't padded, since the places of $1.50k aren't cents.
pub fn digits_of(units: Int, notation: Notation, style: Style) -> Digits {
  claim result.whole == decimal(whole_part(units, notation))
  claim result.fraction == fraction_shown(units, notation, style)

  scale = notation.scale else return split_digits(units, notation.places, style.min_places)
  split_digits(units, notation.places + scale.zeros, 0)
}

fn split_digits(units: Int, places: Size, min_places: Places) -> Digits {
  spec needed = fraction_digits(units.abs(), places)
  claim result.whole == decimal(units.abs() / 10.power(places))
  claim result.fraction == needed + repeated_byte('0', min_places - needed.size)

  written = "{units}"
  unsigned = written.trim_prefix("-")
  prove unsigned == decimal(units.abs())
  all = unsigned.pad_start(places + 1, '0')
  point = all.size - places
  prove all == zero_padded(units.abs(), places + 1)
  proof padded_digits_split(units.abs(), places)
  var end = all.size
  while end > point and all[end - 1] == '0' { end -= 1 }
  proof trailing_zeros_drop(units.abs(), places, end - point)
  prove all[point..end] == needed
  proof digits_are_chars(all[point..end])
  Digits { whole: all[..point], fraction: all[point..end].pad_end(min_places, '0') }
}
