// Lemmas that relate a number's digits to its value.

part of numerals

proof fn padded_digits_split(count: Int, places: Int) {
  require count >= 0, places >= 0
  decreases places
  claim zero_padded(count, places + 1)
    == decimal(count / 10.power(places)) + last_digits(count, places)

  if places > 0 {
    padded_digits_split(count / 10, places - 1)
    prove count / 10 / 10.power(places - 1) == count / 10.power(places)
  }
}

proof fn trailing_zeros_drop(count: Int, places: Int, kept: Int) {
  require count >= 0, 0 <= kept <= places
  require every i in kept..places { last_digits(count, places)[i] == '0' }
  require kept == 0 or last_digits(count, places)[kept - 1] != '0'
  decreases places
  claim fraction_digits(count, places) == last_digits(count, places)[..kept]

  if kept < places { trailing_zeros_drop(count / 10, places - 1, kept) }
}

proof fn digits_are_chars(digits: [u8]) {
  require every digit in digits { '0' <= digit <= '9' }
  claim digits.char_count() == digits.size
}

proof fn last_digits_are_exact(count: Int, places: Int) {
  require count >= 0, places >= 0
  decreases places
  claim value_of_digits(decimal(count / 10.power(places)) + last_digits(count, places), 10) == count
  claim every digit in last_digits(count, places) { '0' <= digit <= '9' }

  if places == 0 { decimal_back(count) } else { last_digits_are_exact(count / 10, places - 1) }
}

proof fn fraction_digits_are_exact(count: Int, places: Int) {
  require count >= 0, places >= 0

  spec fraction = fraction_digits(count, places)

  decreases places

  claim value_of_digits(decimal(count / 10.power(places)) + fraction, 10) * 10.power(places)
    == count * 10.power(fraction.size)
  claim fraction.last() != '0' and every digit in fraction { '0' <= digit <= '9' }

  if places > 0 and count % 10 == 0 {
    fraction_digits_are_exact(count / 10, places - 1)
  } else {
    last_digits_are_exact(count, places)
  }
}

proof fn zeros_multiply(digits: [u8], zeros: Int) {
  require zeros >= 0
  decreases zeros
  claim value_of_digits(digits + repeated_byte('0', zeros), 10)
    == value_of_digits(digits, 10) * 10.power(zeros)

  if zeros > 0 { zeros_multiply(digits, zeros - 1) }
}
