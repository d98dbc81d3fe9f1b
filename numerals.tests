test "a number keeps every digit but its trailing zeros" {
  expect write_number(123_456_780, 2, Style {}) == "1,234,567.8"
  expect write_number(10_000, 2, Style {}) == "100"
  expect write_number(-5, 3, Style {}) == "-0.005"
  expect write_number(0, 2, Style {}) == "0"
  expect write_number(Int.min_value(), 18, Style {}) == "-9.223372036854775808"
}

test "min_places pads a number, and never cuts one" {
  expect write_number(5, 0, Style { min_places: 2 }) == "5.00"
  expect write_number(5_125, 3, Style { min_places: 2 }) == "5.125"
}

test "the marks are the caller's" {
  style = Style { decimal_mark: ",", group_separator: ".", minus_sign: "−", suffix: " €" }
  expect write_number(-123_450, 2, style) == "−1.234,5 €"
  expect write_number(-1_990, 0, Style { prefix: "$", group_separator: "" }) == "-$1990"
}
