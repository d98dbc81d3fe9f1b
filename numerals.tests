fn in_full(places: Places) -> Notation { Notation { places, scale: none } }

test "a number keeps every digit but its trailing zeros" {
  expect write_number(123_456_780, in_full(2), Style {}) == "1,234,567.8"
  expect write_number(10_000, in_full(2), Style {}) == "100"
  expect write_number(-5, in_full(3), Style {}) == "-0.005"
  expect write_number(0, in_full(2), Style {}) == "0"
  expect write_number(Int.min_value(), in_full(18), Style {}) == "-9.223372036854775808"
}

test "min_places pads a number, and never cuts one" {
  expect write_number(5, in_full(0), Style { min_places: 2 }) == "5.00"
  expect write_number(5_125, in_full(3), Style { min_places: 2 }) == "5.125"
}

test "the marks are the caller's" {
  style = Style { decimal_mark: ",", group_separator: ".", minus_sign: "−" }
  expect write_number(-123_450, in_full(2), style) == "−1.234,5"
  expect write_number(-1_990, in_full(0), Style { prefix: "$", group_separator: "" }) == "-$1990"
}

test "a scale moves the decimal mark, and isn't written after zero" {
  thousands = Notation { places: 2, scale: Scale { zeros: 3, suffix: "k" } }
  style = Style { prefix: "$", min_places: 2 }
  expect write_number(-150_000, thousands, style) == "-$1.5k"
  expect write_number(0, thousands, style) == "$0"
  expect count_digits(-150_000, thousands, style) == 2
}
