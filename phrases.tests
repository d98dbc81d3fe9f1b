test "each number of a range has its own notation" {
  thousands = Notation { places: 0, scale: Style {}.scales[0] }
  millions = Notation { places: 0, scale: Style {}.scales[1] }
  expect spell(:from_to(50_000, 2_000_000), thousands, millions, Style {}) == "50k to 2M"
  expect spell(:under(2_000_000), thousands, millions, Style {}) == "under 2,000k"
}

test "the suffix follows a number's digits, or its scale if it shows one" {
  cents = Notation { places: 2, scale: none }
  euros = Style { decimal_mark: ",", group_separator: ".", minus_sign: "−", suffix: " €" }
  expect spell(:only(-123_450), cents, cents, euros) == "−1.234,5 €"

  thousands = Notation { places: 2, scale: Style {}.scales[0] }
  dollars = Style { prefix: "$", suffix: " a year", min_places: 2 }
  expect spell(:from_to(-150_000, 0), thousands, thousands, dollars) == "-$1.5k a year to $0 a year"
}
