test "each number of a range has its own notation" {
  thousands = Notation { places: 0, scale: Style {}.scales[0] }
  millions = Notation { places: 0, scale: Style {}.scales[1] }
  expect spell(:from_to(50_000, 2_000_000), thousands, millions, Style {}) == "50k to 2M"
  expect spell(:under(2_000_000), thousands, millions, Style {}) == "under 2,000k"
}
