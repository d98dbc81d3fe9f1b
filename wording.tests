import ./cuts { Cut, find_gaps }

fn word(boundaries: [Cut<Int>], step: Int, unit: Int) -> List<Wording>? {
  word_bands(find_gaps(boundaries, step), unit)
}

test "a range names its first and last values where the unit allows" {
  expect word([:starts_at(5), :starts_at(10)], 1, 1) == [:under(5), :from_to(5, 9), :or_more(10)]
  expect word([:ends_at(5), :ends_at(10)], 1, 1) == [:or_less(5), :from_to(6, 10), :over(10)]
}

test "with a coarser unit, neighbors share a number and say whose it is" {
  expect word([:starts_at(10), :starts_at(20), :ends_at(30), :ends_at(40), :starts_at(50)], 1, 10)
    == [
      :under(10),
      :from_to_under(10, 20),
      :from_to(20, 30),
      :over_to(30, 40),
      :over_to_under(40, 50),
      :or_more(50),
    ]
}

test "a shared number that is a value stays in its own band, whoever owns the cut" {
  expect word([:ends_at(9)], 1, 10) == [:under(10), :or_more(10)]
  expect word([:starts_at(11)], 1, 10) == [:or_less(10), :over(10)]
}

test "a shared number between two values goes to the owner of the cut" {
  expect word([:ends_at(10)], 3, 10) == [:or_less(10), :over(10)]
  expect word([:starts_at(10)], 3, 10) == [:under(10), :or_more(10)]
}

test "a unit that would move a value is refused" { expect word([:starts_at(12)], 1, 10) is none }

test "a single value is named exactly" {
  expect word([:starts_at(25), :ends_at(25)], 25, 1) == [:under(25), :only(25), :over(25)]
  expect word([:starts_at(25), :ends_at(25)], 25, 10) is none
}

expect word([], 1, 1) == [:any_value]
