fn ends(cuts: [Cut<Int>], step: Int) -> List<(Int, Int)> {
  find_gaps(cuts, step).map(gap => (gap.last, gap.first))
}

test "a value on a boundary goes to the side that owns it" {
  expect ends([:starts_at(5), :ends_at(10)], 1) == [(4, 5), (10, 11)]
  expect ends([:starts_at(-10), :ends_at(-5)], 5) == [(-15, -10), (-5, 0)]
}

test "a boundary between two values separates them, whoever owns it" {
  expect ends([:starts_at(-12), :starts_at(12)], 5) == [(-15, -10), (10, 15)]
  expect ends([:ends_at(-12), :ends_at(12)], 5) == [(-15, -10), (10, 15)]
}

test "every band that can hold no value is reported" {
  expect ends([:starts_at(5), :starts_at(5)], 1) fails :empty_bands([1])
  expect ends([:ends_at(5), :starts_at(5)], 1) fails :empty_bands([1])
  expect ends([:ends_at(5), :starts_at(6)], 1) fails :empty_bands([1])
  expect ends([:ends_at(1), :ends_at(4), :ends_at(6), :ends_at(9)], 5) fails :empty_bands([1, 3])
}

test "an open band is empty if no Int is left for it" {
  expect ends([:starts_at(Int.min_value())], 1) fails :empty_bands([0])
  expect ends([:ends_at(Int.max_value())], 1) fails :empty_bands([1])
  expect ends([:starts_at(Int.max_value())], 10) fails :empty_bands([1])
  expect ends([:starts_at(Int.max_value())], 1) == [(Int.max_value() - 1, Int.max_value())]
}

test "a bad step and unsorted cuts are refused" {
  expect ends([:starts_at(5)], each(0, -1)) fails :step_not_positive
  expect ends([:starts_at(1), :starts_at(9), :starts_at(5)], 1) fails :out_of_order(2)
}
