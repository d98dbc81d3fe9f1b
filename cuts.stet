// Works out which values of the data fall on each side of each boundary.
//
// The data's possible values are the Ints that are multiples of its step. With n cuts there are
// n + 1 bands, and cut i lies between band i and band i + 1.

import ./problem { Problem }

// A boundary, and the side that owns it. A value of exactly 5 goes to the band above
// `:starts_at(5)`, and to the band below `:ends_at(5)`.
pub type Cut<T> = starts_at(T) | ends_at(T)

pub type Side = below | above

// The two neighboring values that a cut separates: the last of one band and the first of the next.
pub data Gap { last: Int, first: Int, owner: Side } where last < first

pub spec fn is_possible(value: Int, step: Int) -> Bool { step > 0 and value % step == 0 }

pub spec fn is_above(value: Int, cut: Cut<Int>) -> Bool {
  match cut {
    :starts_at(at) => value >= at
    :ends_at(at) => value > at
  }
}

pub spec fn is_in_band(value: Int, cuts: [Cut<Int>], band: Int) -> Bool {
  0 <= band <= cuts.size
    and (band == 0 or is_above(value, cuts[band - 1]))
    and (band == cuts.size or not is_above(value, cuts[band]))
}

pub spec fn can_hold_a_value(cuts: [Cut<Int>], step: Int, band: Int) -> Bool {
  any value: Int { is_possible(value, step) and is_in_band(value, cuts, band) }
}

spec fn is_gap_at(gap: Gap, cut: Cut<Int>, step: Int) -> Bool {
  is_possible(gap.last, step)
    and is_possible(gap.first, step)
    and gap.first == gap.last + step
    and not is_above(gap.last, cut)
    and is_above(gap.first, cut)
}

pub spec fn are_gaps_at(gaps: [Gap], cuts: [Cut<Int>], step: Int) -> Bool {
  gaps.size == cuts.size and every i, gap in gaps { is_gap_at(gap, cuts[i], step) }
}

pub spec fn are_in_order(gaps: [Gap]) -> Bool {
  every i in 1..gaps.size { gaps[i - 1].first <= gaps[i].last }
}

spec fn is_lower(cut: Cut<Int>, other: Cut<Int>) -> Bool {
  match (cut, other) {
    (:starts_at(at) | :ends_at(at), :starts_at(other_at) | :ends_at(other_at)) => at < other_at
  }
}

// Whether none of the first `count` cuts is lower than the one before it.
spec fn rise_until(cuts: [Cut<Int>], count: Int) -> Bool {
  0 <= count <= cuts.size and every i in 1..count { not is_lower(cuts[i], cuts[i - 1]) }
}

// Whether `problem` is the right one to report: a bad step, or else the first cut that's out of
// order, or else all the empty bands, lowest first.
pub spec fn is_the_problem(problem: Problem, cuts: [Cut<Int>], step: Int) -> Bool {
  match problem {
    :step_not_positive => step <= 0
    :out_of_order(index) => step > 0
      and 0 < index < cuts.size
      and rise_until(cuts, index)
      and is_lower(cuts[index], cuts[index - 1])
    :empty_bands(listed) =>
      step > 0 and rise_until(cuts, cuts.size) and are_the_empty_bands(listed, cuts, step)
    :bad_phrase(_) | :ambiguous(_) => false
  }
}

spec fn are_the_empty_bands(listed: [Int], cuts: [Cut<Int>], step: Int) -> Bool {
  (every band in 0..=cuts.size { listed.has(band) == not can_hold_a_value(cuts, step, band) })
    and (every band in listed { 0 <= band <= cuts.size })
    and every i in 1..listed.size { listed[i - 1] < listed[i] }
}

// Returns the gap at each cut. Every band then holds at least one value.
pub fn find_gaps(cuts: [Cut<Int>], step: Int) -> List<Gap> fails Problem {
  claim succeeds
    == (step > 0 and every band in 0..=cuts.size { can_hold_a_value(cuts, step, band) })
  claim if fails problem { is_the_problem(problem, cuts, step) }
  claim if succeeds { are_gaps_at(result, cuts, step) and are_in_order(result) }

  if step <= 0 { fail :step_not_positive }
  for index in 1..cuts.size {
    if position(cuts[index]) < position(cuts[index - 1]) { fail :out_of_order(index) }
  }

  var empty = List<Int>()
  for band in 0..cuts.size + 1 {
    if not has_values(cuts, step, band) { empty.push(band) }
  }

  if not empty.is_empty() { fail :empty_bands(empty) }
  List.filled_by(cuts.size, index => {
    prove can_hold_a_value(cuts, step, index) and can_hold_a_value(cuts, step, index + 1)
    gap_at(cuts[index], step)
  })
}

// Returns a band's value, if it holds just one.
pub fn only_value(gaps: [Gap], band: Int) -> Int? {
  require 0 <= band <= gaps.size

  if 0 < band < gaps.size and gaps[band - 1].first == gaps[band].last {
    gaps[band].last
  } else {
    none
  }
}

pub fn position(cut: Cut<Int>) -> Int {
  match cut {
    :starts_at(at) | :ends_at(at) => at
  }
}

fn has_values(cuts: [Cut<Int>], step: Int, band: Int) -> Bool {
  require step > 0, 0 <= band <= cuts.size
  claim result == can_hold_a_value(cuts, step, band)

  low = if band == 0 { i128(Int.min_value()) } else { lowest_above(cuts[band - 1]) }
  high = if band == cuts.size { i128(Int.max_value()) } else { lowest_above(cuts[band]) - 1 }
  last = round_down(high, step)
  prove if low <= last {
    is_possible(Int(last), step) and is_in_band(Int(last), cuts, band)
  }

  low <= last
}

fn gap_at(cut: Cut<Int>, step: Int) -> Gap {
  require step > 0
  proved require any value: Int { is_possible(value, step) and is_above(value, cut) }
  proved require any value: Int { is_possible(value, step) and not is_above(value, cut) }
  claim is_gap_at(result, cut, step)

  last = round_down(lowest_above(cut) - 1, step)
  Gap {
    last: Int(last),
    first: Int(last + step),
    owner: if cut is :ends_at(_) { :below } else { :above },
  }
}

// Returns the lowest integer above the cut. It's an i128 since a cut may be at an end of Int's
// range.
fn lowest_above(cut: Cut<Int>) -> i128 {
  match cut {
    :starts_at(at) => i128(at)
    :ends_at(at) => i128(at) + 1
  }
}

// Returns the highest multiple of `step` that isn't more than `number`.
pub fn round_down(number: i128, step: Int) -> i128 {
  require step > 0
  claim result % step == 0 and result <= number < result + step

  remainder = number % i128(step)
  if remainder < 0 { number - remainder - step } else { number - remainder }
}
