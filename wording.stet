// Decides what each label says, as numbers and not yet as text.
//
// A label may name any number in the gap between two neighboring values without moving either, so
// that's where numbers are shortened. With a shared scale, `word_bands` rounds them all to one
// unit, such as 1 or 1,000. With a scale for each cut, own_scales.stet chooses them and rounds
// nothing.

import ./cuts { Gap, Side, are_in_order, only_value, round_down }

pub type Wording =
  | any_value
  | only(Int)
  | under(Int)
  | or_less(Int)
  | over(Int)
  | or_more(Int)
  | from_to(Int, Int)
  | from_to_under(Int, Int)
  | over_to(Int, Int)
  | over_to_under(Int, Int)

// Returns the numbers that the label names, lowest first.
pub fn Wording.numbers(self) -> List<Int> {
  match self {
    :any_value => []
    :only(at) | :under(at) | :or_less(at) | :over(at) | :or_more(at) => [at]
    :from_to(low, high)
      | :from_to_under(low, high)
      | :over_to(low, high)
      | :over_to_under(low, high) => [low, high]
  }
}

// How the two labels beside a cut meet.
pub type Seam =
  | apart(Int, Int, Side)  // "to 4" and "5 to", and the side that owns the cut
  | starts_at(Int)         // "to under 5" and "5 to"
  | ends_at(Int)           // "to 5" and "over 5 to"

// Whether a reader would say that a value belongs under a label.
pub spec fn fits(value: Int, wording: Wording) -> Bool {
  match wording {
    :any_value => true
    :only(at) => value == at
    :under(high) => value < high
    :or_less(high) => value <= high
    :over(low) => value > low
    :or_more(low) => value >= low
    :from_to(low, high) => low <= value <= high
    :from_to_under(low, high) => low <= value < high
    :over_to(low, high) => low < value <= high
    :over_to_under(low, high) => low < value < high
  }
}

// Whether a label is right about every number that's outside the gaps at the ends of its band.
pub spec fn describes(wording: Wording, gaps: [Gap], band: Int) -> Bool {
  0 <= band <= gaps.size and every value: Int {
    if (band > 0 and value <= gaps[band - 1].last)
        or (band < gaps.size and value >= gaps[band].first) {
      not fits(value, wording)
    } else if (band == 0 or value >= gaps[band - 1].first)
        and (band == gaps.size or value <= gaps[band].last) {
      fits(value, wording)
    } else {
      true
    }
  }
}

pub spec fn is_single(gaps: [Gap], band: Int) -> Bool {
  0 < band < gaps.size and gaps[band - 1].first == gaps[band].last
}

// Whether the numbers in a label are all multiples of `unit`.
pub spec fn is_in_units(wording: Wording, unit: Int) -> Bool {
  unit > 0 and match wording {
    :any_value => true
    :only(at) | :under(at) | :or_less(at) | :over(at) | :or_more(at) => at % unit == 0
    :from_to(low, high)
      | :from_to_under(low, high)
      | :over_to(low, high)
      | :over_to_under(low, high) => low % unit == 0 and high % unit == 0
  }
}

pub spec fn is_right(wording: Wording, gaps: [Gap], band: Int, unit: Int) -> Bool {
  describes(wording, gaps, band)
    and is_in_units(wording, unit)
    and (wording is :only(_)) == is_single(gaps, band)
}

// Whether some band has no right wording in multiples of `unit`, however it's chosen.
pub spec fn is_too_coarse(unit: Int, gaps: [Gap]) -> Bool {
  any band in 0..gaps.size + 1 {
    every wording: Wording { not is_right(wording, gaps, band, unit) }
  }
}

// Whether one label ends before another starts, so that not even a fraction fits both.
pub spec fn is_before(lower: Wording, upper: Wording) -> Bool {
  end = match lower {
    :any_value | :over(_) | :or_more(_) => return false
    :only(at) | :or_less(at) | :under(at) => at
    :from_to(_, at) | :from_to_under(_, at) | :over_to(_, at) | :over_to_under(_, at) => at
  }

  start = match upper {
    :any_value | :under(_) | :or_less(_) => return false
    :only(at) | :or_more(at) | :over(at) => at
    :from_to(at, _) | :from_to_under(at, _) | :over_to(at, _) | :over_to_under(at, _) => at
  }

  end < start or (end == start and not (fits(end, lower) and fits(end, upper)))
}

pub spec fn are_right(wordings: [Wording], gaps: [Gap], unit: Int) -> Bool {
  wordings.size == gaps.size + 1
    and (every band, wording in wordings { is_right(wording, gaps, band, unit) })
    and every band in 1..wordings.size { is_before(wordings[band - 1], wordings[band]) }
}

// Words every band with multiples of `unit`, or returns none if that would move a value.
pub fn word_bands(gaps: [Gap], unit: Int) -> List<Wording>? {
  require unit > 0
  proved require are_in_order(gaps)
  claim if result is some(wordings) {
    are_right(wordings, gaps, unit)
  } else {
    unit > 1 and is_too_coarse(unit, gaps)
  }

  var wordings = List<Wording>()
  for band in 0..gaps.size + 1 {
    invariant wordings.size == band
      and every done in 0..band { word_band(gaps, done, unit) == wordings[done] }

    wordings.push(try word_band(gaps, band, unit))
  }

  wordings
}

fn word_band(gaps: [Gap], band: Int, unit: Int) -> Wording? {
  require unit > 0, 0 <= band <= gaps.size
  proved require are_in_order(gaps)
  claim if result is some(wording) { is_right(wording, gaps, band, unit) }
  claim if result is none {
    unit > 1 and every wording: Wording { not is_right(wording, gaps, band, unit) }
  }

  prove every wording: Wording {
    if is_right(wording, gaps, band, unit) { has_round_ends(gaps, band, unit) }
  } by {
    right_wording_has_round_ends(wording, gaps, band, unit)
  }

  // A single value is never rounded, since no value would then fit its label.
  if only_value(gaps, band) is some(value) {
    return if value % unit == 0 { :only(value) } else { none }
  }

  lower: Seam? = if band > 0 { try find_seam(gaps[band - 1], unit) } else { none }
  upper: Seam? = if band < gaps.size { try find_seam(gaps[band], unit) } else { none }
  word_between(lower, upper)
}

// Words a band that holds several values, from the seams at its ends. An open end has none.
pub fn word_between(lower: Seam?, upper: Seam?) -> Wording {
  match (lower, upper) {
    (none, none) => :any_value
    (none, some(end)) => word_lowest(end)
    (some(start), none) => word_highest(start)
    (some(start), some(end)) => word_range(start, end)
  }
}

// Where there's a choice, an open end follows the owner of its cut, so it names the caller's
// number.
fn word_lowest(seam: Seam) -> Wording {
  match seam {
    :apart(last, first, owner) => if owner is :below { :or_less(last) } else { :under(first) }
    :starts_at(at) => :under(at)
    :ends_at(at) => :or_less(at)
  }
}

fn word_highest(seam: Seam) -> Wording {
  match seam {
    :apart(last, first, owner) => if owner is :below { :over(last) } else { :or_more(first) }
    :starts_at(at) => :or_more(at)
    :ends_at(at) => :over(at)
  }
}

fn word_range(lower: Seam, upper: Seam) -> Wording {
  (low, high) = range_numbers(lower, upper)
  match (lower, upper) {
    (:apart(_, _, _) | :starts_at(_), :apart(_, _, _) | :ends_at(_)) => :from_to(low, high)
    (:apart(_, _, _) | :starts_at(_), :starts_at(_)) => :from_to_under(low, high)
    (:ends_at(_), :apart(_, _, _) | :ends_at(_)) => :over_to(low, high)
    (:ends_at(_), :starts_at(_)) => :over_to_under(low, high)
  }
}

// Returns the two numbers that the range between two seams names.
pub fn range_numbers(lower: Seam, upper: Seam) -> (Int, Int) {
  match (lower, upper) {
    (
      :apart(_, low, _) | :starts_at(low) | :ends_at(low),
      :apart(high, _, _) | :starts_at(high) | :ends_at(high),
    ) => (low, high)
  }
}

// Returns none if the gap has no multiple of `unit`. If it has just one, both labels name it, and
// their words say whose it is.
fn find_seam(gap: Gap, unit: Int) -> Seam? {
  require unit > 0
  claim if result is none { not has_multiple(gap, unit) }

  lowest = -round_down(-i128(gap.last), unit)
  highest = round_down(i128(gap.first), unit)
  if lowest > highest { return none }
  if lowest < highest { return :apart(Int(lowest), Int(highest), gap.owner) }

  at = Int(lowest)
  goes_below = at == gap.last or (at != gap.first and gap.owner is :below)
  if goes_below { :ends_at(at) } else { :starts_at(at) }
}

spec fn has_multiple(gap: Gap, unit: Int) -> Bool {
  unit > 0 and any number: Int { number % unit == 0 and gap.last <= number <= gap.first }
}

spec fn has_round_ends(gaps: [Gap], band: Int, unit: Int) -> Bool {
  unit > 0
    and 0 <= band <= gaps.size
    and (band == 0 or has_multiple(gaps[band - 1], unit))
    and (band == gaps.size or has_multiple(gaps[band], unit))
    and (not is_single(gaps, band) or gaps[band].last % unit == 0)
}

// A right label has to name a number from each gap beside it.
proof fn right_wording_has_round_ends(wording: Wording, gaps: [Gap], band: Int, unit: Int) {
  require are_in_order(gaps)
  claim if is_right(wording, gaps, band, unit) { has_round_ends(gaps, band, unit) }

  if is_right(wording, gaps, band, unit) {
    prove band == 0
      or (fits(gaps[band - 1].first, wording) and not fits(gaps[band - 1].last, wording))
    prove band == gaps.size
      or (fits(gaps[band].last, wording) and not fits(gaps[band].first, wording))
  }
}
