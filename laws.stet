// The package's main rule, stated in terms of the caller's cuts, and the proof that it follows from
// what's known about each gap and each wording.

import ./cuts { Cut, Gap, are_gaps_at, are_in_order, is_above, is_in_band, is_possible }
import ./wording { Wording, describes, fits }

// Whether every possible value fits the label of its real band, and no other label.
pub spec fn leave_no_doubt(wordings: [Wording], cuts: [Cut<Int>], step: Int) -> Bool {
  every value: Int {
    if is_possible(value, step) { fits_only_its_band(value, wordings, cuts) }
  }
}

spec fn fits_only_its_band(value: Int, wordings: [Wording], cuts: [Cut<Int>]) -> Bool {
  (every band, wording in wordings { fits(value, wording) == is_in_band(value, cuts, band) })
    and any own in 0..wordings.size {
      every band, wording in wordings { fits(value, wording) == (band == own) }
    }
}

pub proof fn right_wordings_leave_no_doubt(
  wordings: [Wording],
  gaps: [Gap],
  cuts: [Cut<Int>],
  step: Int,
) {
  require are_gaps_at(gaps, cuts, step), are_in_order(gaps)
  require wordings.size == gaps.size + 1
  require every band, wording in wordings { describes(wording, gaps, band) }
  claim leave_no_doubt(wordings, cuts, step)

  prove every value: Int {
    if is_possible(value, step) { fits_only_its_band(value, wordings, cuts) }
  } by {
    one_value_is_in_no_doubt(value, wordings, gaps, cuts, step)
  }
}

proof fn one_value_is_in_no_doubt(
  value: Int,
  wordings: [Wording],
  gaps: [Gap],
  cuts: [Cut<Int>],
  step: Int,
) {
  require are_gaps_at(gaps, cuts, step), are_in_order(gaps)
  require wordings.size == gaps.size + 1
  require every band, wording in wordings { describes(wording, gaps, band) }
  require is_possible(value, step)
  claim fits_only_its_band(value, wordings, cuts)

  // No possible value lies inside a gap.
  prove every i, gap in gaps {
    if is_above(value, cuts[i]) { value >= gap.first } else { value <= gap.last }
  }

  own = gaps_below(value, gaps)
  prove every band, wording in wordings { fits(value, wording) == (band == own) }
}

// Counts the gaps that lie below a value, which is the index of its band.
spec fn gaps_below(value: Int, gaps: [Gap]) -> Int {
  claim 0 <= result <= gaps.size
  claim if are_in_order(gaps) {
    every i, gap in gaps { (value >= gap.first) == (i < result) }
  }

  last = gaps.last() else return 0
  if value >= last.first { gaps.size } else { gaps_below(value, gaps[..gaps.size - 1]) }
}
