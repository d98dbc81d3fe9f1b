// Draws cuts at round numbers, or one unit from them. Those are the ones that tempt a label to
// round.

import bands { Cut }

pub type Few = Int where 0 <= it <= 4
type Leading = Int where -120 <= it <= 120
type Nudge = Int where -1 <= it <= 1
type Zeros = Int where 0 <= it <= 10
type StepDigits = Int where 1 <= it <= 30

data RoundCut { leading: Leading, extra_zeros: Few, nudge: Nudge, is_start: Bool }

// The models are slow on long lists.
type RoundCuts = List<RoundCut> where it.size <= 8

// Some cuts, and a step to go with them.
pub type DrawnCuts {
  round_cuts: RoundCuts,
  zeros: Zeros,
  step_digits: StepDigits,
  step_zeros: Zeros,
}

// These are in no order.
pub fn DrawnCuts.cuts(self) -> List<Cut<Int>> {
  @round_cuts.map(
    cut => cut_at(cut.leading * 10.pow(@zeros + cut.extra_zeros) + cut.nudge, cut.is_start)
  )
}

pub fn DrawnCuts.step(self) -> Int { @step_digits * 10.pow(min(@step_zeros, @zeros)) }

pub fn cut_at(at: Int, is_start: Bool) -> Cut<Int> {
  if is_start { :starts_at(at) } else { :ends_at(at) }
}

pub fn position(cut: Cut<Int>) -> Int {
  match cut {
    :starts_at(at) | :ends_at(at) => at
  }
}

pub fn in_order(cuts: [Cut<Int>]) -> List<Cut<Int>> {
  cuts.sorted_by(cut => (position(cut), cut is :ends_at(_)))
}

// Sorts the cuts, and keeps one of those that fall between the same two values.
pub fn with_no_empty_band(unsorted: [Cut<Int>], step: Int) -> List<Cut<Int>> {
  var cuts = in_order(unsorted)
  cuts.dedup_by(cut => (position(cut) - Int(cut is :starts_at(_))).floor_div(step))
  cuts
}
