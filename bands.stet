// Turns cut points into labels such as "under 5", "5 to 9" and "10 or more".
//
// Every value that the data can hold fits exactly one label, which is that of its own band.

pub module

must only panic explicitly

import ./cuts as cutting {
  Gap, are_gaps_at, are_in_order, can_hold_a_value, is_in_band, is_possible, is_the_problem,
}
import ./laws { leave_no_doubt, right_wordings_leave_no_doubt }
import ./layout { Layout, choose_layout, has_the_best_scale, is_right_and_short }
import ./own_scales { Draft, are_right_and_plain, draft_labels }
import ./phrases { have_their_places, label_text, spell }
import ./problem
import ./refusals { check_style, is_usable }
import ./style as styling
import ./wording { Wording }

pub type Cut<T> = cutting.Cut<T>
pub type Phrases = styling.Phrases
pub type Places = styling.Places
pub type Problem = problem.Problem
pub type Scale = styling.Scale
pub type Style = styling.Style

// A band's label, and the first and last values that it can hold. An open end has none.
pub data Band<T> { label: Text, first: T?, last: T? }

// Labels the bands that `cuts` make in data whose values are multiples of `step`. The cuts go from
// low to high, as do the bands, and there's one more band than there are cuts.
//
// If the Ints count fractions, such as cents, then `places` says how many of their digits come
// after the decimal mark.
pub fn label(
  cuts: [Cut<Int>],
  step: Int,
  style: Style = Style {},
  places: Places = 0,
) -> List<Band<Int>> fails Problem {
  claim terminates
  claim never panics
  claim succeeds == can_be_labeled(cuts, step, style)
  claim if fails problem { is_the_reason(problem, cuts, step, style) }
  claim if succeeds {
    result.size == cuts.size + 1
      and every index, band in result { are_true_ends(band.first, band.last, index, cuts, step) }
  }

  claim if succeeds {
    are_the_labels(result.map(band => band.label), cuts, step, style, places)
  }

  make_bands(cuts, step, style, places)
}

// This is apart from `label`'s claims for the sake of importers that have `must not panic`. With
// both in one function, their proofs fail, as test/caller.sh would show.
fn make_bands(cuts: [Cut<Int>], step: Int, style: Style, places: Places) -> List<Band<Int>>
    fails Problem {
  check_style(style)
  gaps = cutting.find_gaps(cuts, step)
  plan: Plan = if style.scale_each_cut {
    :own_scales(draft_labels(cuts, gaps, places, style))
  } else {
    :shared_scale(choose_layout(gaps, places, style))
  }

  proof right_wordings_leave_no_doubt(plan.wordings(), gaps, cuts, step)
  List.filled_by(gaps.size + 1, band => Band {
    label: plan.text_of(band, style),
    first: gaps.get(band - 1)?.first,
    last: gaps.get(band)?.last,
  })
}

// All that the labels will say, short of writing them out. A layout could be turned into drafts,
// but it would be slower to copy its one notation into each.
type Plan = shared_scale(Layout) | own_scales(List<Draft>)

spec fn Plan.wordings(self) -> [Wording] {
  match self {
    :shared_scale(layout) => layout.wordings
    :own_scales(drafts) => drafts.map(draft => draft.wording)
  }
}

fn Plan.text_of(self, band: Size, style: Style) -> Text {
  proved require band < @wordings().size and have_their_places(style.phrases)

  match self {
    :shared_scale(layout) => spell(layout.wordings[band], layout.notation, layout.notation, style)
    :own_scales(drafts) =>
      spell(drafts[band].wording, drafts[band].first, drafts[band].second, style)
  }
}

spec fn can_be_labeled(cuts: [Cut<Int>], step: Int, style: Style) -> Bool {
  is_usable(style)
    and step > 0
    and every band in 0..=cuts.size { can_hold_a_value(cuts, step, band) }
}

spec fn is_the_reason(problem: Problem, cuts: [Cut<Int>], step: Int, style: Style) -> Bool {
  if is_usable(style) {
    is_the_problem(problem, cuts, step)
  } else {
    problem is :bad_phrase(_) | :ambiguous(_)
  }
}

// Whether `first` and `last` are in the band, with none of its values beyond them, and are missing
// only at an open end.
spec fn are_true_ends(first: Int?, last: Int?, index: Int, cuts: [Cut<Int>], step: Int) -> Bool {
  (first is none) == (index == 0)
    and (last is none) == (index == cuts.size)
    and (first is not some(low) or (is_possible(low, step) and is_in_band(low, cuts, index)))
    and (last is not some(high) or (is_possible(high, step) and is_in_band(high, cuts, index)))
    and every value: Int {
      if is_possible(value, step) and is_in_band(value, cuts, index) {
        (first else value) <= value <= (last else value)
      }
    }
}

spec fn are_the_labels(
  labels: [Text],
  cuts: [Cut<Int>],
  step: Int,
  style: Style,
  places: Places,
) -> Bool {
  if style.scale_each_cut {
    are_labels_on_own_scales(labels, cuts, step, style, places)
  } else {
    are_labels_on_one_scale(labels, cuts, step, style, places)
  }
}

// Whether these are the texts of wordings that leave no doubt, name only real numbers and lend no
// scale.
spec fn are_labels_on_own_scales(
  labels: [Text],
  cuts: [Cut<Int>],
  step: Int,
  style: Style,
  places: Places,
) -> Bool {
  any drafts: List<Draft> {
    leave_no_doubt(drafts.map(draft => draft.wording), cuts, step)
      and (any gaps: List<Gap> {
        are_gaps_at(gaps, cuts, step) and are_right_and_plain(drafts, cuts, gaps, places, style)
      })
      and drafts.size == labels.size
      and every band, draft in drafts {
        labels[band] == label_text(draft.wording, draft.first, draft.second, style)
      }
  }
}

// Whether these are the texts of wordings that leave no doubt, at the best scale and precision.
spec fn are_labels_on_one_scale(
  labels: [Text],
  cuts: [Cut<Int>],
  step: Int,
  style: Style,
  places: Places,
) -> Bool {
  any layout: Layout {
    layout.notation.places == places
      and leave_no_doubt(layout.wordings, cuts, step)
      and (any gaps: List<Gap> {
        are_gaps_at(gaps, cuts, step)
          and is_right_and_short(layout, gaps, style)
          and has_the_best_scale(layout, gaps, places, style)
      })
      and layout.wordings.size == labels.size
      and every band, text in labels {
        text == label_text(layout.wordings[band], layout.notation, layout.notation, style)
      }
  }
}

// Does the same as `label`, for any Decimal type.
pub fn label_decimals<D: Decimal>(cuts: [Cut<D>], step: D, style: Style = Style {}) -> List<Band<D>>
    fails Problem {
  spec counted = cuts.map(cut => counted_in_units(cut))
  claim terminates
  claim never panics
  claim succeeds == can_be_labeled(counted, step.units, style)
  claim if fails problem { is_the_reason(problem, counted, step.units, style) }
  claim if succeeds {
    result.size == cuts.size + 1 and every index, band in result {
      are_true_ends(band.first?.units, band.last?.units, index, counted, step.units)
    }
  }

  claim if succeeds {
    are_the_labels(result.map(band => band.label), counted, step.units, style, D.places)
  }

  label(cuts.map(cut => in_units(cut)), step.units, style, D.places).map(band => Band {
    label: band.label,
    first: band.first.map(units => D.units(units)),
    last: band.last.map(units => D.units(units)),
  })
}

fn in_units<D: Decimal>(cut: Cut<D>) -> Cut<Int> {
  match cut {
    :starts_at(at) => :starts_at(at.units)
    :ends_at(at) => :ends_at(at.units)
  }
}

spec fn counted_in_units<D: Decimal>(cut: Cut<D>) -> Cut<Int> {
  match cut {
    :starts_at(at) => :starts_at(at.units)
    :ends_at(at) => :ends_at(at.units)
  }
}
