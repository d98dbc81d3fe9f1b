// Turns cut points into labels such as "under 5", "5 to 9" and "10 or more".
//
// Every value that the data can hold fits exactly one label, which is that of its own band.

pub module

must only panic explicitly

import ./cuts as cutting {
  Gap, are_gaps_at, are_in_order, can_hold_a_value, is_in_band, is_possible, is_the_problem,
}
import ./laws { leave_no_doubt, right_wordings_leave_no_doubt }
import ./layout { Layout, choose_layout, has_the_best_scale, is_right_and_short }
import ./phrases as phrasing { label_text }
import ./problem
import ./style as styling { is_usable }

pub type Cut<T> = cutting.Cut<T>
pub type Phrases = phrasing.Phrases
pub type Places = styling.Places
pub type Problem = problem.Problem
pub type Scale = styling.Scale
pub type Style = styling.Style

// A band's label, and the first and last values that it can hold. An open end has none.
pub data Band<T> { label: Text, first: T?, last: T? }

// Labels the bands that `cuts` make in data whose values are multiples of `step`. The cuts go from
// low to high, as do the bands, and there's one more band than there are cuts.
//
// If the Ints count fractions, such as cents, then `places` says how many of their digits come
// after the decimal mark.
pub fn label(
  cuts: [Cut<Int>],
  step: Int,
  style: Style = Style {},
  places: Places = 0,
) -> List<Band<Int>> fails Problem {
  claim terminates
  claim succeeds
    == (is_usable(style)
      and step > 0
      and every band in 0..=cuts.size { can_hold_a_value(cuts, step, band) })
  claim (fails :bad_phrase(_) or fails :ambiguous(_)) == not is_usable(style)
  claim if is_usable(style) and fails problem { is_the_problem(problem, cuts, step) }
  claim if succeeds {
    result.size == cuts.size + 1
      and every index, band in result { has_true_ends(band, index, cuts, step) }
  }

  claim if succeeds {
    any layout: Layout {
      layout.notation.places == places
        and leave_no_doubt(layout.wordings, cuts, step)
        and (any gaps: List<Gap> {
          are_gaps_at(gaps, cuts, step)
            and is_right_and_short(layout, gaps, style)
            and has_the_best_scale(layout, gaps, places, style)
        })
        and layout.wordings.size == result.size
        and every index, band in result {
          band.label == label_text(layout.wordings[index], layout.notation, style)
        }
    }
  }

  styling.check_style(style)
  (gaps, layout) = plan(cuts, step, style, places)
  List.filled_by(gaps.size + 1, band => Band {
    label: phrasing.spell(layout.wordings[band], layout.notation, style),
    first: gaps.get(band - 1)?.first,
    last: gaps.get(band)?.last,
  })
}

// Decides all that the labels will say, short of writing them out.
fn plan(cuts: [Cut<Int>], step: Int, style: Style, places: Places) -> (List<Gap>, Layout)
    fails Problem {
  claim succeeds
    == (step > 0 and every band in 0..=cuts.size { can_hold_a_value(cuts, step, band) })
  claim if fails problem { is_the_problem(problem, cuts, step) }
  claim if succeeds { leave_no_doubt(result.1.wordings, cuts, step) }
  claim if succeeds {
    are_gaps_at(result.0, cuts, step)
      and are_in_order(result.0)
      and result.1.notation.places == places
      and is_right_and_short(result.1, result.0, style)
      and has_the_best_scale(result.1, result.0, places, style)
  }

  gaps = cutting.find_gaps(cuts, step)
  layout = choose_layout(gaps, places, style)
  proof right_wordings_leave_no_doubt(layout.wordings, gaps, cuts, step)
  (gaps, layout)
}

// Whether `first` and `last` are in the band, with none of its values beyond them, and are missing
// only at an open end.
spec fn has_true_ends(band: Band<Int>, index: Int, cuts: [Cut<Int>], step: Int) -> Bool {
  (band.first is none) == (index == 0)
    and (band.last is none) == (index == cuts.size)
    and (band.first is not some(first)
      or (is_possible(first, step) and is_in_band(first, cuts, index)))
    and (band.last is not some(last) or (is_possible(last, step) and is_in_band(last, cuts, index)))
    and every value: Int {
      if is_possible(value, step) and is_in_band(value, cuts, index) {
        (band.first else value) <= value <= (band.last else value)
      }
    }
}

// Does the same as `label`, for any Decimal type.
pub fn label_decimals<D: Decimal>(cuts: [Cut<D>], step: D, style: Style = Style {}) -> List<Band<D>>
    fails Problem {
  label(cuts.map(cut => in_units(cut)), step.units, style, D.places).map(band => Band {
    label: band.label,
    first: band.first.map(units => D.units(units)),
    last: band.last.map(units => D.units(units)),
  })
}

fn in_units<D: Decimal>(cut: Cut<D>) -> Cut<Int> {
  match cut {
    :starts_at(at) => :starts_at(at.units)
    :ends_at(at) => :ends_at(at.units)
  }
}
