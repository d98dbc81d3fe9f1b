// Turns cut points into labels such as "under 5", "5 to 9" and "10 or more".
//
// Every value that the data can hold fits exactly one label, which is that of its own band.

pub module

import ./cuts as cutting
import ./layout { choose_layout }
import ./numerals { write_number }
import ./phrases as phrasing
import ./problem
import ./style as styling

pub type Cut<T> = cutting.Cut<T>
pub type Phrases = phrasing.Phrases
pub type Places = styling.Places
pub type Problem = problem.Problem
pub type Scale = styling.Scale
pub type Style = styling.Style

// A band's label, and the first and last values that it can hold. An open end has none.
pub data Band<T> { label: Text, first: T?, last: T? }

// Labels the bands that `cuts` make in data whose values are multiples of `step`. The cuts go from
// low to high, as do the bands, and there's one more band than there are cuts.
//
// If the Ints count fractions, such as cents, then `places` says how many of their digits come
// after the decimal mark.
pub fn label(
  cuts: [Cut<Int>],
  step: Int,
  style: Style = Style {},
  places: Places = 0,
) -> List<Band<Int>> fails Problem {
  styling.check_style(style)
  gaps = cutting.find_gaps(cuts, step)
  layout = choose_layout(gaps, places, style)
  List.filled_by(gaps.size + 1, band => Band {
    label: phrasing.spell(
      layout.wordings[band],
      style.phrases,
      units => write_number(units, layout.notation, style),
    ),
    first: gaps.get(band - 1)?.first,
    last: gaps.get(band)?.last,
  })
}

// Does the same as `label`, for any Decimal type.
pub fn label_decimals<D: Decimal>(cuts: [Cut<D>], step: D, style: Style = Style {}) -> List<Band<D>>
    fails Problem {
  label(cuts.map(cut => in_units(cut)), step.units, style, D.places).map(band => Band {
    label: band.label,
    first: band.first.map(units => D.units(units)),
    last: band.last.map(units => D.units(units)),
  })
}

fn in_units<D: Decimal>(cut: Cut<D>) -> Cut<Int> {
  match cut {
    :starts_at(at) => :starts_at(at.units)
    :ends_at(at) => :ends_at(at.units)
  }
}
