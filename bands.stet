// Turns cut points into labels such as "under 5", "5 to 9" and "10 or more".
//
// Every value that the data can hold fits exactly one label, which is that of its own band.

pub module

import ./cuts as cutting
import ./phrases as phrasing
import ./problem
import ./style as styling
import ./wording

pub type Cut<T> = cutting.Cut<T>
pub type Phrases = phrasing.Phrases
pub type Problem = problem.Problem
pub type Style = styling.Style

// A band's label, and the first and last values that it can hold. An open end has none.
pub data Band<T> { label: Text, first: T?, last: T? }

// Labels the bands that `cuts` make in data whose values are multiples of `step`. The cuts go from
// low to high, as do the bands, and there's one more band than there are cuts.
pub fn label(cuts: [Cut<Int>], step: Int, style: Style = Style {}) -> List<Band<Int>>
    fails Problem {
  phrasing.check_phrases(style.phrases)
  gaps = cutting.find_gaps(cuts, step)
  wordings = wording.word_bands(gaps, 1) else panic("any band can be worded in the data's own unit")
  List.filled_by(wordings.size, band => Band {
    label: phrasing.spell(wordings[band], style.phrases, number => number.with_commas()),
    first: gaps.get(band - 1)?.first,
    last: gaps.get(band)?.last,
  })
}
