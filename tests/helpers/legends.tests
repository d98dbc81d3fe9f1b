// Short ways to call the package. These take what `label` and `label_decimals` take, in the same
// order, and pass it on unchanged. The step is 1 unless it's given.

import bands { Cut, Phrases, Places, Style }

// Returns the labels, lowest first.
pub fn labels(
  cuts: [Cut<Int>],
  step: Int = 1,
  style: Style = Style {},
  places: Places = 0,
) -> List<Text> {
  bands.label(cuts, step, style, places).map(band => band.label)
}

pub fn decimal_labels<D: Decimal>(cuts: [Cut<D>], step: D, style: Style = Style {}) -> List<Text> {
  bands.label_decimals(cuts, step, style).map(band => band.label)
}

// Returns the labels as one line, with | between them.
pub fn legend(
  cuts: [Cut<Int>],
  step: Int = 1,
  style: Style = Style {},
  places: Places = 0,
) -> Text {
  labels(cuts, step, style, places).join(" | ")
}

pub fn decimal_legend<D: Decimal>(cuts: [Cut<D>], step: D, style: Style = Style {}) -> Text {
  decimal_labels(cuts, step, style).join(" | ")
}

// Returns the labels for bands that start at 5 and 10, for a test that's only about the style.
pub fn sample_labels(style: Style) -> List<Text> { labels(starting_at([5, 10]), 1, style) }

pub fn starting_at(positions: [Int]) -> List<Cut<Int>> { positions.map(at => :starts_at(at)) }

pub fn ending_at(positions: [Int]) -> List<Cut<Int>> { positions.map(at => :ends_at(at)) }

// Returns `style` with another phrase for `from_to`.
pub fn with_range(from_to: Str, style: Style = Style {}) -> Style {
  Style { ..style, phrases: Phrases { ..style.phrases, from_to } }
}

pub fn with_suffix_once(style: Style) -> Style { Style { ..style, suffix_once: true } }
