// The reasons why a set of bands can't be labeled.

pub type Problem =
  | step_not_positive
  | out_of_order(Int)       // The index of the first cut that's lower than the one before it.
  | empty_bands(List<Int>)  // The index of every band that can hold no value.
  | bad_phrase(Text)        // A phrase with too many or too few places for numbers.
  | ambiguous(Text)         // A part of the style that a reader could take in two ways.

Problem is Shown {
  fn text(self) -> Text {
    match self {
      :step_not_positive => "the step must be more than zero"
      :out_of_order(index) => "the cut at index {index} is lower than the one before it"
      :empty_bands(indexes) => "no value can fall in the bands at indexes {indexes}"
      :bad_phrase(phrase) => "the phrase \"{phrase}\" needs one \{} for each of its numbers"
      :ambiguous(part) => "\"{part}\" in the style could be read in more than one way"
    }
  }
}
