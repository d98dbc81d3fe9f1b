// The words around the numbers.

import ./problem { Problem }
import ./wording { Wording }

// Each `{}` stands for a number, and the lower one comes first. Write these as raw strings, in
// backticks. Each phrase must mean what its English default does.
pub data Phrases {
  any_value: Text = "any value",
  only: Text = `{}`,
  under: Text = `under {}`,
  or_less: Text = `{} or less`,
  over: Text = `over {}`,
  or_more: Text = `{} or more`,
  from_to: Text = `{} to {}`,
  from_to_under: Text = `{} to under {}`,
  over_to: Text = `over {} to {}`,
  over_to_under: Text = `over {} and under {}`,
}

pub const placeholder = `{}`

// Returns the label for a wording, with each number written by `write`.
pub fn spell(wording: Wording, phrases: Phrases, write: fn(Int) -> Text) -> Text {
  numbers = wording.numbers()
  var label = ""
  for index, words in phrase_for(wording, phrases).split_text(placeholder).list() {
    if index > 0 {
      number = numbers.get(index - 1) else panic("check_phrases has counted the placeholders")
      label.add(write(number))
    }

    label.add(words)
  }

  label
}

pub fn phrase_for(wording: Wording, phrases: Phrases) -> Str {
  match wording {
    :any_value => phrases.any_value
    :only(_) => phrases.only
    :under(_) => phrases.under
    :or_less(_) => phrases.or_less
    :over(_) => phrases.over
    :or_more(_) => phrases.or_more
    :from_to(_, _) => phrases.from_to
    :from_to_under(_, _) => phrases.from_to_under
    :over_to(_, _) => phrases.over_to
    :over_to_under(_, _) => phrases.over_to_under
  }
}

// Refuses phrases that would drop a number, or that a reader couldn't tell apart.
pub fn check_phrases(phrases: Phrases) fails Problem {
  var seen = Set<Text>()
  for wording in every_kind {
    phrase = phrase_for(wording, phrases)
    if phrase.count(placeholder) != wording.numbers().size { fail :bad_phrase(phrase) }
    if seen.has(phrase) { fail :ambiguous(phrase) }
    seen.add(phrase)
  }
}

pub const every_kind: List<Wording> = [
  :any_value,
  :only(0),
  :under(0),
  :or_less(0),
  :over(0),
  :or_more(0),
  :from_to(0, 1),
  :from_to_under(0, 1),
  :over_to(0, 1),
  :over_to_under(0, 1),
]
