// Lets a test go through a style's phrases by name.

import bands { Phrases }

// One for each field of `Phrases`.
pub type PhraseName =
  | any_value
  | only
  | under
  | or_less
  | over
  | or_more
  | from_to
  | from_to_under
  | over_to
  | over_to_under

pub fn phrase_named(phrases: Phrases, name: PhraseName) -> edit Text {
  match name {
    :any_value => phrases.any_value
    :only => phrases.only
    :under => phrases.under
    :or_less => phrases.or_less
    :over => phrases.over
    :or_more => phrases.or_more
    :from_to => phrases.from_to
    :from_to_under => phrases.from_to_under
    :over_to => phrases.over_to
    :over_to_under => phrases.over_to_under
  }
}
