// Writes a label, by putting its numbers into the phrase for its wording.

part proofs/suffixes

import ./numerals { Notation, numeral, write_number }
import ./spacing { hides_a_sign, is_lone_dash }
import ./style { Phrases, Style, first_suffix, placeholder }
import ./wording { Wording }

// One wording of each kind, for going through all of a style's phrases. The numbers are made up,
// since a wording can't be written without them, and all that matters is how many there are.
pub const every_kind: List<Wording> = [
  :any_value,
  :only(0),
  :under(0),
  :or_less(0),
  :over(0),
  :or_more(0),
  :from_to(0, 1),
  :from_to_under(0, 1),
  :over_to(0, 1),
  :over_to_under(0, 1),
]

pub fn phrase_for(wording: Wording, phrases: Phrases) -> Str {
  match wording {
    :any_value => phrases.any_value
    :only(_) => phrases.only
    :under(_) => phrases.under
    :or_less(_) => phrases.or_less
    :over(_) => phrases.over
    :or_more(_) => phrases.or_more
    :from_to(_, _) => phrases.from_to
    :from_to_under(_, _) => phrases.from_to_under
    :over_to(_, _) => phrases.over_to
    :over_to_under(_, _) => phrases.over_to_under
  }
}

// Returns the label for a wording. Its first or only number is in the `first` notation.
pub fn spell(wording: Wording, first: Notation, second: Notation, style: Style) -> Text {
  proved require have_their_places(style.phrases)
  claim result == label_text(wording, first, second, style)

  numbers = wording.numbers()
  var label = "", rest = phrase_for(wording, style.phrases)
  for index, number in numbers {
    invariant label + filled(
      rest,
      numbers[index..],
      if index == 0 { first } else { second },
      second,
      style,
      index > 0 and numbers[index - 1] < 0,
    ) == label_text(wording, first, second, style)
    invariant rest.count_occurrences(placeholder) == numbers.size - index

    (words, after) = rest.cut_text(placeholder)
    follows_a_negative = index > 0 and numbers[index - 1] < 0
    if follows_a_negative and is_lone_dash(words) {
      label.add(" {words} ")
    } else {
      label.add(words)
    }

    if number < 0 and hides_a_sign(words, style) { label.add(" ") }
    label.add(write_number(number, if index == 0 { first } else { second }, style))
    label.add(if index == numbers.size - 1 { style.suffix } else { first_suffix(style) })
    rest = after else panic("check_phrases has counted the placeholders")
  }

  label + rest
}

// The text of a label: the caller's phrase for its wording, with its numbers in their places.
pub spec fn label_text(wording: Wording, first: Notation, second: Notation, style: Style) -> [u8] {
  phrases = style.phrases
  (phrase, numbers) = match wording {
    :any_value => return phrases.any_value
    :only(at) => (phrases.only, [at])
    :under(high) => (phrases.under, [high])
    :or_less(high) => (phrases.or_less, [high])
    :over(low) => (phrases.over, [low])
    :or_more(low) => (phrases.or_more, [low])
    :from_to(low, high) => (phrases.from_to, [low, high])
    :from_to_under(low, high) => (phrases.from_to_under, [low, high])
    :over_to(low, high) => (phrases.over_to, [low, high])
    :over_to_under(low, high) => (phrases.over_to_under, [low, high])
  }

  filled(phrase, numbers, first, second, style, follows_a_negative: false)
}

// A phrase, or what's left of one, with `numbers` in its places. `follows_a_negative` says that it
// comes straight after a number that's below zero.
spec fn filled(
  phrase: Str,
  numbers: [Int],
  first: Notation,
  second: Notation,
  style: Style,
  follows_a_negative: Bool,
) -> [u8] {
  decreases numbers.size

  number = numbers.first() else return phrase
  at = phrase.find_bytes(placeholder) else return phrase
  words = phrase[..at]
  (if follows_a_negative and is_lone_dash(words) { " ".bytes + words + " " } else { words.bytes })
    + (if number < 0 and hides_a_sign(words, style) { " ".bytes } else { [] })
    + numeral(number, first, style)
    + (if style.suffix_once and numbers.size > 1 { [] } else { style.suffix.bytes })
    + filled(phrase[at + placeholder.size..], numbers[1..], second, second, style, number < 0)
}

// Each phrase, and how many numbers it names. This is for claims, so that they don't depend on
// `phrase_for` or `every_kind`.
pub spec fn listed(phrases: Phrases) -> [([u8], Int)] {
  [
    (phrases.any_value, 0),
    (phrases.only, 1),
    (phrases.under, 1),
    (phrases.or_less, 1),
    (phrases.over, 1),
    (phrases.or_more, 1),
    (phrases.from_to, 2),
    (phrases.from_to_under, 2),
    (phrases.over_to, 2),
    (phrases.over_to_under, 2),
  ]
}

// Whether each phrase has a place for each of its numbers.
pub spec fn have_their_places(phrases: Phrases) -> Bool {
  every entry in listed(phrases) { entry.0.count_occurrences(placeholder) == entry.1 }
}
