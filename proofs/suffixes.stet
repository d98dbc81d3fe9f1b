// Proves where a label's text has its suffix.

part of phrases

// A label never loses its unit: it ends with its last number, the suffix and the phrase's last
// words.
pub proof fn the_suffix_follows_the_last_number(
  wording: Wording,
  first: Notation,
  second: Notation,
  style: Style,
) {
  require have_their_places(style.phrases)
  claim if wording.numbers().last() is some(last) {
    label_text(wording, first, second, style).ends_with(
      numeral(last, if wording.numbers().size == 1 { first } else { second }, style)
        + style.suffix
        + closing_words(phrase_for(wording, style.phrases))
    )
  }

  if not wording.numbers().is_empty() {
    filled_ends_with_the_suffix(
      phrase_for(wording, style.phrases),
      wording.numbers(),
      first,
      second,
      style,
      follows_a_negative: false,
    )
  }
}

proof fn filled_ends_with_the_suffix(
  phrase: Str,
  numbers: [Int],
  first: Notation,
  second: Notation,
  style: Style,
  follows_a_negative: Bool,
) {
  require 0 < numbers.size == phrase.count_occurrences(placeholder)
  decreases numbers.size
  claim filled(phrase, numbers, first, second, style, follows_a_negative).ends_with(
    numeral(numbers[numbers.size - 1], if numbers.size == 1 { first } else { second }, style)
      + style.suffix
      + closing_words(phrase)
  )

  if numbers.size > 1 and phrase.find_bytes(placeholder) is some(at) {
    filled_ends_with_the_suffix(
      phrase[at + placeholder.size..],
      numbers[1..],
      second,
      second,
      style,
      numbers[0] < 0,
    )
  }
}

// What comes after a phrase's last placeholder.
spec fn closing_words(phrase: Str) -> [u8] {
  decreases phrase.size

  at = phrase.find_bytes(placeholder) else return phrase
  closing_words(phrase[at + placeholder.size..])
}

// All that `suffix_once` does to a wording's text is to take one suffix out of a range.
pub proof fn only_a_range_loses_a_suffix(
  wording: Wording,
  first: Notation,
  second: Notation,
  style: Style,
) {
  require have_their_places(style.phrases)

  spec off = label_text(wording, first, second, Style { ..style, suffix_once: false })
  spec on = label_text(wording, first, second, Style { ..style, suffix_once: true })
  claim if wording.numbers().size < 2 or style.suffix.is_empty() { on == off }
  claim if wording.numbers().size == 2 { on.size == off.size - style.suffix.size }
}
