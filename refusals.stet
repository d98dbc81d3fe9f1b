// Refuses a style that could mislead, and says which part of it is at fault.

import ./clashes { Look, has_a_digit, is_clear_phrase, is_clear_prefix, is_clear_suffix }
import ./look { look_alike, looks_blank, phrase_as_seen }
import ./phrases { every_kind, have_their_places, listed, phrase_for }
import ./problem { Problem }
import ./style { Phrases, Style, placeholder }

// Refuses a style in which two different labels could look the same, or a number could be misread.
pub fn check_style(style: Style) fails Problem {
  claim succeeds == is_usable(style)
  claim succeeds or fails :bad_phrase(_) or fails :ambiguous(_)

  check_phrases(style.phrases)
  check_marks(style)
  look = Look(style)
  if not is_clear_prefix(look) { fail :ambiguous(style.prefix) }
  if not is_clear_suffix(look) { fail :ambiguous(style.suffix) }
  for wording in every_kind {
    phrase = phrase_for(wording, style.phrases)
    if not is_clear_phrase(phrase, look) { fail :ambiguous(phrase) }
  }
}

// Refuses phrases that would drop a number, or that a reader couldn't tell apart.
fn check_phrases(phrases: Phrases) fails Problem {
  claim succeeds == are_usable(phrases)
  claim succeeds or fails :bad_phrase(_) or fails :ambiguous(_)

  seen = every_kind.map(wording => phrase_as_seen(phrase_for(wording, phrases)))
  for index, wording in every_kind {
    phrase = phrase_for(wording, phrases)
    if phrase.count(placeholder) != wording.numbers().size { fail :bad_phrase(phrase) }
    if seen[..index].has(seen[index]) { fail :ambiguous(phrase) }
  }
}

fn check_marks(style: Style) fails Problem {
  claim succeeds == has_usable_marks(style)
  claim succeeds or fails :ambiguous(_)

  var marks: List<Text> = [style.decimal_mark, style.minus_sign]
  for scale in style.scales { marks.push(scale.suffix) }
  if marks.first_where(mark => looks_blank(mark)) is some(blank) { fail :ambiguous(blank) }

  marks.push(style.group_separator)
  for index, mark in marks {
    if has_a_digit(mark) or marks[..index].any(earlier => look_alike(earlier, mark)) {
      fail :ambiguous(mark)
    }
  }
}

// Whether a style has none of the faults that README.md lists. What counts as a clash with a number
// is up to clashes.stet, which is only tested.
pub spec fn is_usable(style: Style) -> Bool {
  look = Look(style)
  are_usable(style.phrases)
    and has_usable_marks(style)
    and is_clear_prefix(look)
    and is_clear_suffix(look)
    and every entry in listed(style.phrases) { is_clear_phrase(entry.0, look) }
}

// Whether the phrases can be filled in, and no two look the same.
spec fn are_usable(phrases: Phrases) -> Bool {
  have_their_places(phrases) and every i, entry in listed(phrases) {
    every j in 0..i {
      phrase_as_seen(listed(phrases)[j].0) != phrase_as_seen(entry.0)
    }
  }
}

spec fn has_usable_marks(style: Style) -> Bool {
  required = [style.decimal_mark, style.minus_sign] + style.scales.map(scale => scale.suffix)
  marks = required + [style.group_separator]
  (every mark in required { not looks_blank(mark) }) and every i, mark in marks {
    not has_a_digit(mark) and every j in 0..i { not look_alike(marks[j], mark) }
  }
}
