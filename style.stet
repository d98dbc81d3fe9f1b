// The caller's choices about how labels look.

import ./clashes { has_a_digit, is_clear_phrase, is_clear_prefix, is_clear_suffix }
import ./look { Look, look_alike, looks_blank }
import ./phrases { Phrases, are_usable, check_phrases, every_kind, listed, phrase_for }
import ./problem { Problem }

// A number of decimal places. This is the range that a Decimal allows.
pub type Places = Int where 0 <= it <= 18

// A short way to write large numbers. With 3 zeros and the suffix "k", 25,000 is written as 25k.
pub data Scale { zeros: Places, suffix: Text }

const short_scales: List<Scale> = [
  Scale { zeros: 3, suffix: "k" },
  Scale { zeros: 6, suffix: "M" },
  Scale { zeros: 9, suffix: "B" },
  Scale { zeros: 12, suffix: "T" },
]

pub data Style {
  phrases: Phrases = Phrases {},
  prefix: Text = "",       // Goes before each number, and after its sign, as in -$5.
  suffix: Text = "",       // Goes after each number, as in 5%.
  min_places: Places = 0,  // With 2, prices read "5.00 to 9.99" and not "5 to under 10".
  // At most one is used, unless `scale_each_cut` is set. With none, numbers are written in full.
  scales: List<Scale> = short_scales,
  decimal_mark: Text = ".",
  group_separator: Text = ",",  // Goes between groups of three digits. It may be empty.
  minus_sign: Text = "-",
  // Writes each cut on its own scale and rounds nothing, as in "$50k to under $1M".
  scale_each_cut: Bool = false,
  // Leaves the suffix off the first number of a range, as in "2 to 3 nights".
  suffix_once: Bool = false,
}

// Returns what follows the first number of a range. A label's last number always has the suffix.
pub fn first_suffix(style: Style) -> Str {
  if style.suffix_once { "" } else { style.suffix }
}

// Whether a style has none of the faults that README.md lists. What counts as a clash with a number
// is up to clashes.stet, which is only tested.
pub spec fn is_usable(style: Style) -> Bool {
  look = Look(style)
  are_usable(style.phrases)
    and has_usable_marks(style)
    and is_clear_prefix(look)
    and is_clear_suffix(look)
    and every entry in listed(style.phrases) { is_clear_phrase(entry.0, look) }
}

spec fn has_usable_marks(style: Style) -> Bool {
  required = [style.decimal_mark, style.minus_sign] + style.scales.map(scale => scale.suffix)
  marks = required + [style.group_separator]
  (every mark in required { not looks_blank(mark) }) and every i, mark in marks {
    not has_a_digit(mark) and every j in 0..i { not look_alike(marks[j], mark) }
  }
}

// Refuses a style in which two different labels could look the same, or a number could be misread.
pub fn check_style(style: Style) fails Problem {
  claim succeeds == is_usable(style)
  claim succeeds or fails :bad_phrase(_) or fails :ambiguous(_)

  check_phrases(style.phrases)
  check_marks(style)
  look = Look(style)
  if not is_clear_prefix(look) { fail :ambiguous(style.prefix) }
  if not is_clear_suffix(look) { fail :ambiguous(style.suffix) }
  for wording in every_kind {
    phrase = phrase_for(wording, style.phrases)
    if not is_clear_phrase(phrase, look) { fail :ambiguous(phrase) }
  }
}

fn check_marks(style: Style) fails Problem {
  claim succeeds == has_usable_marks(style)
  claim succeeds or fails :ambiguous(_)

  var marks: List<Text> = [style.decimal_mark, style.minus_sign]
  for scale in style.scales { marks.push(scale.suffix) }
  if marks.first_where(mark => looks_blank(mark)) is some(blank) { fail :ambiguous(blank) }

  marks.push(style.group_separator)
  for index, mark in marks {
    if has_a_digit(mark) or marks[..index].any(earlier => look_alike(earlier, mark)) {
      fail :ambiguous(mark)
    }
  }
}
