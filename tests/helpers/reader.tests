// Reads a label as a careful person would, who knows the style's phrases and units. Nothing here
// shares code with the package.

import bands { Style }
import ./phrase_names { PhraseName, phrase_named }

// What a label says, in half units of the data. An end that's left out moves in by one half.
pub data Reading { low: i128?, high: i128?, numbers: List<Number> }

// A number in units of the data, and the zeros of the scale that it was written with.
pub data Number { units: i128, zeros: Int }

// Tries all ten phrases, and expects exactly one of them to match.
pub fn read_label(label: Str, style: Style, places: Int) -> Reading {
  var readings = List<Reading>()
  for name in PhraseName.all {
    numbers = match_phrase(label, phrase_named(style.phrases, name), style, places) else continue
    n = numbers.map(number => number.units * 2)
    readings.push(match name {
      :any_value => Reading { low: none, high: none, numbers }
      :only => Reading { low: n[0], high: n[0], numbers }
      :under => Reading { low: none, high: n[0] - 1, numbers }
      :or_less => Reading { low: none, high: n[0], numbers }
      :over => Reading { low: n[0] + 1, high: none, numbers }
      :or_more => Reading { low: n[0], high: none, numbers }
      :from_to => Reading { low: n[0], high: n[1], numbers }
      :from_to_under => Reading { low: n[0], high: n[1] - 1, numbers }
      :over_to => Reading { low: n[0] + 1, high: n[1], numbers }
      :over_to_under => Reading { low: n[0] + 1, high: n[1] - 1, numbers }
    })
  }

  [reading] = readings else panic("{label} has {readings.size} readings")
  reading
}

fn match_phrase(label: Str, phrase: Str, style: Style, places: Int) -> List<Number>? {
  var numbers = List<Number>(), rest = label
  for index, words in phrase.split_text(`{}`) {
    if index > 0 {
      sign = if rest.starts_with(style.minus_sign) { -1 } else { 1 }
      (number, after) = try read_number(
        try rest.trim_prefix(style.minus_sign).strip_prefix(style.prefix),
        style,
        places,
      )
      numbers.push(Number { ..number, units: sign * number.units })
      goes_without = style.suffix_once and index < phrase.count(`{}`)
      rest = if goes_without { after } else { try after.strip_prefix(style.suffix) }
    }

    is_spaced = index < phrase.count(`{}`) and words is "-" and numbers is [low] and low.units < 0
    rest = try rest.strip_prefix(if is_spaced { " - " } else { words })
    if ends_with_a_letter(words) and rest.starts_with(" -") { rest = rest[1..] }
  }

  if rest.is_empty() { numbers } else { none }
}

// Reads as much as looks like one number, such as 1,234.5k, and returns it with the text after it.
// It's none if there's no number, or one that's finer than the data.
pub fn read_number(text: Str, style: Style, places: Int) -> (Number, Str)? {
  from text

  if not starts_with_a_digit(text) { return none }

  var units: i128 = 0, zeros = places, is_fraction = false, rest = text
  loop {
    if starts_with_a_digit(rest) {
      units = units * 10 + i128(rest[0] - '0')
      if is_fraction { zeros -= 1 }
      rest = rest[1..]
    } else if not is_fraction and starts_with_a_digit(rest.trim_prefix(style.group_separator)) {
      rest = rest.trim_prefix(style.group_separator)
    } else if not is_fraction and starts_with_a_digit(rest.trim_prefix(style.decimal_mark)) {
      rest = rest.trim_prefix(style.decimal_mark)
      is_fraction = true
    } else {
      break
    }
  }

  // A reader takes Latin letters that touch as one word, so the k in "5kg" belongs to the unit.
  scales = style.scales.filter(
    scale => rest.strip_prefix(scale.suffix) is some(after)
      and not (ends_with_a_letter(scale.suffix) and starts_with_a_letter(after))
  )
  scale = scales.max_by(scale => scale.suffix.size)
  if scale is some(used) {
    zeros += used.zeros
    rest = rest[used.suffix.size..]
  }

  for _ in 0..zeros { units *= 10 }
  for _ in zeros..0 {
    if units % 10 != 0 { return none }
    units /= 10
  }

  (Number { units, zeros: scale?.zeros else 0 }, rest)
}

pub fn starts_with_a_digit(text: Str) -> Bool { text.get(0) is some(byte) and byte.is_digit() }

fn starts_with_a_letter(text: Str) -> Bool { text.get(0) is some(byte) and byte.is_letter() }

pub fn ends_with_a_letter(text: Str) -> Bool {
  text.bytes.last() is some(byte) and byte.is_letter()
}

pub fn admits(reading: Reading, value: Int) -> Bool {
  halves = i128(value) * 2
  (reading.low else halves) <= halves <= (reading.high else halves)
}
