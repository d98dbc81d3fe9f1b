// Reads the finished labels as a person would, and compares that with the caller's cuts. Nothing
// here shares code with the package.

import bands { Band, Cut, Phrases, Places, Scale, Style }
import ./helpers/drawn_cuts { Few, DrawnCuts, cut_at, in_order, position }
import ./helpers/phrase_names { PhraseName, phrase_named }

// What a label says, in half units of the data. An end that's left out moves in by one half.
data Reading { low: i128?, high: i128?, numbers: List<Number> }

// A number in units of the data, and the zeros of the scale that it was written with.
data Number { units: i128, zeros: Int }

// Tries all ten phrases, and expects exactly one of them to match.
fn read_label(label: Str, style: Style, places: Int) -> Reading {
  var readings = List<Reading>()
  for name in PhraseName.all {
    numbers = match_phrase(label, phrase_named(style.phrases, name), style, places) else continue
    n = numbers.map(number => number.units * 2)
    readings.push(match name {
      :any_value => Reading { low: none, high: none, numbers }
      :only => Reading { low: n[0], high: n[0], numbers }
      :under => Reading { low: none, high: n[0] - 1, numbers }
      :or_less => Reading { low: none, high: n[0], numbers }
      :over => Reading { low: n[0] + 1, high: none, numbers }
      :or_more => Reading { low: n[0], high: none, numbers }
      :from_to => Reading { low: n[0], high: n[1], numbers }
      :from_to_under => Reading { low: n[0], high: n[1] - 1, numbers }
      :over_to => Reading { low: n[0] + 1, high: n[1], numbers }
      :over_to_under => Reading { low: n[0] + 1, high: n[1] - 1, numbers }
    })
  }

  [reading] = readings else panic("{label} has {readings.size} readings")
  reading
}

fn match_phrase(label: Str, phrase: Str, style: Style, places: Int) -> List<Number>? {
  var numbers = List<Number>(), rest = label
  for index, words in phrase.split_text(`{}`) {
    if index > 0 {
      sign = if rest.starts_with(style.minus_sign) { -1 } else { 1 }
      (number, after) = try read_number(
        try rest.trim_prefix(style.minus_sign).strip_prefix(style.prefix),
        style,
        places,
      )
      numbers.push(Number { ..number, units: sign * number.units })
      goes_without = style.suffix_once and index < phrase.count(`{}`)
      rest = if goes_without { after } else { try after.strip_prefix(style.suffix) }
    }

    is_spaced = index < phrase.count(`{}`) and words is "-" and numbers is [low] and low.units < 0
    rest = try rest.strip_prefix(if is_spaced { " - " } else { words })
    if ends_with_a_letter(words) and rest.starts_with(" -") { rest = rest[1..] }
  }

  if rest.is_empty() { numbers } else { none }
}

// Reads as much as looks like one number, such as 1,234.5k, and returns it with the text after it.
// It's none if there's no number, or one that's finer than the data.
fn read_number(text: Str, style: Style, places: Int) -> (Number, Str)? {
  from text

  if not starts_with_a_digit(text) { return none }

  var units: i128 = 0, zeros = places, is_fraction = false, rest = text
  loop {
    if starts_with_a_digit(rest) {
      units = units * 10 + i128(rest[0] - '0')
      if is_fraction { zeros -= 1 }
      rest = rest[1..]
    } else if not is_fraction and starts_with_a_digit(rest.trim_prefix(style.group_separator)) {
      rest = rest.trim_prefix(style.group_separator)
    } else if not is_fraction and starts_with_a_digit(rest.trim_prefix(style.decimal_mark)) {
      rest = rest.trim_prefix(style.decimal_mark)
      is_fraction = true
    } else {
      break
    }
  }

  // A reader takes Latin letters that touch as one word, so the k in "5kg" belongs to the unit.
  scales = style.scales.filter(
    scale => rest.strip_prefix(scale.suffix) is some(after)
      and not (ends_with_a_letter(scale.suffix) and starts_with_a_letter(after))
  )
  scale = scales.max_by(scale => scale.suffix.size)
  if scale is some(used) {
    zeros += used.zeros
    rest = rest[used.suffix.size..]
  }

  for _ in 0..zeros { units *= 10 }
  for _ in zeros..0 {
    if units % 10 != 0 { return none }
    units /= 10
  }

  (Number { units, zeros: scale?.zeros else 0 }, rest)
}

fn starts_with_a_digit(text: Str) -> Bool { text.get(0) is some(byte) and byte.is_digit() }

fn starts_with_a_letter(text: Str) -> Bool { text.get(0) is some(byte) and byte.is_letter() }

fn ends_with_a_letter(text: Str) -> Bool { text.bytes.last() is some(byte) and byte.is_letter() }

fn admits(reading: Reading, value: Int) -> Bool {
  halves = i128(value) * 2
  (reading.low else halves) <= halves <= (reading.high else halves)
}

fn real_band(value: Int, cuts: [Cut<Int>]) -> Int {
  cuts.count(cut => value > position(cut) or cut == :starts_at(value))
}

// The possible values near every cut. Each band that isn't empty has its ends among them.
fn values_to_try(cuts: [Cut<Int>], step: Int) -> List<Int> {
  var values: List<Int> = [0]
  for cut in cuts {
    for offset in -2..=2 {
      if Int.of((i128(position(cut) / step) + offset) * step) is some(value) { values.push(value) }
    }
  }

  values
}

// Checks one call, whose cuts are in order. Returns the first empty band, if it has one.
fn check_call(cuts: [Cut<Int>], step: Int, style: Style, places: Places) -> Int? {
  values = values_to_try(cuts, step)
  members =
    List.filled_by(cuts.size + 1, band => values.filter(value => real_band(value, cuts) == band))
  empty = List.filled_by(members.size, band => band).filter(band => members[band].is_empty())
  if not empty.is_empty() {
    expect bands.label(cuts, step, style, places) fails :empty_bands(listed) and listed == empty
    return empty[0]
  }

  labeled = bands.label(cuts, step, style, places)
  readings = labeled.map(band => read_label(band.label, style, places))
  expect labeled.size == members.size
  for index, band in labeled {
    for value in values {
      expect admits(readings[index], value) == members[index].has(value)
    }

    expect band.first == if index > 0 { members[index].min() } else { none }
    expect band.last == if index < cuts.size { members[index].max() } else { none }
    is_one_number =
      readings[index].numbers.size == 1 and readings[index].low == readings[index].high
    expect is_one_number == (band.first is not none and band.first == band.last)
    if index > 0 {
      expect readings[index - 1].high is some(end)
        and readings[index].low is some(start)
        and end < start
    }
  }

  if style.scale_each_cut {
    check_own_scales(readings, cuts, labeled)
    return none
  }

  // All the numbers but zero end with the same scale, or with none.
  numbers = readings.flat_map(reading => reading.numbers).filter(number => number.units != 0)
  expect Set.of(numbers.map(number => number.zeros)).size <= 1
  none
}

// Every number is a cut or the end of a band, and no range can be read with a borrowed scale.
fn check_own_scales(readings: [Reading], cuts: [Cut<Int>], labeled: [Band<Int>]) {
  real = cuts.map(cut => position(cut))
    + labeled.filter_map(band => band.first)
    + labeled.filter_map(band => band.last)
  for reading in readings {
    for number in reading.numbers { expect real.has(Int(number.units)) }
    if reading.numbers is [low, high] and low.units != 0 and low.zeros == 0 and high.zeros > 0 {
      expect low.units * 10.pow(high.zeros) >= high.units
    }
  }
}

// Drops a cut beside an empty band until there are none, so that every input ends in labels. It
// does that with a shared scale, and again with one for each cut.
fn check_and_mend(unsorted: [Cut<Int>], step: Int, style: Style, places: Places) {
  for scale_each_cut in [false, true] {
    var cuts = in_order(unsorted)
    while check_call(cuts, step, Style { ..style, scale_each_cut }, places) is some(empty) {
      _ = cuts.remove(max(empty - 1, 0))
    }
  }
}

type Step = Int where it > 0

// The model is slow on long lists.
type AnyCuts = List<Cut<Int>> where it.size <= 8

test "round cuts read back as their bands" (drawn: DrawnCuts, places: Few, min_places: Few) {
  check_and_mend(drawn.cuts(), drawn.step(), Style { min_places }, places)
}

type Locale = english | german | japanese | intervals
type Unit = plain | dollars | rupees | kilograms | rate

fn style_for(locale: Locale, unit: Unit) -> Style {
  (prefix, suffix) = match unit {
    :plain => ("", "")
    :dollars => ("$", "")
    :rupees => ("Rs.", "/h")
    :kilograms => ("", "kg")
    :rate => ("", " per 1,000")
  }

  style = Style { prefix, suffix }
  match locale {
    :english => style
    :german => Style {
      ..style,
      phrases: phrases_from(
        `alle|genau {}|unter {}|bis {}|über {}|ab {}|{}-{}|{} bis unter {}|über {} bis {}|über {} bis unter {}`
      ),
      scales: [Scale { zeros: 3, suffix: " Tsd." }, Scale { zeros: 6, suffix: " Mio." }],
      decimal_mark: ",",
      group_separator: ".",
    }
    :japanese => Style {
      ..style,
      phrases: phrases_from(
        `全て|{}|{}未満|{}以下|{}超|{}以上|{}〜{}|{}以上{}未満|{}超{}以下|{}超{}未満`
      ),
      scales: [Scale { zeros: 4, suffix: "万" }, Scale { zeros: 8, suffix: "億" }],
      group_separator: "",
      minus_sign: "▲",
    }
    :intervals => Style {
      ..style,
      phrases: phrases_from(`all|= {}|< {}|≤ {}|> {}|≥ {}|[{}; {}]|[{}; {})|({}; {}]|({}; {})`),
      decimal_mark: "·",
      group_separator: "\u{202f}",
      minus_sign: "−",
    }
  }
}

fn phrases_from(row: Str) -> Phrases {
  [any_value, only, under, or_less, over, or_more, from_to, from_to_under, over_to, over_to_under] =
    row.split_text("|") else panic("there are ten phrases")
  Phrases {
    any_value,
    only,
    under,
    or_less,
    over,
    or_more,
    from_to,
    from_to_under,
    over_to,
    over_to_under,
  }
}

// The reader takes each phrase's meaning from its field, so this pins down the English ones.
test "the default style is the one in README.md" {
  expect Style {} == Style {
    phrases: phrases_from(
      `any value|{}|under {}|{} or less|over {}|{} or more|{} to {}|{} to under {}|over {} to {}|over {} and under {}`
    ),
    prefix: "",
    suffix: "",
    min_places: 0,
    scales: [
      Scale { zeros: 3, suffix: "k" },
      Scale { zeros: 6, suffix: "M" },
      Scale { zeros: 9, suffix: "B" },
      Scale { zeros: 12, suffix: "T" },
    ],
    decimal_mark: ".",
    group_separator: ",",
    minus_sign: "-",
    scale_each_cut: false,
    suffix_once: false,
  }
}

test "labels in other languages and units read back as their bands" (
  drawn: DrawnCuts,
  locale: Locale,
  unit: Unit,
  places: Few,
  min_places: Few,
) {
  for suffix_once in [false, true] {
    style = Style { ..style_for(locale, unit), min_places, suffix_once }
    check_and_mend(drawn.cuts(), drawn.step(), style, places)
  }
}

// A Spanish reader carries the last words of a range back to a first number that lacks them, so
// long as the range then still goes upward.
test "no range in Spanish can be read as starting higher than it does" {
  style = Style {
    scales: [
      Scale { zeros: 3, suffix: " mil" },
      Scale { zeros: 6, suffix: " millones" },
      Scale { zeros: 9, suffix: " mil millones" },
      Scale { zeros: 12, suffix: " billones" },
    ],
    scale_each_cut: true,
  }

  numbers = List.filled_by(17, zeros => 10.pow(zeros)).flat_map(one => [one, 2 * one, 5 * one + 1])
  var misread = List<Text>()
  for index, start in numbers {
    for end in numbers[index + 1..] {
      label = bands.label([:starts_at(start), :ends_at(end)], 1, style)[1].label
      [low, high] = read_label(label, style, 0).numbers else panic("it's a range")
      for scale in style.scales {
        if label.ends_with(scale.suffix)
            and low.zeros != high.zeros
            and low.units * 10.pow(scale.zeros) < high.units {
          misread.push(label)
        }
      }
    }
  }

  expect misread == []
}

// Finds the numbers in a label at a glance, knowing the marks and scales but none of the words or
// units. It takes a dash for a sign unless it comes straight after a word, or after a number that
// has no sign of its own.
fn numbers_at_a_glance(label: Str, style: Style, places: Int) -> List<i128> {
  var seen = List<i128>(), rest = label
  while not rest.is_empty() {
    if not starts_with_a_digit(rest) {
      _ = rest.next_char()
      continue
    }

    before = label[..label.size - rest.size]
    is_fraction =
      before.strip_suffix(".") is some(lead) and not lead.ends_with(".") and not lead.ends_with("g")
    has_seen_a_sign = seen.any(earlier => earlier < 0)
    is_negative = before.trim_suffix("$").strip_suffix("-") is some(lead)
      and not ends_with_a_letter(lead)
      and (has_seen_a_sign or lead.bytes.last()?.is_digit() != true)
    (number, after) = read_number(rest, style, places) else break
    if not is_fraction {
      seen.push(if is_negative { -number.units } else { number.units })
    }

    rest = after
  }

  seen
}

type Slot = prefix | suffix | opening | middle | closing

fn style_with(text: Str, slot: Slot, style: Style) -> Style {
  match slot {
    :prefix => Style { ..style, prefix: text }
    :suffix => Style { ..style, suffix: text }
    :opening => Style { ..style, phrases: Phrases { from_to: text + `{} to {}` } }
    :middle => Style { ..style, phrases: Phrases { from_to: `{}` + text + `{}` } }
    :closing => Style { ..style, phrases: Phrases { from_to: `{} to {}` + text } }
  }
}

// Each slot is tried in both. The second has a suffix that its ranges can't rely on to keep their
// first number apart from their words.
const base_styles: List<Style> = [Style {}, Style { suffix: "%", suffix_once: true }]

const pieces: List<Text> = ["", "1", "000", ",", ".", " ", "-", "$", "k ", "kg", "于"]

test "whatever text a style puts beside a number, it's refused or the number reads the same" {
  slot = each(Slot.all)
  base = each(base_styles)
  var misread = List<Text>()
  for start in pieces.flat_map(first => pieces.map(second => first + second)) {
    for end in pieces {
      style = style_with(start + end, slot, base)
      labeled = bands.label([:starts_at(5), :starts_at(900)], 1, style) catch :ambiguous(_) {
        continue
      }

      // There are 9 places so that a stray fraction can be read too.
      seen = numbers_at_a_glance(labeled[1].label, style, 9)
      is_misread = not (seen.has(5_000_000_000) and seen.has(899_000_000_000))
      if is_misread {
        misread.push(labeled[1].label)
        continue
      }

      check_and_mend([:starts_at(-12_345), :starts_at(-5), :starts_at(2_500)], 1, style, 1)
      check_and_mend([:starts_at(-5_000), :starts_at(20_000)], 1_000, style, 0)
    }
  }

  expect misread == []
}

test "whatever words a phrase has, it's refused or its negative numbers read as negative" {
  slot = each(Slot.opening, Slot.middle, Slot.closing)
  base = each(base_styles)
  var misread = List<Text>()
  for words in pieces.flat_map(first => pieces.map(second => first + second)) {
    style = style_with(words, slot, base)
    labeled = bands.label([:starts_at(-899), :starts_at(-4)], 1, style) catch :ambiguous(_) {
      continue
    }

    seen = numbers_at_a_glance(labeled[1].label, style, 0)
    if not (seen.has(-899) and seen.has(-5)) { misread.push(labeled[1].label) }
  }

  expect misread == []
}

test "both numbers of a range with a dash keep their signs at a glance" {
  style = Style { ..each(base_styles), prefix: each("", "$"), scale_each_cut: each(false, true) }
  ends: List<Int> = [-20_000, -899, -5, 0, 4, 2_500]
  for index, low in ends {
    for high in ends[index + 1..] {
      labeled = bands.label([:starts_at(low), :ends_at(high)], 1, style_with("-", :middle, style))
      expect numbers_at_a_glance(labeled[1].label, style, 0) == [i128(low), i128(high)]
    }
  }
}

test "no phrase can write a positive number as the package writes a negative one" {
  minus_sign = each("-", "−", "–", "▲")
  var accepted = List<Text>()
  for words in pieces {
    for prefix in ["", "$", "US$", "€ ", "R$ ", "₨"] {
      style = Style { minus_sign, prefix, phrases: Phrases { under: words + `{}` } }
      negative = bands.label([:starts_at(-7)], 1, style) catch :ambiguous(_) { continue }
      phrases = Phrases { under: negative[0].label.replace("7", `{}`) }
      positive = bands.label([:starts_at(7)], 1, Style {
        minus_sign,
        phrases,
      }) catch :ambiguous(_) {
        continue
      }

      accepted.push(positive[0].label)
    }
  }

  expect accepted == []
}

const signs: List<Text> = ["", "+", "-", "$", "US$", "€ ", " ", "to"]

// Whether a plus and a minus sign touch, or have no more than currencies between them, before a 7
// or a 3.
fn has_two_signs(label: Str) -> Bool {
  var bare = copy label
  for currency in ["US$", "$", "€ "] { bare = bare.replace(currency, "") }
  ["+-7", "-+7", "+-3", "-+3"].any(number => bare.contains(number))
}

test "whatever text a style puts before a number, it's refused or the number has one sign" {
  slot = each(Slot.prefix, Slot.opening, Slot.middle)
  base = Style { ..each(base_styles), prefix: each("", "$") }
  var misread = List<Text>()
  for text in signs.flat_map(first => signs.map(second => first + second)) {
    style = style_with(text, slot, base)
    labeled = bands.label([:starts_at(-7), :ends_at(-3)], 1, style) catch :ambiguous(_) { continue }
    if has_two_signs(labeled[1].label) { misread.push(labeled[1].label) }
  }

  expect misread == []
}

test "whatever a scale ends with, it's refused or a range's dash isn't read as a sign" {
  base = each(base_styles)
  var misread = List<Text>()
  for end in [" ", "-", " -", "k"] {
    style =
      style_with("-", :middle, Style { ..base, scales: [Scale { zeros: 3, suffix: "k" + end }] })
    labeled = bands.label(
      [:starts_at(5_000), :starts_at(9_000)],
      1_000,
      style,
    ) catch :ambiguous(_) {
      continue
    }

    if numbers_at_a_glance(labeled[1].label, style, 0) != [5_000, 8_000] {
      misread.push(labeled[1].label)
    }
  }

  expect misread == []
}

test "whatever follows a scale in a style, it's refused or the number isn't read as scaled" {
  base = each(base_styles)
  plain = Style {
    ..style_for(each(Locale.all), :plain),
    suffix: base.suffix,
    suffix_once: base.suffix_once,
  }

  slot = each(Slot.suffix, Slot.middle, Slot.closing)
  for scale in plain.scales {
    for tail in pieces {
      style = style_with(scale.suffix + tail, slot, plain)
      labeled = bands.label([:starts_at(5), :starts_at(900)], 1, style) catch :ambiguous(_) {
        continue
      }

      seen = numbers_at_a_glance(labeled[1].label, style, 0)
      expect seen.has(5) and seen.has(899)
    }
  }
}

// Pairs of a plain text and one that looks like it.
const look_alikes: List<(Text, Text)> = [
  ("-", "－"),
  ("-", "\u{2010}"),
  ("-", "\u{2011}"),
  ("-", "\u{2012}"),
  ("-", "\u{200e}-\u{200e}"),
  ("+", "＋"),
  ("+", "⁺"),
  ("+", "\u{200e}+\u{200e}"),
  (".", "．"),
  (".", "\u{61c}.\u{61c}"),
  (", ", "，"),
  (" ", "\u{a0}"),
  (" ", "\u{200f} \u{200f}"),
  ("1", "\u{ad}1\u{ad}"),
  ("k", "ｋ"),
  ("k", "\u{2068}k\u{2069}"),
  ("kg", "㎏"),
  ("$", "＄"),
]

// The labels have a negative number, and would be shorter with a scale.
fn outcome(style: Style) -> Text {
  labeled = bands.label([:starts_at(-5_000), :starts_at(9_000)], 1_000, style) catch :ambiguous(_) {
    return "refused"
  }

  labeled[1].label
}

test "text that looks the same is treated the same" {
  slot = each(Slot.all)
  for (plain, alike) in look_alikes {
    for other in pieces {
      for (before, after) in [(other, Text("")), (Text(""), other)] {
        expect outcome(style_with(before + alike + after, slot, Style {})).replace(alike, plain)
          == outcome(style_with(before + plain + after, slot, Style {}))
      }
    }
  }
}

test "any cuts read back as their bands" (
  cuts: AnyCuts,
  step: Step,
  places: Places,
  min_places: Places,
) {
  check_and_mend(cuts, step, Style { min_places }, places)
}

test "every pair of small cuts reads back as its bands" {
  step = each(1, 2, 3, 5, 7, 10, 12)
  for low in -12..=12 {
    for high in low..=21 {
      for sides in 0..4 {
        check_and_mend([cut_at(low, sides < 2), cut_at(high, sides % 2 == 0)], step, Style {}, 1)
      }
    }
  }
}
