// Compares the labels with plain models of README.md and NOTES.md, which choose among the many sets
// of labels that would all be right. They're given each band's first and last values, and share no
// other code with the package.

import bands { Band, Cut, Scale, Style }
import ./helpers/drawn_cuts { Few, DrawnCuts, cut_at, position, with_no_empty_band }

// The labels at one scale, the numbers that they name, and the unit that those were rounded to.
data Draft { labels: List<Text>, numbers: List<Int>, digits: Int, unit: Int }

data Request { cuts: List<Cut<Int>>, ends: List<Band<Int>>, places: Int, style: Style }

fn model_labels(request: Request) -> List<Text> {
  var drafts: List<Draft> = [shortest_draft(request, none)]
  for scale in request.style.scales {
    if request.places + scale.zeros > 18 { continue }
    draft = shortest_draft(request, scale)
    one = 10.pow(request.places + scale.zeros)
    sizes = draft.numbers.filter(number => number != 0).map(number => number.abs())
    if draft.unit >= 10.pow(request.places + 1)
        and sizes.count(size => size >= one) > sizes.count(size => size < one)
        and sizes.all(size => i128(size) * 10 >= one) {
      drafts.push(draft)
    }
  }

  drafts.sorted_by(draft => draft.digits)[0].labels  // The sort is stable.
}

fn shortest_draft(request: Request, scale: Scale?) -> Draft {
  var zeros = max(request.places + (scale?.zeros else -request.style.min_places), 0)
  loop {
    if draft_in_units(request, scale, 10.pow(zeros)) is some(draft) { return draft }
    zeros -= 1
  }
}

// One end of a label.
data End { number: Int, is_included: Bool }

// Returns the ends of the labels below and above a cut.
fn ends_at_cut(request: Request, index: Int, unit: Int) -> (End, End)? {
  (last, first) = (try request.ends[index].last, try request.ends[index + 1].first)
  (lowest, highest) = (-(-last).floor_div(unit) * unit, first.floor_div(unit) * unit)
  if lowest > highest { return none }

  is_owned_below = request.cuts[index] is :ends_at(_)
  if lowest == highest {
    goes_below = if lowest == last {
      true
    } else if lowest == first {
      false
    } else {
      is_owned_below
    }

    return (
      End { number: lowest, is_included: goes_below },
      End { number: lowest, is_included: not goes_below },
    )
  }

  var below = End { number: lowest, is_included: true }
  var above = End { number: highest, is_included: true }
  if index == 0 and not is_owned_below { below = End { number: highest, is_included: false } }
  if index == request.cuts.size - 1 and is_owned_below {
    above = End { number: lowest, is_included: false }
  }

  (below, above)
}

fn draft_in_units(request: Request, scale: Scale?, unit: Int) -> Draft? {
  var draft = Draft { labels: [], numbers: [], digits: 0, unit }
  for index, band in request.ends {
    low: End? = if index > 0 { (try ends_at_cut(request, index - 1, unit)).1 } else { none }
    high: End? = if band.last is none { none } else { (try ends_at_cut(request, index, unit)).0 }
    var numbers = [low, high].filter_map(end => end?.number)
    var label = Text(phrase(low?.is_included, high?.is_included))
    if band.first is some(only) and band.last == only {
      if only % unit != 0 { return none }
      numbers = [only]
      label = "N"
    }

    label = with_suffixes(label, request.style)
    for number in numbers {
      label = label.replace_first("N", written(number, request, scale))
    }

    draft.digits += label.bytes.count(byte => byte.is_digit())
    draft.numbers.append(numbers)
    draft.labels.push(label)
  }

  draft
}

table phrase(includes_low: Bool?, includes_high: Bool?) -> Str {
  none  | none  => "any value"
  none  | false => "under N"
  none  | true  => "N or less"
  false | none  => "over N"
  true  | none  => "N or more"
  true  | true  => "N to N"
  true  | false => "N to under N"
  false | true  => "over N to N"
  false | false => "over N and under N"
}

// Puts the suffix after each N of a phrase, or with `suffix_once` after just the last.
fn with_suffixes(words: Str, style: Style) -> Text {
  if not style.suffix_once { return words.replace("N", "N" + style.suffix) }
  (before, after) = words.cut_last('N')
  before + "N" + style.suffix + (after else return words)
}

fn written(number: Int, request: Request, scale: Scale?) -> Text {
  places = request.places + (scale?.zeros else 0)
  one = 10.pow(places)
  fraction = (number.abs() % one).zero_pad(places)
    .trim_end_chars("0")
    .pad_end(if scale is none { request.style.min_places } else { 0 }, '0')
  var text = if number < 0 { "-" } else { "" }
  text.add((number.abs() / one).with_commas())
  if not fraction.is_empty() { text.add(".{fraction}") }
  if scale is some(used) and number != 0 { text.add(used.suffix) }
  text
}

// The rest of the model is for `scale_each_cut`, and judges each number by its text.
fn own_scale_labels(request: Request) -> List<Text> {
  var scales = request.cuts.map(cut => own_scale(position(cut), request))
  for index in 1..scales.size {
    if borrows_a_scale(request, scales, index) { scales[index] = none }
  }

  List.filled_by(request.ends.size, index => own_scale_label(request, scales, index))
}

fn own_scale(number: Int, request: Request) -> Scale? {
  whole = number.abs() / 10.pow(request.places)
  for scale in request.style.scales.sorted_by(scale => -scale.zeros) {  // The sort is stable.
    if whole < 10.pow(scale.zeros) { continue }
    text = written(number, request, scale)
    saved = "{whole}".size - text.bytes.count(byte => byte.is_digit())
    return if decimal_places(text) <= 2 and saved >= 2 { scale } else { none }
  }

  none
}

fn decimal_places(text: Str) -> Int {
  (text.cut('.').1 else "").bytes.count(byte => byte.is_digit())
}

// Returns the ends of the labels below and above a cut that's written at `scale`.
fn own_ends_at_cut(request: Request, index: Int, scale: Scale?) -> (End, End) {
  at = position(request.cuts[index])
  last = request.ends[index].last else panic("a band below a cut has an end")
  first = request.ends[index + 1].first else panic("a band above a cut has a start")
  names_values = [last, first].all(
    value => decimal_places(written(value, request, scale))
      <= decimal_places(written(at, request, scale))
  )

  is_owned_below = request.cuts[index] is :ends_at(_)
  owned = End {
    number: if not names_values { at } else if is_owned_below { last } else { first },
    is_included: true,
  }

  excluded = End { ..owned, is_included: false }
  if is_owned_below {
    is_range = names_values and index < request.cuts.size - 1
    (owned, if is_range { End { number: first, is_included: true } } else { excluded })
  } else {
    is_range = names_values and index > 0
    (if is_range { End { number: last, is_included: true } } else { excluded }, owned)
  }
}

fn borrows_a_scale(request: Request, scales: [Scale?], band: Int) -> Bool {
  if request.ends[band].first == request.ends[band].last { return false }
  low = own_ends_at_cut(request, band - 1, scales[band - 1]).1.number
  high = own_ends_at_cut(request, band, scales[band]).0.number
  first = scale_shown(written(low, request, scales[band - 1]))
  second = scale_shown(written(high, request, scales[band]))
  request.style.scales.any(scale => {
    takes_it_whole = low != 0 and first == "" and second == scale.suffix
    takes_its_end = low > 0 and first != second and second.ends_with(scale.suffix)
    (takes_it_whole or takes_its_end) and i128(low) * 10.pow(scale.zeros) < high
  })
}

fn scale_shown(text: Str) -> Text { text.trim_start_chars(ascii_set("-0123456789,.")) }

fn own_scale_label(request: Request, scales: [Scale?], index: Int) -> Text {
  band = request.ends[index]
  if band.first is some(only) and band.last == only {
    return written(only, request, own_scale(only, request)) + request.style.suffix
  }

  low = scales.get(index - 1).map(scale => own_ends_at_cut(request, index - 1, scale).1)
  high = scales.get(index).map(scale => own_ends_at_cut(request, index, scale).0)
  var label = with_suffixes(phrase(low?.is_included, high?.is_included), request.style)
  if low is some(end) {
    label = label.replace_first("N", written(end.number, request, scales[index - 1]))
  }

  if high is some(end) {
    label = label.replace_first("N", written(end.number, request, scales[index]))
  }

  label
}

fn check_own_scales(unsorted: [Cut<Int>], step: Int, style: Style, places: Few) {
  cuts = with_no_empty_band(unsorted, step)
  labeled = bands.label(cuts, step, Style { ..style, scale_each_cut: true }, places)
  expect labeled.map(band => band.label)
    == own_scale_labels(Request { cuts, ends: labeled, places, style })
}

fn check_against_model(drawn: DrawnCuts, style: Style, places: Few) {
  cuts = with_no_empty_band(drawn.cuts(), drawn.step())
  labeled = bands.label(cuts, drawn.step(), style, places)
  expect labeled.map(band => band.label)
    == model_labels(Request { cuts, ends: labeled, places, style })
  check_own_scales(cuts, drawn.step(), style, places)
}

test "the labels are the model's" (drawn: DrawnCuts, places: Few, min_places: Few) {
  check_against_model(drawn, Style { min_places }, places)
}

test "the suffixes are where the model puts them" (drawn: DrawnCuts, places: Few, min_places: Few) {
  for suffix_once in [false, true] {
    check_against_model(drawn, Style { suffix: " kg", suffix_once, min_places }, places)
  }
}

type ScaleZeros = Int where 0 <= it <= 12
type SomeScales = List<ScaleZeros> where it.size <= 8

// These are in any order, and are often close enough to tie.
test "the scale is the model's, whichever are offered" (
  drawn: DrawnCuts,
  offered: SomeScales,
  places: Few,
  min_places: Few,
) {
  scales =
    List.filled_by(offered.size, i => Scale { zeros: offered[i], suffix: "abcdefgh"[i..i + 1] })
  check_against_model(drawn, Style { scales, min_places }, places)
}

// Many of these end with another, as " mil millones" does with " millones".
const combining_names: List<Text> = ["a", "ba", "b", "ab", "aba", "c", "ca", "bb"]

test "the labels are the model's where scales combine" (
  drawn: DrawnCuts,
  offered: SomeScales,
  places: Few,
) {
  scales =
    List.filled_by(offered.size, i => Scale { zeros: offered[i], suffix: combining_names[i] })
  check_against_model(drawn, Style { scales }, places)
}

// These are at and around the points where a cut gains or loses a scale.
const telling_cuts: List<Int> = [
  -1_250_000, -1_001, -1_000, 0, 1, 5, 999, 1_000, 1_250, 1_500, 5_000, 1_234_000, 1_250_000,
]

test "with a scale for each cut, every three telling cuts have the model's labels" {
  step = each(1, 12, 250, 1_000)
  combining: List<Scale> = [
    Scale { zeros: 2, suffix: "h" },
    Scale { zeros: 3, suffix: "k" },
    Scale { zeros: 5, suffix: "hk" },
  ]

  style = each(Style {}, Style { scales: combining })
  for i, low in telling_cuts {
    for j, middle in telling_cuts[i..] {
      for high in telling_cuts[i + j..] {
        for sides in 0..8 {
          cuts = [
            cut_at(low, sides < 4),
            cut_at(middle, sides % 4 < 2),
            cut_at(high, sides % 2 == 0),
          ]
          check_own_scales(cuts, step, style, 0)
        }
      }
    }
  }
}
