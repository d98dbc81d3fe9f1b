// Compares the labels with a plain model of the rules in NOTES.md, which choose among the many sets
// of labels that would all be right. It's given each band's first and last values, and shares no
// other code with the package.

import bands { Band, Cut, Scale, Style }
import ./round_cuts { Few, Legend, with_no_empty_band }

// The labels at one scale, the numbers that they name, and the unit that those were rounded to.
data Draft { labels: List<Text>, numbers: List<Int>, digits: Int, unit: Int }

data Request { cuts: List<Cut<Int>>, ends: List<Band<Int>>, places: Int, style: Style }

fn model_labels(request: Request) -> List<Text> {
  var drafts: List<Draft> = [shortest_draft(request, none)]
  for scale in request.style.scales {
    if request.places + scale.zeros > 18 { continue }
    draft = shortest_draft(request, scale)
    one = 10.pow(request.places + scale.zeros)
    sizes = draft.numbers.filter(number => number != 0).map(number => number.abs())
    if draft.unit >= 10.pow(request.places + 1)
        and sizes.count(size => size >= one) > sizes.count(size => size < one)
        and sizes.all(size => i128(size) * 10 >= one) {
      drafts.push(draft)
    }
  }

  drafts.sorted_by(draft => draft.digits)[0].labels  // The sort is stable.
}

fn shortest_draft(request: Request, scale: Scale?) -> Draft {
  var zeros = max(request.places + (scale?.zeros else -request.style.min_places), 0)
  loop {
    if draft_in_units(request, scale, 10.pow(zeros)) is some(draft) { return draft }
    zeros -= 1
  }
}

// One end of a label.
data End { number: Int, is_included: Bool }

// Returns the ends of the labels below and above a cut.
fn ends_at_cut(request: Request, index: Int, unit: Int) -> (End, End)? {
  (last, first) = (try request.ends[index].last, try request.ends[index + 1].first)
  (lowest, highest) = (-(-last).floor_div(unit) * unit, first.floor_div(unit) * unit)
  if lowest > highest { return none }

  is_owned_below = request.cuts[index] is :ends_at(_)
  if lowest == highest {
    goes_below = if lowest == last {
      true
    } else if lowest == first {
      false
    } else {
      is_owned_below
    }

    return (
      End { number: lowest, is_included: goes_below },
      End { number: lowest, is_included: not goes_below },
    )
  }

  var below = End { number: lowest, is_included: true }
  var above = End { number: highest, is_included: true }
  if index == 0 and not is_owned_below { below = End { number: highest, is_included: false } }
  if index == request.cuts.size - 1 and is_owned_below {
    above = End { number: lowest, is_included: false }
  }

  (below, above)
}

fn draft_in_units(request: Request, scale: Scale?, unit: Int) -> Draft? {
  var draft = Draft { labels: [], numbers: [], digits: 0, unit }
  for index, band in request.ends {
    low: End? = if index > 0 { (try ends_at_cut(request, index - 1, unit)).1 } else { none }
    high: End? = if band.last is none { none } else { (try ends_at_cut(request, index, unit)).0 }
    var numbers = [low, high].filter_map(end => end?.number)
    var label = Text(phrase(low?.is_included, high?.is_included))
    if band.first is some(only) and band.last == only {
      if only % unit != 0 { return none }
      numbers = [only]
      label = "N"
    }

    for number in numbers {
      label = label.replace_first("N", written(number, request, scale))
    }

    draft.digits += label.bytes.count(byte => byte.is_digit())
    draft.numbers.append(numbers)
    draft.labels.push(label)
  }

  draft
}

table phrase(includes_low: Bool?, includes_high: Bool?) -> Str {
  none  | none  => "any value"
  none  | false => "under N"
  none  | true  => "N or less"
  false | none  => "over N"
  true  | none  => "N or more"
  true  | true  => "N to N"
  true  | false => "N to under N"
  false | true  => "over N to N"
  false | false => "over N and under N"
}

fn written(number: Int, request: Request, scale: Scale?) -> Text {
  places = request.places + (scale?.zeros else 0)
  one = 10.pow(places)
  fraction = (number.abs() % one).zero_pad(places)
    .trim_end_chars("0")
    .pad_end(if scale is none { request.style.min_places } else { 0 }, '0')
  var text = if number < 0 { "-" } else { "" }
  text.add((number.abs() / one).with_commas())
  if not fraction.is_empty() { text.add(".{fraction}") }
  if scale is some(used) and number != 0 { text.add(used.suffix) }
  text
}

fn check_against_model(legend: Legend, style: Style, places: Few) {
  cuts = with_no_empty_band(legend.cuts(), legend.step())
  labeled = bands.label(cuts, legend.step(), style, places)
  expect labeled.map(band => band.label)
    == model_labels(Request { cuts, ends: labeled, places, style })
}

test "the labels are the model's" (legend: Legend, places: Few, min_places: Few) {
  check_against_model(legend, Style { min_places }, places)
}

type ScaleZeros = Int where 0 <= it <= 12
type SomeScales = List<ScaleZeros> where it.size <= 8

// These are in any order, and are often close enough to tie.
test "the scale is the model's, whichever are offered" (
  legend: Legend,
  offered: SomeScales,
  places: Few,
  min_places: Few,
) {
  scales =
    List.filled_by(offered.size, i => Scale { zeros: offered[i], suffix: "abcdefgh"[i..i + 1] })
  check_against_model(legend, Style { scales, min_places }, places)
}
