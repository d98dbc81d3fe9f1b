// Checks a call by reading its labels back, and comparing what they say with the caller's cuts.

import bands { Band, Cut, Places, Style }
import ./drawn_cuts { in_order, position }
import ./reader { Reading, admits, read_label }

// Drops a cut beside an empty band until there are none, so that every input ends in labels. It
// does that with a shared scale, and again with one for each cut.
pub fn check_and_mend(unsorted: [Cut<Int>], step: Int, style: Style, places: Places) {
  for scale_each_cut in [false, true] {
    var cuts = in_order(unsorted)
    while check_call(cuts, step, Style { ..style, scale_each_cut }, places) is some(empty) {
      _ = cuts.remove(max(empty - 1, 0))
    }
  }
}

// Checks one call, whose cuts are in order. Returns the first empty band, if it has one.
fn check_call(cuts: [Cut<Int>], step: Int, style: Style, places: Places) -> Int? {
  values = values_to_try(cuts, step)
  members =
    List.filled_by(cuts.size + 1, band => values.filter(value => real_band(value, cuts) == band))
  empty = List.filled_by(members.size, band => band).filter(band => members[band].is_empty())
  if not empty.is_empty() {
    expect bands.label(cuts, step, style, places) fails :empty_bands(listed) and listed == empty
    return empty[0]
  }

  labeled = bands.label(cuts, step, style, places)
  readings = labeled.map(band => read_label(band.label, style, places))
  expect labeled.size == members.size
  for index, band in labeled {
    for value in values {
      expect admits(readings[index], value) == members[index].has(value)
    }

    expect band.first == if index > 0 { members[index].min() } else { none }
    expect band.last == if index < cuts.size { members[index].max() } else { none }
    is_one_number =
      readings[index].numbers.size == 1 and readings[index].low == readings[index].high
    expect is_one_number == (band.first is not none and band.first == band.last)
    if index > 0 {
      expect readings[index - 1].high is some(end)
        and readings[index].low is some(start)
        and end < start
    }
  }

  if style.scale_each_cut {
    check_own_scales(readings, cuts, labeled)
    return none
  }

  // All the numbers but zero end with the same scale, or with none.
  numbers = readings.flat_map(reading => reading.numbers).filter(number => number.units != 0)
  expect Set.of(numbers.map(number => number.zeros)).size <= 1
  none
}

// Every number is a cut or the end of a band, and no range can be read with a borrowed scale.
fn check_own_scales(readings: [Reading], cuts: [Cut<Int>], labeled: [Band<Int>]) {
  real = cuts.map(cut => position(cut))
    + labeled.filter_map(band => band.first)
    + labeled.filter_map(band => band.last)
  for reading in readings {
    for number in reading.numbers { expect real.has(Int(number.units)) }
    if reading.numbers is [low, high] and low.units != 0 and low.zeros == 0 and high.zeros > 0 {
      expect low.units * 10.pow(high.zeros) >= high.units
    }
  }
}

fn real_band(value: Int, cuts: [Cut<Int>]) -> Int {
  cuts.count(cut => value > position(cut) or cut == :starts_at(value))
}

// The possible values near every cut. Each band that isn't empty has its ends among them.
fn values_to_try(cuts: [Cut<Int>], step: Int) -> List<Int> {
  var values: List<Int> = [0]
  for cut in cuts {
    for offset in -2..=2 {
      if Int.of((i128(position(cut) / step) + offset) * step) is some(value) { values.push(value) }
    }
  }

  values
}
