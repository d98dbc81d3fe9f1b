// Chooses the scale and the precision that all the labels share.

import ./cuts { Gap, are_in_order }
import ./numerals { Notation, count_digits, digit_count }
import ./scales { runs_into_what_follows, zeros_in_units }
import ./style { Places, Scale, Style }
import ./wording { Wording, are_right, is_too_coarse, word_bands }

// Every number in the wordings is a multiple of 10 to the power `zeros`.
pub data Layout { notation: Notation, wordings: List<Wording>, zeros: Places }

// Whether the labels are right, and no right ones have fewer decimal places at the same scale,
// unless the style asks for more.
pub spec fn is_right_and_short(layout: Layout, gaps: [Gap], style: Style) -> Bool {
  most = layout.notation.places
    + if layout.notation.scale is some(scale) { scale.zeros } else { -style.min_places }
  are_right(layout.wordings, gaps, 10.power(layout.zeros))
    and every zeros in layout.zeros + 1..most + 1 { is_too_coarse(10.power(zeros), gaps) }
}

// Whether the layout has fewer digits than every option before it, and no more than any after it.
pub spec fn has_the_best_scale(layout: Layout, gaps: [Gap], places: Places, style: Style) -> Bool {
  are_in_order(gaps) and any chosen in 0..style.scales.size + 1 {
    wins(layout, chosen, style.scales.size, gaps, places, style)
  }
}

spec fn wins(
  layout: Layout,
  chosen: Int,
  last: Int,
  gaps: [Gap],
  places: Places,
  style: Style,
) -> Bool {
  are_in_order(gaps)
    and 0 <= chosen <= last <= style.scales.size
    and option(chosen, gaps, places, style) == layout
    and every index in 0..last + 1 {
      if option(index, gaps, places, style) is some(other) {
        digits_in(layout, style) + Int(index < chosen) <= digits_in(other, style)
      }
    }
}

// Option 0 is numbers in full, and the style's scales follow. It's none for a scale that's passed
// over.
spec fn option(index: Int, gaps: [Gap], places: Places, style: Style) -> Layout? {
  require are_in_order(gaps), 0 <= index <= style.scales.size

  if index == 0 {
    return round_off(gaps, Notation { places, scale: none }, max(places - style.min_places, 0))
  }

  scale = style.scales[index - 1]
  if places + scale.zeros > 18 or runs_into_what_follows(scale, style) { return none }
  scaled = round_off(gaps, Notation { places, scale }, places + scale.zeros)
  if suits_its_scale(scaled, places + scale.zeros) { scaled } else { none }
}

spec fn suits_its_scale(scaled: Layout, scale_zeros: Int) -> Bool {
  one = 10.power(scale_zeros)
  nonzero = named_numbers(scaled).filter(units => units != 0)
  scaled.zeros > scaled.notation.places
    and 2 * nonzero.count(units => units.abs() >= one) > nonzero.size
    and every units in nonzero { 10 * units.abs() >= one }
}

spec fn digits_in(layout: Layout, style: Style) -> Int {
  named_numbers(layout).sum(units => digit_count(units, layout.notation, style))
}

spec fn named_numbers(layout: Layout) -> [Int] {
  layout.wordings.flat_map(wording => wording.numbers())
}

// Returns the layout with the fewest digits. A tie goes to numbers in full, and then to the scale
// that the style lists first.
pub fn choose_layout(gaps: [Gap], places: Places, style: Style) -> Layout {
  proved require are_in_order(gaps)
  claim result.notation.places == places and is_right_and_short(result, gaps, style)
  claim has_the_best_scale(result, gaps, places, style)

  var best = round_off(gaps, Notation { places, scale: none }, max(places - style.min_places, 0))
  spec var chosen = 0
  for index, scale in style.scales {
    invariant wins(best, chosen, index, gaps, places, style)

    scale_zeros = zeros_in_units(scale, places) else continue
    scaled = round_off(gaps, Notation { places, scale }, scale_zeros)
    if reads_well(scaled, scale_zeros)
        and total_digits(scaled, style) < total_digits(best, style)
        and not runs_into_what_follows(scale, style) {
      best = scaled
      spec chosen = index + 1
    }
  }

  best
}

// Rounds off as many digits as is safe, up to `most`.
fn round_off(gaps: [Gap], notation: Notation, most: Places) -> Layout {
  proved require are_in_order(gaps)
  claim result.notation == notation and result.zeros <= most
  claim are_right(result.wordings, gaps, 10.power(result.zeros))
  claim every zeros in result.zeros + 1..most + 1 { is_too_coarse(10.power(zeros), gaps) }

  for zeros in reverse 0..most + 1 {
    if word_bands(gaps, 10.pow(zeros)) is some(wordings) {
      return Layout { notation, wordings, zeros }
    }
  }

  panic("any band can be worded in the data's own unit")
}

// Counting digits alone would choose labels such as "2.345k", "0.01k" and "0.25k to 0.5k". So a
// scale has to drop a whole digit, and most numbers have to reach it, with none below a tenth of
// it.
fn reads_well(scaled: Layout, scale_zeros: Places) -> Bool {
  claim result == suits_its_scale(scaled, scale_zeros)

  if scaled.zeros <= scaled.notation.places { return false }

  one = 10.pow(scale_zeros)
  numbers = numbers_in(scaled).filter(units => units != 0)
  prove numbers.count(units => is_within(units, one)) + numbers.count(units => units.abs() >= one)
    == numbers.size
  prove one == 10 * (one / 10) or one == 1
  not numbers.any(units => is_within(units, one / 10))
    and 2 * numbers.count(units => is_within(units, one)) < numbers.size
}

fn is_within(units: Int, limit: Int) -> Bool { i128(units).abs() < limit }

fn total_digits(layout: Layout, style: Style) -> i128 {
  claim result == digits_in(layout, style)

  numbers_in(layout).sum(units => i128(count_digits(units, layout.notation, style)))
}

fn numbers_in(layout: Layout) -> List<Int> {
  layout.wordings.flat_map(wording => wording.numbers())
}
