// Chooses the scale and the precision that all the labels share.

import ./cuts { Gap, are_in_order }
import ./numerals { Notation, count_digits }
import ./style { Places, Scale, Style }
import ./wording { Wording, are_right, is_too_coarse, word_bands }

// Every number in the wordings is a multiple of 10 to the power `zeros`.
pub data Layout { notation: Notation, wordings: List<Wording>, zeros: Places }

// Whether the labels are right, and no right ones have fewer decimal places at the same scale,
// unless the style asks for more.
pub spec fn is_right_and_short(layout: Layout, gaps: [Gap], style: Style) -> Bool {
  most = layout.notation.places
    + if layout.notation.scale is some(scale) { scale.zeros } else { -style.min_places }
  are_right(layout.wordings, gaps, 10.power(layout.zeros))
    and every zeros in layout.zeros + 1..most + 1 { is_too_coarse(10.power(zeros), gaps) }
}

// Returns the layout with the fewest digits. A tie goes to numbers in full, and then to the scale
// that the style lists first.
pub fn choose_layout(gaps: [Gap], places: Places, style: Style) -> Layout {
  proved require are_in_order(gaps)
  claim result.notation.places == places and is_right_and_short(result, gaps, style)

  var best = round_off(gaps, Notation { places, scale: none }, max(places - style.min_places, 0))
  for scale in style.scales {
    // Beyond this range, one of the scale is more units than an Int can count.
    scale_zeros = Places.of(places + scale.zeros) else continue
    scaled = round_off(gaps, Notation { places, scale }, scale_zeros)
    if reads_well(scaled, scale_zeros) and total_digits(scaled, style) < total_digits(best, style) {
      best = scaled
    }
  }

  best
}

// Rounds off as many digits as is safe, up to `most`.
fn round_off(gaps: [Gap], notation: Notation, most: Places) -> Layout {
  proved require are_in_order(gaps)
  claim result.notation == notation and result.zeros <= most
  claim are_right(result.wordings, gaps, 10.power(result.zeros))
  claim every zeros in result.zeros + 1..most + 1 { is_too_coarse(10.power(zeros), gaps) }

  for zeros in reverse 0..most + 1 {
    if word_bands(gaps, 10.pow(zeros)) is some(wordings) {
      return Layout { notation, wordings, zeros }
    }
  }

  panic("any band can be worded in the data's own unit")
}

// Counting digits alone would choose labels such as "2.345k", "0.01k" and "0.25k to 0.5k". So a
// scale has to drop a whole digit, and most numbers have to reach it, with none below a tenth of
// it.
fn reads_well(scaled: Layout, scale_zeros: Places) -> Bool {
  if scaled.zeros <= scaled.notation.places { return false }

  one = 10.pow(scale_zeros)
  numbers = numbers_in(scaled).filter(units => units != 0)
  not numbers.any(units => is_within(units, one / 10))
    and 2 * numbers.count(units => is_within(units, one)) < numbers.size
}

fn is_within(units: Int, limit: Int) -> Bool { i128(units).abs() < limit }

fn total_digits(layout: Layout, style: Style) -> i128 {
  numbers_in(layout).sum(units => i128(count_digits(units, layout.notation, style)))
}

fn numbers_in(layout: Layout) -> List<Int> {
  layout.wordings.flat_map(wording => wording.numbers())
}
