// Chooses the precision that all the labels share.

import ./cuts { Gap, are_in_order }
import ./style { Places, Style }
import ./wording { Wording, are_right, is_too_coarse, word_bands }

// Every number in the wordings is a multiple of 10 to the power `zeros`.
pub data Layout { wordings: List<Wording>, zeros: Places }

pub fn choose_layout(gaps: [Gap], places: Places, style: Style) -> Layout {
  proved require are_in_order(gaps)

  round_off(gaps, max(places - style.min_places, 0))
}

// Rounds off as many digits as is safe, up to `most`.
fn round_off(gaps: [Gap], most: Places) -> Layout {
  proved require are_in_order(gaps)
  claim are_right(result.wordings, gaps, 10.pow(result.zeros))
  claim result.zeros <= most
  claim every zeros in result.zeros + 1..most + 1 { is_too_coarse(10.pow(zeros), gaps) }

  for zeros in reverse 0..most + 1 {
    if word_bands(gaps, 10.pow(zeros)) is some(wordings) { return Layout { wordings, zeros } }
  }

  panic("any band can be worded in the data's own unit")
}
