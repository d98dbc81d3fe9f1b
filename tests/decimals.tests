// Compares `label_decimals` with `label`, whose text the other tests read back.

import bands { Band, Cut, Places, Style }
import ./helpers/drawn_cuts { Few, DrawnCuts, position, with_no_empty_band }

type Whole = Decimal(0)
type Mills = Decimal(3)
type Finest = Decimal(18)

fn check_type<D: Decimal>(cuts: [Cut<Int>], step: Int, style: Style, places: Places) {
  decimal_cuts: List<Cut<D>> = cuts.map(cut => {
    at = D.units(position(cut))
    if cut is :starts_at(_) { :starts_at(at) } else { :ends_at(at) }
  })

  expected = bands.label(cuts, step, style, places) catch problem {
    expect bands.label_decimals(decimal_cuts, D.units(step), style) fails same and same == problem
    return
  }

  expect expected == bands.label_decimals(decimal_cuts, D.units(step), style)
    .map(band => Band { label: band.label, first: band.first?.units, last: band.last?.units })
}

fn check_types(cuts: [Cut<Int>], step: Int, style: Style) {
  for scale_each_cut in [false, true] {
    chosen = Style { ..style, scale_each_cut }
    check_type<Whole>(cuts, step, chosen, 0)
    check_type<Mills>(cuts, step, chosen, 3)
    check_type<Finest>(cuts, step, chosen, 18)
  }
}

test "decimals are labeled as their units are" (drawn: DrawnCuts, min_places: Few) {
  cuts = with_no_empty_band(drawn.cuts(), drawn.step())
  dollars = Style { prefix: "$", min_places }
  check_types(cuts, drawn.step(), dollars)
  check_types(cuts, drawn.step(), Style { ..dollars, suffix: " a year", suffix_once: true })
}

test "decimals are refused as their units are" (cuts: List<Cut<Int>>, step: Int, suffix: Text) {
  check_types(cuts, step, Style { suffix })
}

test "any style at all gives the same answer for both" (style: Style) {
  check_types([:ends_at(-1_500), :starts_at(2_000_000)], 1, style)
}
