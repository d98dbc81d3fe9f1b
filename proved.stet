// A generic function is only proved for the types that it's given, so this gives `label_decimals`
// the fewest places, the most, and those of money.

import ./bands { Band, Cut, Style, label_decimals }

pub type Whole = Decimal(0)
pub type Money = Decimal(2)
pub type Finest = Decimal(18)

pub fn label_whole(cuts: [Cut<Whole>], step: Whole, style: Style) -> List<Band<Whole>> {
  label_decimals(cuts, step, style)
}

pub fn label_money(cuts: [Cut<Money>], step: Money, style: Style) -> List<Band<Money>> {
  label_decimals(cuts, step, style)
}

pub fn label_finest(cuts: [Cut<Finest>], step: Finest, style: Style) -> List<Band<Finest>> {
  label_decimals(cuts, step, style)
}
