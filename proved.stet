// A generic function is only proved for the types that it's given, so this gives `label_decimals`
// each Decimal that README.md says it's proved for.

import ./bands { Band, Cut, Style, label_decimals }

pub type Whole = Decimal(0)
pub type Tenths = Decimal(1)
pub type Money = Decimal(2)
pub type Finest = Decimal(18)

pub fn label_whole(cuts: [Cut<Whole>], step: Whole, style: Style) -> List<Band<Whole>> {
  label_decimals(cuts, step, style)
}

pub fn label_tenths(cuts: [Cut<Tenths>], step: Tenths, style: Style) -> List<Band<Tenths>> {
  label_decimals(cuts, step, style)
}

pub fn label_money(cuts: [Cut<Money>], step: Money, style: Style) -> List<Band<Money>> {
  label_decimals(cuts, step, style)
}

pub fn label_finest(cuts: [Cut<Finest>], step: Finest, style: Style) -> List<Band<Finest>> {
  label_decimals(cuts, step, style)
}
