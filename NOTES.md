# Notes

## Open questions about the spec
- **Which values are possible?** The spec gives only "the smallest step in the data". We take the
  data to be the whole multiples of that step, negative ones too, as far as the number type goes.
- **May a label name a number that the data can't hold?** We say yes, since the spec asks for as few
  digits as is safe. With a step of 0.25, a band that ends on 2.25 may be written as ending on 2.3.
- **How is a band with no values "reported"?** The call fails and lists every such band. Any label
  for it would either mislead or overlap a neighbor's.
- **Which styles leave a doubt?** "As a reader would understand it" has no exact test. We refuse the
  kinds that README.md lists, and trust the rest. That refuses the unit `B` for bytes or `T` for
  teslas, until the caller gives scales without that letter. It accepts the units `m`, `K` and ` k`,
  which a reader might take for scales, and the phrases `- {}` and `-USD {}`.
- **May a scale serve as a metric prefix?** We say no, since "5kW" is right for 5,000W but "5km²" is
  wrong for 5,000m², and we can't tell them apart. For "5kW", give the suffix `kW` and 3 `places`.
  The alternative is a field on `Scale` by which the caller vouches for the join.
- **Does "as few digits as it safely can" apply to each number?** We apply it to the precision that
  they share. So with a step of 0.001 we write "1.375 to 2.749", though "1.375 to under 2.75" has
  one digit fewer.

## Rules that must always hold
1. Every value that my data can hold fits exactly one label, and that's the label of its real band.
2. No number at all fits two labels, so I never see "5 to 10" beside "10 to 15".
3. A shortened number is exactly what it says. It never moves a value across a boundary, and its
   scale never turns my unit into another.
4. If one of my bands can hold no value I'm told which, and good boundaries are never refused.
5. A band's first and last values are really its first and last, and a band of one value is
   labeled with just that value.
6. All labels share one scale, and have no more decimal places than they need.
7. My prefix, suffix and phrases never add a digit, a sign, a decimal mark or a scale to a number.
   A style that would is refused, and no style is refused without a reason that README.md gives.
8. A negative number always reads as negative.

## Other rules that a user would notice
- All the numbers are rounded to one precision, and each then drops its trailing zeros.
- A range names both its ends, as in "5 to 9", if that takes no more decimal places. Otherwise
  neighbors share a number, as in "5 to under 10" and "10 or more".
- A shared number may differ from the caller's cut: whole numbers up to 999,999 are "under 1M".
- Where there's a choice, an open end follows its cut's owner: "10 or more" for `:starts_at(10)`, and
  "over 9" for `:ends_at(9)`.
- The scale with the fewest digits in all wins. A tie goes to no scale, and then to the first listed.
- A scale is passed over unless it drops a whole digit (no "2.345k"), more than half the nonzero
  numbers reach it, and none of them is below a tenth of it (no "0.01k").
- A scale is also passed over if it would join a letter in the suffix or in any phrase. So the
  suffix "m²" gives "5,000m²" and never "5km²", while " m²" gives "5k m²". Only letters that have
  case join, so "5万km" is written.
- Zero has no scale's suffix, and a minus sign comes before the prefix, as in "-$5".
- Where a minus sign would come straight after a letter and pass for a hyphen, it gets a space
  before it. So `U{}` gives "U18" and "U -5".
- Digits are grouped in threes.
- A style is checked before the cuts, and all of it is checked, even phrases that they don't need.
- ".", "," and "'" always count as marks, and any hyphen, "–" or "−" (but not "—") as a minus sign,
  whatever the style's own are. Digits of any script count as digits, and so do such characters as
  "²" and "½".
- A style's marks, and the text beside its numbers, are judged by how they look. Invisible
  characters don't count, and "．", "’", "㎡" and a no-break space count as ".", "'", "m2" and a
  space. "，" counts as a comma and a space. The labels keep the caller's own characters.
- A dot or a hyphen may come between a letter and a number, as in "Rs.5", but not after a Chinese,
  Japanese or Korean letter. A minus sign that isn't also a hyphen, such as "−" or "▲", may not. A
  prefix can have no minus sign anywhere.
