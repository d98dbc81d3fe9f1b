# Notes

## Rules that must always hold
1. Every value that my data can hold fits exactly one label, and that's the label of its real band.
2. No number at all fits two labels, so I never see "5 to 10" beside "10 to 15".
3. A shortened number is exactly what it says. It never moves a value across a boundary, and its
   scale never turns my unit into another.
4. If one of my bands can hold no value I'm told which, and good boundaries are never refused.
5. A band's first and last values are really its first and last, and a band of one value is
   labeled with just that value.
6. Unless I set `scale_each_cut`, all labels share one scale, and have no more decimal places than
   they need.
7. My style is refused if its prefix, its suffix or a phrase would add a digit, a sign, a decimal
   mark or a scale to a number in one of the ways that README.md lists, or if two of its phrases look
   the same. Other text, such as `e3` or `-USD {}`, is taken on trust. No style is refused without a
   reason that README.md gives.
8. A negative number always reads as negative, and a lone dash after one never passes for the next
   number's sign.
9. With `scale_each_cut`, every number that I see is exactly one of my cuts, or a band's real first
   or last value.
10. With `scale_each_cut`, no range invites me to carry its second number's scale back to its first,
    or just the end of that scale. So I never see "100 to under 500k" or "de 2 mil a 5 mil millones".
11. Every label that names a number shows my suffix, straight after its last number.
12. Unless I set `suffix_once`, every number has my suffix. With no suffix, setting it changes no
    answer.

## Other rules that a user would notice

### The owner's decisions
- The possible values are the whole multiples of the step, negative ones too, as far as the number
  type goes.
- A label may name a number that the data can't hold. With a step of 0.25, a band that ends on 2.25
  may be written as ending on 2.3. With `scale_each_cut`, that number can only be a cut.
- A band with no values is reported by a failure, which lists every such band.
- We refuse the kinds of style that README.md lists, and trust the rest. That refuses the unit `B`
  for bytes or `T` for teslas, until the caller gives scales without that letter. It accepts the
  units `m`, `K` and ` k`, and the phrases `- {}` and `-USD {}`.
- A scale never serves as a metric prefix, since "5kW" is right for 5,000W but "5km²" is wrong for
  5,000m². For "5kW", give the suffix `kW` and 3 `places`.
- With a shared scale, "as few digits as it safely can" applies to the shared precision, and not to
  each number. So with a step of 0.001 we write "1.375 to 2.749", and not "1.375 to under 2.75".
- With `scale_each_cut`, `min_places` doesn't pad a zero that's written at a cut's scale, as in
  "-$5k to $0". A cut at zero has no scale, and is "$0.00".
- The rule against a borrowed scale applies to negative numbers too, if they show no scale.
- A first number with no scale does show a different scale from a second that has one. So we write
  "de 500 a 5,000,000,000", and not "de 500 a 5 mil millones".
- A style may have `{}-{}` for one kind of range and `{} - {}` for another, though below zero both
  write "-5 - 4".
- With `suffix_once`, a range's words are judged as they're written. `{},{}` with the suffix `%` is
  refused, since "5%,9%" would become "5,9%". `{}to{}` with the suffix ` kg` gets no scale, since it
  would give "5kto9k kg".
- `suffix_once` drops even a suffix that's part of the number, so `e3` gives "5 to 9e3".
- Money is rounded like any other number, so a step of 0.25 can give "$1.2 or more". A `min_places`
  of 2 avoids that.
- A phrase that the caller doesn't set stays in English, with no warning.
- A style is judged as plain text, so markup can hide a unit from the checks.
- Some harmless styles are refused, such as `{}%–{}%`, the prefixes `B/.` and `z-score `, and the
  suffix `조각` with the scale `조`.

### With a shared scale, which is the default
- All the numbers are rounded to one precision, and each then drops its trailing zeros.
- A range names both its ends, as in "5 to 9", if that takes no more decimal places. Otherwise
  neighbors share a number, as in "5 to under 10" and "10 or more".
- A shared number may differ from the caller's cut: whole numbers up to 999,999 are "under 1M".
- Where there's a choice, an open end follows its cut's owner: "10 or more" for `:starts_at(10)`, and
  "over 9" for `:ends_at(9)`.
- The scale with the fewest digits in all wins. A tie goes to no scale, and then to the first listed.
- A scale is passed over unless it drops a whole digit (no "2.345k"), more than half the nonzero
  numbers reach it, and none of them is below a tenth of it (no "0.01k").

### With `scale_each_cut`
- A cut takes the largest scale that it reaches, ignoring its sign, and the first listed of equal
  ones. It keeps that scale only if it then needs at most two decimal places, and has at least two
  digits fewer than its whole part has in full. Otherwise it's written in full, and no smaller scale
  is tried: "1.5k" and "1.25M", but "1,250" and "1,234,000".
- Nothing is rounded. Fractions drop their trailing zeros, down to `min_places` if there's no scale.
- The last value below a cut and the first above it are written as the cut is, at its scale or in
  full. If neither then shows more decimal places than the cut, the ranges name those values, as in
  "18 to 24" and "25 to 34". Otherwise both name the cut, and its owner decides the words.
- An open end follows its cut's owner, with those same numbers: "under 25" and "25 or more" for
  `:starts_at(25)`, and "24 or less" and "over 24" for `:ends_at(24)`.
- A band's only value takes a scale as if it were a cut.
- A range borrows a scale if its first number isn't zero and shows no scale, its second shows one,
  and the first would still be the lower with that scale on it. Its upper cut is then written in
  full on both sides, and worded afresh. Cuts are settled from lowest to highest. So "100 to under
  1k" stands, since 100k isn't below 1k, but "-100 to under 1k" becomes "-100 to 999".
- README.md's rule for scales that combine is a second way to borrow, with the same result. It
  compares the scales' texts by how they look.

### With `suffix_once`
- The first number of each of the four kinds of range loses the whole suffix, with any space that it
  starts with. It keeps its sign, its prefix, its places and its scale.
- The words between a range's numbers are judged as if there were no suffix. That can also let a
  style through: `{}-{}` with the suffix `.-` gives "5-9.-", and is refused without the option.

### With any options
- A scale is left out if it would join a letter in the suffix or in any phrase. So the suffix "m²"
  gives "5,000m²" and never "5km²", while " m²" gives "5k m²". Only letters that have case join, so
  "5万km" is written, unless README.md's rule for powers applies. There a letter may carry accents or
  vowel signs, and "^" and a minus sign may come in either order.
- Zero has no scale's suffix, and a minus sign comes before the prefix, as in "-$5".
- Where a minus sign would come straight after a letter and pass for a hyphen, it gets a space
  before it. So `U{}` gives "U18" and "U -5".
- A range's lone dash is judged by how it looks, so "－" gets its spaces too, and they go outside any
  invisible characters. A minus sign that isn't a dash, as in `{}▲{}`, gets none.
- Digits are grouped in threes.
- A style is checked before the cuts, and all of it is checked, even phrases that they don't need.
- ".", "," and "'" always count as marks, and any hyphen, "–" or "−" (but not "—") as a minus sign,
  whatever the style's own are. Digits of any script count as digits, and so do such characters as
  "²" and "½".
- "＋" and "⁺" count as plus signs, but "±" and "➕" don't. A currency is a currency symbol, with any
  cased letters straight before it and any spaces after it, as in "US$" and "€ ".
- A style's marks, and the text beside its numbers, are judged by how they look. Invisible
  characters don't count, and "．", "’", "㎡" and a no-break space count as ".", "'", "m2" and a
  space. "，" counts as a comma and a space. The labels keep the caller's own characters.
- Phrases are compared by that same look, and the failure names the later of the two. There a tab or
  a line break counts as a space, and "ü" is the same whether it's one character or two.
- A dot or a hyphen may come between a letter and a number, as in "Rs.5", but not after a Chinese,
  Japanese or Korean letter. A minus sign that isn't also a hyphen, such as "−" or "▲", may not. A
  prefix can have no minus sign anywhere.
