# Notes
There are no open questions about the spec.

## Rules that must always hold
1. Every value that my data can hold fits exactly one label, and that's the label of its real band.
2. No number at all fits two labels, so I never see "5 to 10" beside "10 to 15".
3. A shortened number is exactly what it says. It never moves a value across a boundary, and its
   scale never turns my unit into another.
4. If one of my bands can hold no value I'm told which, and good boundaries are never refused.
5. A band's first and last values are really its first and last, and a band of one value is
   labeled with just that value.
6. Unless I set `scale_each_cut`, all labels share one scale, and have no more decimal places than
   they need.
7. My style is refused if its prefix, its suffix or a phrase would add a digit, a sign, a decimal
   mark or a scale to a number in one of the ways that README.md lists, or if two of its phrases look
   the same. Other text, such as `e3` or `-USD {}`, is taken on trust. No style is refused without a
   reason that README.md gives.
8. A negative number always reads as negative, and a lone dash after one never passes for the next
   number's sign.
9. With `scale_each_cut`, every number that I see is exactly one of my cuts, or a band's real first
   or last value.
10. With `scale_each_cut`, no range invites me to carry its second number's scale back to its first,
    or just the end of that scale. So I never see "100 to under 500k" or "de 2 mil a 5 mil millones".
11. Every number has my suffix straight after it, except a range's first number if I set
    `suffix_once`. With no suffix, that option changes no answer.

## Other rules, which neither SPEC.md nor README.md gives

### Numbers
- The possible values include the negative multiples of the step, and go as far as the number type
  does.
- Digits are grouped in threes, and a minus sign comes before the prefix, as in "-$5".
- Where there's a choice, an open end follows its cut's owner: "under 25" and "25 or more" for
  `:starts_at(25)`, and "24 or less" and "over 24" for `:ends_at(24)`.

### With a shared scale
- All the numbers are rounded to one precision, and each then drops its trailing zeros. So with a
  step of 0.001 we write "1.375 to 2.749", and not "1.375 to under 2.75".
- A label may name a number that isn't a cut, or that the data can't hold. Whole numbers up to
  999,999 are "under 1M", and with a step of 0.25 and no `min_places`, prices from $1.25 can be
  "$1.2 or more".
- A range names both its ends, as in "5 to 9", if that takes no more decimal places. Otherwise
  neighbors share a number, as in "5 to under 10" and "10 or more".
- A scale is passed over unless it drops a whole digit (no "2.345k"), more than half the nonzero
  numbers reach it, and none of them is below a tenth of it (no "0.01k").

### With `scale_each_cut`
- A cut reaches a scale whatever its sign, and takes the first listed of equal ones. The digits that
  it saves are counted against its whole part in full. If it can't keep that scale, no smaller one is
  tried. A band's only value takes a scale as if it were a cut.
- The last value below a cut and the first above it are written as the cut is, at its scale or in
  full. If either then shows more decimal places than the cut, both labels name the cut, and its
  owner decides the words.
- `min_places` doesn't pad a zero that's written at a cut's scale, as in "-$5k to $0". A cut at zero
  has no scale, and is "$0.00".
- A cut whose scale would be borrowed is written in full on both sides, and worded afresh. Cuts are
  settled from lowest to highest. A negative number with no scale can borrow one, so "-100 to under
  1k" becomes "-100 to 999", while "100 to under 1k" stands.

### Judging a style
- A style is checked before the cuts, and all of it is checked, even phrases that they don't need.
- A style's marks and scales, its dashes and the text beside its numbers are judged by how they
  look. Invisible characters don't count, and "．", "’", "－", "㎡" and a no-break space count as ".",
  "'", "-", "m2" and a space. "，" counts as a comma and a space. The labels keep the caller's own
  characters.
- Where phrases are compared, a tab or a line break counts as a space, and "ü" is the same whether
  it's one character or two. The failure names the later of the two phrases.
- `{}-{}` and `{} - {}` are different phrases, though below zero both write "-5 - 4".
- ".", "," and "'" always count as marks, and any hyphen, "–" or "−" (but not "—") as a minus sign,
  whatever the style's own are. Digits of any script count as digits, and so do such characters as
  "²" and "½".
- "＋" and "⁺" count as plus signs, but "➕" doesn't. A currency is a currency symbol, with any cased
  letters straight before it and any spaces after it, as in "US$" and "€ ".
- A dot or a hyphen may come between a letter and a number, as in "Rs.5", but not after a Chinese,
  Japanese or Korean letter. A minus sign that isn't also a hyphen, such as "−" or "▲", may not.
- In a unit with a power, a letter may carry accents or vowel signs, and "^" and a minus sign may
  come in either order.
- A lone dash's spaces go outside any invisible characters. A minus sign that isn't a dash, as in
  `{}▲{}`, gets none.
