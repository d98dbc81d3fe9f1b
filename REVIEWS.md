# Reviews
The bug below has been fixed, and the owner has settled all the questions. README.md and NOTES.md say
what holds today.

## 2027-01-09, of a8b79b2

### What I tried
All of it went through a separate program that adds the package as a user would.

- 300,000 random calls against a new model of NOTES.md, with both options on and off, both owners,
  bands of one value, odd steps, tied scales, 0 to 18 places and the ends of Int's range. Every label
  and every failure agreed.
- README.md's examples, its advice on floats, and the extremes of Decimals with 1, 9, 17 and 18
  places. All were right.
- About 120 legends by hand: real currencies, units and phrases, negative ranges, look-alike
  characters, and the gaps that README.md and NOTES.md name.
- A million cuts take under a second, and ten times as long as 100,000.

### Bugs
**1. The scale 千 turns square meters into square kilometers.**

```stet
scales: List<Scale> = [Scale { zeros: 3, suffix: "千" }, Scale { zeros: 4, suffix: "万" }]
bands.label([:starts_at(5_000), :starts_at(8_000)], 1, Style { suffix: "米²", scales })
```

- **Right answer:** "under 5,000米²", "5,000米² to 7,999米²" and "8,000米² or more", just as for the
  suffix `m²`. 米 is a meter and 千米 is a kilometer, so "5千米²" is 5 km², a thousand times 5,000 m².
  Rule 3 in NOTES.md says that a scale never turns my unit into another, and the owner has decided
  that a scale never serves as a metric prefix.
- **What it did:** "under 5千米²", "5千米² to under 8千米²" and "8千米² or more", with no failure. A plot
  of 6,000 m² reads as belonging to the first band, and is really in the second. It's the same with
  `scale_each_cut`, and with `米³`, which is out by a million.

NOTES.md does say that only letters with case join, so that "5万km" is written. Here that line and
rule 3 disagree.

### For the owner to decide
These follow the documents, but could hurt a user.

- **Should a plus sign in a prefix or a phrase be refused?** With the prefix `+` and bands that start
  at -5, 0 and 5, the second is "-+5 to -+1". The phrase `+{} to +{}` gives "+-5 to +-1". Rule 7 says
  that a style never adds a sign, but README.md refuses only minus signs.
- **Should `suffix_once` drop a suffix that's part of the number?** With the suffix `e3` and bands
  that start at 5 and 10, the second is "5 to 9e3", which reads as 5 to 9,000. Without the option
  it's "5e3 to 9e3". The suffix `×10³` is much the same, while "5 to 9 million" reads well.
- **Should `{}%–{}%` be accepted?** It's refused as ambiguous, as are `{} €–{} €`, `{}°–{}°` and
  `{}m²–{}m²`. Yet `{}kg–{}kg` passes, and `{}–{}` with the suffix `%` writes the very same "5%–9%".
- **Should `{}-{}` be allowed to touch a minus sign?** Bands that start at -10, -5 and 5 give
  "-10--6" and "-5-4", and the last is easily taken for -5 to -4.
- **Should money be rounded to a price that can't occur?** With the prefix `$`, a step of 0.25 and
  bands that start at 0.75 and 1.25, the labels are "under $0.7", "$0.7 to $1" and "$1.2 or more".
  That follows the owner's decision and moves no value, but a reader would take $1.20 for the
  threshold. A `min_places` of 2 avoids it.

The trusted text reads as NOTES.md warns: `-USD {}` writes 5 as "-USD 5", and the suffix ` k` gives
"5k k". Two phrases that differ only by a no-break space or an invisible character also pass.

## 2027-01-09, of 6294c24

### What I tried
The code is the same as in the review above, so I looked where that one didn't. Calls went through a
separate program that adds the package.

- 100,000 random calls in 22 styles, which had all ten phrases and the marks, scales and units of
  German, Turkish, Hindi, Hebrew, Korean and other languages, or interval notation. I parsed each of
  the 77,405 legends that came back. Every label had one reading, and the values beside each cut fit
  only their own band's label.
- One argument changed at a time. Counting in finer units changed no label, and listing the scales
  backward changed only ties. On 30,000 of the calls, `suffix_once` changed no number or phrase, and
  mirroring the cuts about zero mirrored the numbers on a shared scale.
- About 100 legends by hand, with scales that combine, unusual marks and signs, and markup.
- The project's tests as JavaScript and as Wasm, and the proof of a caller that has `must not panic`
  and a Decimal with 4 places. All passed.
- 200,000 equal cuts, 200,000 negative ones, 1,000 scales and a suffix of 1 MB. Each took under a
  second.

### Bugs
I found no new one. "5千米²", above, is still open. The scale `キロ` and the suffix `メートル²` give the
same fault.

### For the owner to decide
These follow the documents, but could hurt a user.

- **Should a range whose first number has a scale still count as borrowing one?** Rule 10 is applied
  only where the first number has none, as the owner asked. But in some languages scales combine, and
  people write the larger one just once. With `scale_each_cut`, each of these bands starts at its
  first number and ends at its second, and is easily read as starting far higher:

  | Band | Scales | Style | Label | Reads as starting at |
  |-|-|-|-|-|
  | 1,000 to 50 million | `천`, `만`, `억`, `조` | `{}~{}`, suffix `원`, `suffix_once` | "1천~5,000만원" | 10 million |
  | 1,000 to 50 million | `千`, `万`, `千万` | `{}〜{}`, suffix `円`, `suffix_once` | "1千〜5千万円" | 10 million |
  | 2,000 to 5 billion | ` mil`, ` millones`, ` mil millones` | `de {} a {}` | "de 2 mil a 5 mil millones" | 2 billion |

- **Should a partly translated style fall back to English without warning?** README.md says to set
  all ten phrases, but case 6 of the last ticket sets three, and works only for its own cuts. With
  bands that start at 1,000, 2,500 and 5,000 it gives "unter 1k €", "1k to under 2,5k €", "2,5k to
  under 5k €" and "mindestens 5k €".
- **Should the checks see through markup?** The suffix `<i>m</i>²` gives "5k<i>m</i>²" for 5,000 m²,
  which a page shows as "5km²". README.md doesn't say that a style has to be plain text.
- **Should these harmless styles be accepted?** The prefixes `B/.` (Panama's currency) and `z-score `
  are refused, though the phrase `z-score {} to {}` passes. So is a unit that only begins like a
  scale with no case, such as `조각` (pieces) with the scale `조`, while `kg` passes with `k`.

README.md says that `label_decimals` takes any Decimal, but cuts of one with a range, such as
`Usd where 0 <= it <= 1_000_000`, don't compile.
