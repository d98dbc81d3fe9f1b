# bands
A Stet package that turns cut points into labels such as "under 5", "5 to 9" and "10 or more", for
legends, survey answers and price bands. It chooses the wording, a shared scale and the fewest
decimal places that leave no doubt about where a value belongs.

Add it with `stet add PATH_TO_THIS_FOLDER local/bands`, and then:

```stet
import local/bands { Style }

type Usd = Decimal(2)

fn main() {
  // Prints "under 5", "5 to 9" and "10 or more".
  for band in bands.label([:starts_at(5), :starts_at(10)], step: 1) { Console.print(band.label) }

  // Prints "$30k or less", "over $30k to $75k" and "over $75k".
  dollars = Style { prefix: "$", min_places: 2 }
  salaries = bands.label_decimals<Usd>([:ends_at(30_000), :ends_at(75_000)], 0.01, dollars)
  for band in salaries { Console.print(band.label) }
}
```

demo/main.stet has more, including German phrases and an empty band.

## Calling it
`label(cuts, step, style, places)` takes Ints, and `label_decimals(cuts, step, style)` takes any
Decimal that has no `where` clause. Convert a float with the Decimal's `from_float`, rounding by
`:ceiling` for `:starts_at` and by `:floor` for `:ends_at`. Rounding a cut to the nearest could move
a value across it.

- **`cuts`** go from low to high. A value of exactly 5 is in the band above `:starts_at(5)`, and in
  the band below `:ends_at(5)`. For a band of just 5, give both, in that order.
- **`step`** is the smallest step in the data, whose values are its multiples. **The labels are only
  right for those values,** so give the step that you measure in, and not the width of a band.
- **`places`** is for Ints that count fractions. For cents it's 2. The default is 0.

You get one more band than there are cuts, lowest first. Each has its `label`, and its exact `first`
and `last` values, which are none at an open end. If your data can't go below 0, add `:starts_at(0)`
and leave out the first band.

| It fails with | When |
|-|-|
| `:empty_bands(indexes)` | These bands can hold no value. Band i lies just below cut i, counting from 0. |
| `:out_of_order(index)` | This cut is lower than the one before it. |
| `:step_not_positive` | The step is 0 or less. |
| `:bad_phrase(text)` | A phrase has the wrong number of `{}`. |
| `:ambiguous(text)` | Two phrases look the same. Or a mark or a scale's suffix is repeated, has a digit or is blank. The group separator may be blank. Or a prefix, a suffix or a phrase would change how a number reads (see below). |

## Style
| Field | Default | What it's for |
|-|-|-|
| `phrases` | English | See below. |
| `prefix`, `suffix` | Empty | A unit on each number, as in `$5` or `5%`. |
| `min_places` | 0 | Decimal places that a number with no scale always shows. With 2, prices read "5.00 to 9.99" and not "5 to under 10". |
| `scales` | k, M, B and T | The scales to choose from, such as `Scale { zeros: 4, suffix: "万" }`. For years, give `[]` and an empty `group_separator`. |
| `decimal_mark`, `group_separator`, `minus_sign` | `.` `,` `-` | How numbers are punctuated. |
| `scale_each_cut` | false | Writes each cut on its own scale, and rounds nothing. See "A scale for each cut". |
| `suffix_once` | false | Leaves the suffix off the first number of a range. See "A range's unit, once". |

Phrases are raw strings, as in ``Phrases { under: `less than {}` }``. Each has to mean what its
default does, which the package can't check. To translate them, set all ten, since any may be chosen.

| Phrase | Default | Phrase | Default |
|-|-|-|-|
| `under` | `under {}` | `from_to` | `{} to {}` |
| `or_less` | `{} or less` | `from_to_under` | `{} to under {}` |
| `over` | `over {}` | `over_to` | `over {} to {}` |
| `or_more` | `{} or more` | `over_to_under` | `over {} and under {}` |
| `only` | `{}` | `any_value` | `any value`, for no cuts |

Two phrases are refused if they look the same. Invisible characters and spaces at either end don't
count, a run of spaces counts as one, and such forms as a no-break space or a wide letter count as the
plain one. Letters of different scripts are never the same, so a Cyrillic "о" can pass for an "o".

A prefix, a suffix or a phrase is refused if it would:

| | Refused | Accepted |
|-|-|-|
| Put a digit beside a number, with no more than spaces or one mark between | prefix `1`, suffix `,000`, `{},{}` | suffix ` per 1,000`, `[{}, {}]` |
| Put nothing but spaces between two numbers | `{}{}`, `{} {}` | `{} - {}` |
| Put a minus sign or a dash before a number | prefix `-`, `{} -{}`, `-US${}` | `{}-{}`, `under-{}` |
| Put a plus sign anywhere in the prefix, or straight before a number or its currency | prefixes `+` and `+$`, `+{} to +{}`, `+${}` | prefix `±`, suffix ` + VAT`, `{}+`, `+ de {}` |
| Put a decimal mark before a number | prefix `.` | prefix `Rs.`, `{}..{}` |
| Put one of the style's scales after a number | suffix `k`, unless `scales` leaves it out | suffix `kg` |

Other text is taken on trust, so the suffixes `e3`, ` k` and ` million` pass, as do the phrases
`- {}`, `+ {}`, `-USD {}` and `+USD {}`. The prefix `+` would write -5 as "-+5", and it's refused even
if none of your numbers is negative.

A scale isn't used if it would run into your unit. The suffix `m²` gives "5,000m²" and never "5km²".
Start the suffix with a space to get "5k m²".

Letters that have no case only count if they have a power. A scale that ends in a letter is left out
if the suffix or any phrase would follow it straight away with such letters, and then a digit such as
² or 2, which may follow "^", a minus sign or both. A label's own numbers aren't powers. So the scale
`千` and the suffix `米²` give "5,000米²", since "5千米²" is 5 km². The rule knows no words: `平方米`,
`元/米²` and `m²` all keep `千`, and a digit that isn't meant as a power still costs you the scale.

If a phrase has nothing between its numbers but one dash (any hyphen, "–" or "−"), and a range's
first number is negative, the dash gets a space on each side. So `{}-{}` gives "5-9" and "-5 - 4",
since "-5-4" reads as -5 to -4. Any other words are left as they are, so `${}-${}` gives "$-5-$4".
Give the `$` as a prefix to get "-$5 - $4".

## A scale for each cut
By default the labels share one scale and precision, which makes them easy to compare. Set
`scale_each_cut` if your cuts cover a wide range, or if readers should see the very numbers that you
chose, such as tax thresholds. It works with `label_decimals` too.

```stet
// "under $50k", "$50k to under $1M", "$1M to under $1B" and "$1B or more".
turnover = bands.label(
  [:starts_at(50_000), :starts_at(1_000_000), :starts_at(1_000_000_000)],
  step: 1,
  style: Style { prefix: "$", scale_each_cut: true },
)
```

With a shared scale, the last of those is "$1,000,000k or more".

- A cut takes the largest scale that it reaches, if that saves at least two digits and needs at most
  two decimal places. So you get "1.5k" and "1.25M", but "1,250" and "1,234,000".
- Nothing is rounded. Ranges name their first and last values, as in "18 to 24", unless those would
  show more decimal places than the cut. Then they name the cut, as in "50k to under 1M".
- "100 to under 500k" could be read as starting at 100k. So there the upper cut is written in full,
  which gives "100 to 499,999" and then "500,000 to under 1M".
- Where scales combine, "de 2 mil a 5 mil millones" could be read as starting at 2 billion, so it's
  "de 2 mil a 5,000,000,000". That happens if the first number is above zero, doesn't show the
  second's scale, and would still be the lower when multiplied by any of your scales whose text is,
  or ends, the text of the second's. The rule only knows the scales that you list, so ` mil millones`
  lends ` millones` only if that's one of them. It also applies in languages whose scales don't
  combine, so you get "1k to 5,000,000,000,000,000" and not "1k to 5,000T".

Each band's `first` and `last`, and every failure, are the same either way. NOTES.md has the exact
rules.

## A range's unit, once
By default every number has the suffix, as in "2 nights to 3 nights". Set `suffix_once` to leave it
off the first number of a range. It works with your own phrases, `label_decimals` and
`scale_each_cut`.

```stet
// "under 2 nights", "2 to 3 nights", "4 to 7 nights" and "8 nights or more".
stays = bands.label(
  [:starts_at(2), :starts_at(4), :starts_at(8)],
  step: 1,
  style: Style { suffix: " nights", suffix_once: true },
)
```

- The whole suffix goes, with any space that it starts with. The first number keeps its sign, its
  prefix, its places and its scale, as in "$15k to under $25k a year".
- Open ends and bands of one value keep their suffix.
- The first number now touches your phrase's words, so those are checked as if there were no suffix.
  `{},{}` is refused, since "5%,9%" would become "5,9%". And `{}to{}` gets no scale, since that
  would give "5kto9k kg".

## What's proved
These are proved of what `label` returns, for all inputs, with `scale_each_cut` and `suffix_once` on
or off unless they say otherwise. They're also proved of `label_decimals` for Decimals with 0, 1, 2
and 18 places. Other Decimals run the same code, which is also tested with 3 places.

**The proofs cover what a label is made of, and not how a person reads it.** Nothing checks that your
phrases mean what they should. And wherever a rule below says "judged", it's proved that the package
acts on its own judgment of your text, but that judgment is only tested. It can refuse a harmless
style or miss a misleading one. For example, it doesn't see through markup, so the suffix `<i>m</i>²`
gives what a page shows as "5km²". The rules above give their limits, and NOTES.md has the other known
cases.

**The text**
- Each label is one of your phrases with its numbers filled in, lowest first. Only spaces are added:
  one before a minus sign that's judged to need it, and one on each side of what's judged to be a
  lone dash, exactly when the range's first number is negative.
- Each number has its sign, your prefix and marks, and its scale, which zero goes without. Its
  digits are worth exactly that number, and its fraction ends in no zero that `min_places` didn't
  ask for.
- Every label that names a number has your suffix straight after its last number.
- A range's first number has your whole suffix if `suffix_once` is off, and none of it if it's on.
  Once a label's phrase, numbers and scales are chosen, the option changes nothing else in it.

**What it says,** taking each phrase to mean what its English default does
- Every multiple of the step fits exactly one label, and that's the label of its real band. So
  shortening a number never moves a value.
- No number fits two labels, even if it isn't a multiple of the step. Such a number may fit no label,
  though, or the wrong one.
- A band gets the phrase `only` exactly when its first and last values are the same.
- A band's `first` and `last` are its real first and last values.

**With `scale_each_cut` off**
- All the labels share one scale, or have none.
- At that scale, the labels as a set can't be written correctly with fewer decimal places, unless
  `min_places` asks for more. A single number might still be shorter.
- Of your scales, the package uses the one at which it would write the fewest digits. It first leaves
  out those that NOTES.md says to pass over, and those judged to run into your unit or a phrase.
  Having no scale is always a choice, and wins a tie. Other ties go to the first listed.

**With `scale_each_cut` on**
- Every number is exactly one of your cuts, or a band's real first or last value.
- You never get a range like "100 to under 500k", whose first number has no scale and would still be
  the lower one if a reader gave it the second's. A range may start at 0, which no scale changes.
- Nor do you get one like "de 2 mil a 5 mil millones", whose first number is above zero, doesn't show
  the second's scale, and would still be the lower one with any of your scales that's judged to look
  like the second's, or like its end.
- A number's scale, if it has one, is one of yours that isn't judged to run into your unit or a
  phrase.

**When it fails**
- It succeeds exactly when the style is accepted, the step is positive and every band can hold a
  value.
- A style is refused exactly when one of these is true:
  - A phrase has the wrong number of `{}`, or is judged to look like another.
  - A mark or a scale's suffix is judged to have a digit, to look like another or to look blank. The
    group separator may be blank.
  - The prefix, the suffix or a phrase is judged to change how a number reads, as in the table under
    "Style".
- If the style is accepted, a failure names a bad step, or else the first cut that's out of order, or
  else all the empty bands and no others.
- It always ends, and never panics.

**Only tested:**
- The judgments above. tests/styles/ has styles to refuse and to accept, and tests/styles/searches.tests
  tries every short run of some troublesome characters, and their look-alikes, on each side of a
  number. tests/powers.tests tries units with powers in several scripts, and tests/dashes.tests tries
  each dash.
- That the finished text can be read in only one way. tests/readings.tests parses it back in four
  sets of phrases and five units, and compares it with the cuts.
- The choice among labels that are equally correct, such as "5 to 9" or "5 to under 10".
  With `scale_each_cut`, that includes which scale a number takes, and that a cut loses its scale
  only to avoid a range that would borrow it. tests/model.tests compares whole labels with plain
  models of NOTES.md, and tests/own_scales.tests has examples.
- That `suffix_once` leaves the choice of numbers, scales and phrases alone, unless a scale would
  now run into a phrase, and that with no suffix it changes no answer or failure. tests/model.tests
  and tests/suffix_once.tests check those.
- The default phrases, scales and marks, which part of a bad style a failure names, and the messages.

**Checked at run time:** nothing that these rules depend on. The code has two `panic` calls, and
it's proved that no call reaches them.
