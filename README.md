# bands
This Stet package turns cut points into labels such as "under 5", "5 to 9" and "10 or more", for
legends, survey answers and price bands. It chooses the wording, a scale such as "k", and the fewest
decimal places that leave no doubt about where a value belongs.

## Labeling some bands
Add the package with `stet add PATH_TO_THIS_FOLDER local/bands`, and then run this program.

```stet
import local/bands { Style }

type Usd = Decimal(2)

fn main() {
  // Prints "under 5", "5 to 9" and "10 or more".
  for band in bands.label([:starts_at(5), :starts_at(10)], step: 1) { Console.print(band.label) }

  // Prints "$30k or less", "over $30k to $75k" and "over $75k".
  dollars = Style { prefix: "$", min_places: 2 }
  salaries = bands.label_decimals<Usd>([:ends_at(30_000), :ends_at(75_000)], 0.01, dollars)
  for band in salaries { Console.print(band.label) }
}
```

`label(cuts, step, style, places)` takes Ints, and `label_decimals(cuts, step, style)` takes
Decimals. demo/main.stet has more examples.

- **`cuts`** go from low to high. A value of exactly 5 is in the band above `:starts_at(5)`, and in
  the band below `:ends_at(5)`. For a band of just 5, give both, in that order.
- **`step`** is the smallest step in the data, whose values are its multiples. **The labels are only
  right for those values,** so give the step that you measure in, and not the width of a band.
- **`style`** sets the units, the wording and the punctuation. You can leave it out.
- **`places`** is for Ints that count fractions. For cents it's 2. The default is 0.

You get one more band than there are cuts, lowest first. Each has its `label`, and its exact `first`
and `last` values, which are none at an open end. If your data can't go below 0, add `:starts_at(0)`
and leave out the first band.

| A call fails with | When |
|-|-|
| `:empty_bands(indexes)` | These bands can hold no value. Band i lies just below cut i, counting from 0. |
| `:out_of_order(index)` | This cut is lower than the one before it. |
| `:step_not_positive` | The step is 0 or less. |
| `:bad_phrase(text)` | This phrase has the wrong number of `{}`. |
| `:ambiguous(text)` | This part of the style could mislead a reader. See "Styles that are refused". |

### The style
**A style must be plain text.** The package's checks don't see through markup, so the suffix
`<i>m</i>²` gives what a page shows as "5km²" for 5,000 m².

| Field | Default | What it does |
|-|-|-|
| `prefix`, `suffix` | Empty | These put a unit on each number, as in `$5` or `5%`. |
| `min_places` | 0 | A number with no scale shows at least this many decimal places. With 2, prices read "5.00 to 9.99" and not "5 to under 10". |
| `scales` | k, M, B and T | The package chooses from these, such as `Scale { zeros: 4, suffix: "万" }`. For years, give `[]` and an empty `group_separator`. |
| `decimal_mark`, `group_separator`, `minus_sign` | `.` `,` `-` | These punctuate the numbers. |
| `phrases` | English | These are the words around the numbers. |
| `scale_each_cut`, `suffix_once` | false | These are the two options below. |

Phrases are raw strings, as in ``Phrases { under: `less than {}` }``. Each has to mean what its
default does. To translate them, set all ten, since one that you leave out stays in English with no
warning.

| Phrase | Default | Phrase | Default |
|-|-|-|-|
| `under` | `under {}` | `from_to` | `{} to {}` |
| `or_less` | `{} or less` | `from_to_under` | `{} to under {}` |
| `over` | `over {}` | `over_to` | `over {} to {}` |
| `or_more` | `{} or more` | `over_to_under` | `over {} and under {}` |
| `only` | `{}` | `any_value` | `any value`, for no cuts |

### Two options
By default the labels share one scale and precision, which makes them easy to compare. Set
**`scale_each_cut`** if your cuts cover a wide range, or if readers should see the very numbers that
you chose, such as tax thresholds. Each cut then has its own scale, and nothing is rounded.

By default every number has the suffix, as in "2 nights to 3 nights". Set **`suffix_once`** to leave
it off the first number of a range. **It drops even a multiplier,** so the suffix `e3` gives
"5 to 9e3", which reads as 5 to 9,000.

You can set both options together, with either function.

```stet
import local/bands { Style }

fn main() {
  // Prints "under $50k", "$50k to under $1B" and "$1B or more".
  // With a shared scale, the last would be "$1,000,000k or more".
  turnover = Style { prefix: "$", scale_each_cut: true }
  for band in bands.label([:starts_at(50_000), :starts_at(1_000_000_000)], 1, turnover) {
    Console.print(band.label)
  }

  // Prints "under 2 nights", "2 to 3 nights" and "4 nights or more".
  stays = Style { suffix: " nights", suffix_once: true }
  for band in bands.label([:starts_at(2), :starts_at(4)], 1, stays) { Console.print(band.label) }
}
```

## What's proved
These rules are proved of `label` for all inputs, and of `label_decimals` for Decimals with 0, 1, 2
and 18 places. Other Decimals run the same code, which is also tested with 3 places.

**The proofs cover what a label is made of, and not how a person reads it.** Nothing checks that your
phrases mean what they should. Where a rule says "judged", it's proved that the package acts on its
own judgment of your text, but that judgment is only tested. It can refuse a harmless style or miss a
misleading one, and the fine print gives its limits.

**What the labels say,** if each phrase means what its English default does
- Every multiple of the step fits exactly one label, and that's the label of its real band. So
  shortening a number never moves a value.
- No number fits two labels. One that isn't a multiple of the step may fit no label, though, or the
  wrong one.
- A band's `first` and `last` are its real first and last values, and it gets the phrase `only`
  exactly when they're the same.

**How they're written**
- Each label is one of your phrases with its numbers filled in, lowest first. Only spaces are added:
  one before a minus sign that's judged to need it, and one on each side of what's judged to be a
  lone dash, exactly when the range's first number is negative.
- Each number has its sign, your prefix and marks, and its scale, which zero goes without. Its
  digits are worth exactly that number, and its fraction ends in no zero that `min_places` didn't
  ask for.
- Every number has your suffix straight after it, except that `suffix_once` takes all of it off a
  range's first number. Once a label's phrase, numbers and scales are chosen, that option changes
  nothing else in it.

**With a shared scale**
- All the labels have the same scale, or none.
- At that scale, the labels as a set can't be written correctly with fewer decimal places, unless
  `min_places` asks for more. A single number might still be shorter.
- The package uses the scale at which it would write the fewest digits. It first leaves out those
  that NOTES.md says to pass over, and those judged to run into your unit or a phrase. Having no
  scale is always a choice, and wins a tie. Other ties go to the first listed.

**With `scale_each_cut`**
- Every number is exactly one of your cuts, or a band's real first or last value.
- No range borrows a scale, as "100 to under 500k" would. The fine print defines that, and whether
  one scale's text ends another's is judged.
- A number's scale, if it has one, is one of yours that isn't judged to run into your unit or a
  phrase.

**When a call fails**
- It succeeds exactly when the style is accepted, the step is positive and every band can hold a
  value.
- A style is refused exactly when a phrase has the wrong number of `{}`, or the style is judged to
  have one of the faults under "Styles that are refused".
- If the style is accepted, a failure names a bad step, or else the first cut that's out of order, or
  else all the empty bands and no others.
- A call always ends, and never panics. None of these rules depends on a check at run time.

## What's only tested
- The judgments above are tested by tests/styles/, tests/powers.tests and tests/dashes.tests. Besides
  examples, they try every short run of some troublesome characters on each side of a number.
- To test that the finished text can be read in only one way, tests/readings.tests parses it back in
  four sets of phrases and five units, and compares it with the cuts.
- The choice among labels that are equally correct, such as "5 to 9" or "5 to under 10", is compared
  with plain models in tests/model.tests. With `scale_each_cut`, that includes which scale a number
  takes, and that a cut loses its scale only to avoid a range that would borrow it.
- Those models and tests/suffix_once.tests check that `suffix_once` leaves the choice of numbers,
  scales and phrases alone, unless a scale would now run into a phrase. They also check that with no
  suffix it changes no answer or failure.
- Examples check the default style, which part of a bad style a failure names, and the messages.

## The fine print
NOTES.md has the few details that aren't here.

### Decimals and floats
`label_decimals` takes any Decimal that has no `where` clause. Convert a float with the Decimal's
`from_float`, rounding by `:ceiling` for `:starts_at` and by `:floor` for `:ends_at`. Rounding a cut
to the nearest could move a value across it.

### Styles that are refused
**Two phrases are refused if they look the same.** Invisible characters and spaces at either end
don't count, a run of spaces counts as one, and such forms as a no-break space or a wide letter count
as the plain one. Letters of different scripts are never the same, so a Cyrillic "о" can pass for an
"o".

**A mark or a scale's suffix is refused** if it has a digit, looks like another or looks blank. The
marks are the decimal mark, the minus sign and the group separator, which alone may be blank.

**A prefix, a suffix or a phrase is refused** if it would change a number in one of these ways.

| It would put | Refused | Accepted |
|-|-|-|
| A digit beside a number, with no more than spaces or one mark between | prefix `1`, suffix `,000`, `{},{}` | suffix ` per 1,000`, `[{}, {}]` |
| Nothing but spaces between two numbers | `{}{}`, `{} {}` | `{} - {}` |
| A minus sign or a dash anywhere in the prefix, or before a number or its currency | prefix `-`, `{} -{}`, `-US${}` | `{}-{}`, `under-{}` |
| A plus sign anywhere in the prefix, or straight before a number or its currency | prefixes `+` and `+$`, `+{} to +{}`, `+${}` | prefix `±`, suffix ` + VAT`, `{}+`, `+ de {}` |
| A decimal mark before a number | prefix `.` | prefix `Rs.`, `{}..{}` |
| One of the style's scales after a number | suffix `k`, or `B` for bytes, unless `scales` leaves it out | suffixes `kg`, `m` and `K` |

Other text is taken on trust, so the suffixes `e3`, ` k` and ` million` pass, as do the phrases
`- {}`, `+ {}`, `-USD {}` and `+USD {}`.

Some harmless styles are refused too, such as `{}%–{}%`, the prefixes `B/.` and `z-score `, and the
suffix `조각` with the scale `조`. The prefix `+` would write -5 as "-+5", and it's refused even if
none of your numbers is negative.

### Scales that are left out
A scale isn't used if it would make one word with the letters after it, in your suffix or in any
phrase. So the suffix `m²` gives "5,000m²" and never "5km²". Start the suffix with a space to get
"5k m²". A scale is never a metric prefix, so for "5kW" give the suffix `kW` and 3 `places`.

Letters that have no case only count if they have a power, so "5万km" is written. A scale that ends
in a letter is left out if such letters would follow it straight away, and then a digit such as ² or
2, which may follow "^", a minus sign or both. So the scale `千` and the suffix `米²` give "5,000米²",
since "5千米²" is 5 km². A label's own numbers aren't powers. The rule knows no words: `平方米`,
`元/米²` and `m²` all keep `千`, and a digit that isn't meant as a power still costs you the scale.

### Spaces that are added
A minus sign gets a space before it where it would come straight after a letter and pass for a
hyphen. So `U{}` gives "U18" and "U -5".

If a phrase has nothing between its numbers but one dash (any hyphen, "–" or "−"), and a range's
first number is negative, the dash gets a space on each side. So `{}-{}` gives "5-9" and "-5 - 4",
since "-5-4" reads as -5 to -4. Any other words are left as they are, so `${}-${}` gives "$-5-$4".
Give the `$` as a prefix to get "-$5 - $4".

### With `scale_each_cut`
A cut takes the largest scale that it reaches, if that saves at least two digits and needs at most
two decimal places. So you get "1.5k" and "1.25M", but "1,250" and "1,234,000".

Ranges name their first and last values, as in "18 to 24", unless those would show more decimal
places than the cut. Then they name the cut, as in "50k to under 1M". Each band's `first` and `last`,
and every failure, are the same as with a shared scale.

A range **borrows a scale** if a reader could carry its second number's scale back to its first, and
the first would still be the lower. Its upper cut is then written in full. There are two ways to
borrow, and neither applies if one of the numbers is zero.
- A first number with no scale can take the second's. "100 to under 500k" could be read as starting
  at 100k, so you get "100 to 499,999" and then "500,000 to under 1M".
- A first number above zero that has a different scale, or none, can take any of your scales whose
  text is, or ends, the second's. "de 2 mil a 5 mil millones" could be read as starting at 2 billion,
  so you get "de 2 mil a 5,000,000,000".

That rule only knows the scales that you list, so ` mil millones` lends ` millones` only if that's
one of them. It also applies in languages whose scales don't combine, so you get
"1k to 5,000,000,000,000,000" and not "1k to 5,000T".

### With `suffix_once`
The whole suffix goes, with any space that it starts with. The first number keeps its sign, its
prefix, its places and its scale, as in "$15k to under $25k a year". Open ends and bands of one value
keep their suffix.

The first number then touches your phrase's words, so those are checked as if there were no suffix.
`{},{}` is refused, since "5%,9%" would become "5,9%", and `{}to{}` gets no scale, since that would
give "5kto9k kg". It can also let a style through, such as `{}-{}` with the suffix `.-`.
