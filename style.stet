// The caller's choices about how labels look.

// A number of decimal places. This is the range that a Decimal allows.
pub type Places = Int where 0 <= it <= 18

// A short way to write large numbers. With 3 zeros and the suffix "k", 25,000 is written as 25k.
pub data Scale { zeros: Places, suffix: Text }

const short_scales: List<Scale> = [
  Scale { zeros: 3, suffix: "k" },
  Scale { zeros: 6, suffix: "M" },
  Scale { zeros: 9, suffix: "B" },
  Scale { zeros: 12, suffix: "T" },
]

pub data Style {
  phrases: Phrases = Phrases {},
  prefix: Text = "",       // Goes before each number, and after its sign, as in -$5.
  suffix: Text = "",       // Goes after each number, as in 5%, unless `suffix_once` is set.
  min_places: Places = 0,  // With 2, prices read "5.00 to 9.99" and not "5 to under 10".
  // At most one is used, unless `scale_each_cut` is set. With none, numbers are written in full.
  scales: List<Scale> = short_scales,
  decimal_mark: Text = ".",
  group_separator: Text = ",",  // Goes between groups of three digits. It may be empty.
  minus_sign: Text = "-",
  // Writes each cut on its own scale and rounds nothing, as in "$50k to under $1M".
  scale_each_cut: Bool = false,
  // Leaves the suffix off the first number of a range, as in "2 to 3 nights".
  suffix_once: Bool = false,
}

// Each `{}` stands for a number, and the lower one comes first. Write these as raw strings, in
// backticks. Each phrase must mean what its English default does.
pub data Phrases {
  any_value: Text = "any value",
  only: Text = `{}`,
  under: Text = `under {}`,
  or_less: Text = `{} or less`,
  over: Text = `over {}`,
  or_more: Text = `{} or more`,
  from_to: Text = `{} to {}`,
  from_to_under: Text = `{} to under {}`,
  over_to: Text = `over {} to {}`,
  over_to_under: Text = `over {} and under {}`,
}

pub const placeholder = `{}`

// Returns what follows the first number of a range. A label's last number always has the suffix.
pub fn first_suffix(style: Style) -> Str {
  if style.suffix_once { "" } else { style.suffix }
}
