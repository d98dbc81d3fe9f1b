import bands { Scale, Style }
import ./helpers/locales { phrases_from }

// The reader takes each phrase's meaning from its field, so this pins down the English ones.
test "the default style is the one in README.md" {
  expect Style {} == Style {
    phrases: phrases_from(
      `any value|{}|under {}|{} or less|over {}|{} or more|{} to {}|{} to under {}|over {} to {}|over {} and under {}`
    ),
    prefix: "",
    suffix: "",
    min_places: 0,
    scales: [
      Scale { zeros: 3, suffix: "k" },
      Scale { zeros: 6, suffix: "M" },
      Scale { zeros: 9, suffix: "B" },
      Scale { zeros: 12, suffix: "T" },
    ],
    decimal_mark: ".",
    group_separator: ",",
    minus_sign: "-",
    scale_each_cut: false,
    suffix_once: false,
  }
}
