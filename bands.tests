fn labels(cuts: [Cut<Int>], step: Int = 1, style: Style = Style {}) -> List<Text> {
  label(cuts, step, style).map(band => band.label)
}

test "each band has a label, and its first and last values" {
  expect label([:starts_at(5), :starts_at(10)], step: 1) == [
    Band { label: "under 5", first: none, last: 4 },
    Band { label: "5 to 9", first: 5, last: 9 },
    Band { label: "10 or more", first: 10, last: none },
  ]
}

test "labels follow the owner of each cut, and the step" {
  expect labels([:ends_at(5), :ends_at(10)]) == ["5 or less", "6 to 10", "over 10"]
  expect labels([:starts_at(12), :starts_at(33)], 5) == ["under 15", "15 to 30", "35 or more"]
}

test "single values and a band with no ends have their own wording" {
  expect labels([:starts_at(1), :starts_at(2), :starts_at(3)]) == ["under 1", "1", "2", "3 or more"]
  expect labels([]) == ["any value"]
}

test "an empty band is reported" {
  expect labels([:starts_at(11), :starts_at(14)], 5) fails :empty_bands([1])
  expect "{Problem.empty_bands([1, 3])}" == "no value can fall in the bands at indexes [1, 3]"
}

test "the caller's phrases are used" {
  phrases = Phrases { under: `{}未満`, only: `ちょうど{}`, from_to: `{}〜{}`, or_more: `{}以上` }
  expect labels([:starts_at(5), :starts_at(6), :starts_at(10)], 1, Style { phrases })
    == ["5未満", "ちょうど5", "6〜9", "10以上"]
}

test "phrases that would leave a doubt are refused" {
  expect labels([], 1, Style { phrases: Phrases { under: "few" } }) fails :bad_phrase("few")
  expect labels([], 1, Style { phrases: Phrases { only: `{} {}` } }) fails :bad_phrase(`{} {}`)
  expect labels([], 1, Style { phrases: Phrases { over_to: `{} to {}` } }) fails :ambiguous(
    `{} to {}`
  )
}
