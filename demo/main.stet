// Prints a few legends, and shows how a band with no values is reported.
import bands { Band, Phrases, Scale, Style }

type Usd = Decimal(2)
type Celsius = Decimal(1)

fn show<T>(title: Str, legend: [Band<T>]) {
  Console.print("{title}: {legend.map(band => band.label).join(" | ")}")
}

fn main() {
  show("Age", bands.label([:starts_at(5), :starts_at(10)], step: 1))
  show("Visits", bands.label([:ends_at(1), :ends_at(2), :ends_at(5)], step: 1))
  show(
    "People",
    bands.label([:starts_at(500_000), :starts_at(1_000_000), :starts_at(2_500_000)], step: 1),
  )

  dollars = Style { prefix: "$", min_places: 2 }
  show(
    "Price",
    bands.label_decimals<Usd>([:starts_at(5), :starts_at(20)], step: 0.01, style: dollars),
  )
  show(
    "Salary",
    bands.label_decimals<Usd>([:ends_at(30_000), :ends_at(75_000)], step: 0.01, style: dollars),
  )

  show(
    "Turnover",
    bands.label(
      [:starts_at(50_000), :starts_at(1_000_000), :starts_at(1_000_000_000)],
      step: 1,
      style: Style { prefix: "$", scale_each_cut: true },
    ),
  )

  show(
    "Temperatur",
    bands.label_decimals<Celsius>(
      [:starts_at(-2.5), :ends_at(10)],
      step: 0.1,
      style: german(" °C"),
    ),
  )

  // Eggs come by the dozen, so nobody buys from 13 to 23 of them.
  _ = bands.label([:starts_at(13), :starts_at(24)], step: 12) catch problem {
    Console.print("Eggs: {problem}")
  }
}

fn german(unit: Str) -> Style {
  Style {
    phrases: Phrases {
      any_value: "alle Werte",
      only: `genau {}`,
      under: `unter {}`,
      or_less: `höchstens {}`,
      over: `über {}`,
      or_more: `mindestens {}`,
      from_to: `{} bis {}`,
      from_to_under: `{} bis unter {}`,
      over_to: `über {} bis {}`,
      over_to_under: `über {} bis unter {}`,
    },
    suffix: unit,
    scales: [Scale { zeros: 3, suffix: " Tsd." }, Scale { zeros: 6, suffix: " Mio." }],
    decimal_mark: ",",
    group_separator: ".",
  }
}
