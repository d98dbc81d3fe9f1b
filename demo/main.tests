import system { FakeLog, FakeStdout }

test "the demo prints its legends" {
  var stdout = FakeStdout.new()
  code = with Console = edit stdout, Log = FakeLog.new() { main() }
  expect code == 0
  expect stdout.out.utf8_lossy().lines() == [
    "Age: under 5 | 5 to 9 | 10 or more",
    "Visits: 1 or less | 2 | 3 to 5 | over 5",
    "People: under 0.5M | 0.5M to under 1M | 1M to under 2.5M | 2.5M or more",
    "Price: under $5.00 | $5.00 to $19.99 | $20.00 or more",
    "Salary: $30k or less | over $30k to $75k | over $75k",
    "Turnover: under $50k | $50k to under $1M | $1M to under $1B | $1B or more",
    "Temperatur: unter -2,5 °C | -2,5 °C bis 10 °C | über 10 °C",
    "Eggs: no value can fall in the bands at indexes [1]",
  ]
}
