#!/bin/sh
# Proves that a program which adds the package can't panic. Such a program proves the package's code
# again by itself, and that can fail even where the package's own proof passes.
set -e
package=$PWD
project=$(mktemp -d)
trap 'rm -rf "$project"' EXIT
cd "$project"
stet new . tool empty
stet add "$package" local/bands
cat > src/main.stet <<'END'
must not panic

import local/bands { Style }

type Rate = Decimal(4)

fn main() {
  for band in bands.label([:starts_at(5)], 1) { Console.print(band.label) }
  for band in bands.label_decimals<Rate>([:ends_at(0.5)], 0.0001, Style { suffix: "%" }) {
    Console.print(band.label)
  }
}
END
stet prove --thorough
