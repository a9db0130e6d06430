#!/bin/sh
# A caller's release proves the package's claims again for its own type of reading, so only a release
# shows that a type can be shipped.
set -eu
. test/support/caller.sh

listed='fn listed(tally: Tally) -> Text {
  counts = tally.seen().map(pattern => "{pattern}: {tally.count(pattern)}").join(", ")
  "{counts}, {tally.tied_groups()} tied"
}'

expect_release '7 readings, 1 gap, 021: 1, 210: 1, 1 tied
4 readings, 1 gap, 3 left, 210: 1, 1 tied' <<END
import local/updown { Summary, Tally, Window }

fn main() {
  values: List<List<F64>> = [
    [1.0], [1.0, 5.0], [1.0, 2.0], [0.0 / 0.0], [3.0], [2.0], [1.0, 9.0], [1.0, 9.0],
  ]

  summary = Summary.of(values, 3, [1])
  Console.print("{summary.readings} readings, {summary.gaps} gap, {listed(summary.tallies[0])}")

  window = Window.of(values, 3, [1], 5)
  held = "{window.readings} readings, {window.gaps} gap"
  Console.print("{held}, {window.departed} left, {listed(window.tallies[0])}")
}

$listed
END

expect_release '012: 2, 102: 1, 120: 2, 0 tied
2 left, 102: 1, 120: 2, 0 tied' <<END
import local/updown { Summary, Tally, Window }

fn main() {
  first = shared(["d", "g", "i", "j"])
  second = shared(["f", "k", "c"])

  var summary = Summary.of(first, 3, [1])
  summary.join(Summary.of(second, 3, [1]))
  Console.print(listed(summary.tallies[0]))

  var window = Window.of(first, 3, [1], 5)
  window.join(Window.of(second, 3, [1], 5))
  Console.print("{window.departed} left, {listed(window.summary().tallies[0])}")
}

fn shared(texts: [Text]) -> List<Frozen<Text>> { texts.map(text => Frozen.of(text)) }

$listed
END
