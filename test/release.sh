#!/bin/sh
# A caller's release proves the package's claims again for its own type of reading, so only a release
# shows that a type can be shipped.
set -eu
. test/support/caller.sh

describe='fn describe(tally: Tally) -> Text { "{listed(tally)}, {tally.tied_groups()} tied" }'

expect_release '7 readings, 1 gap, 021: 1, 210: 1, 1 tied
4 readings, 1 gap, 3 left, 210: 1, 1 tied' <<END
import local/updown { Summary, Tally, Window }
import ./listing { listed }

fn main() {
  values: List<List<F64>> = [
    [1.0], [1.0, 5.0], [1.0, 2.0], [0.0 / 0.0], [3.0], [2.0], [1.0, 9.0], [1.0, 9.0],
  ]

  summary = Summary.of(values, 3, [1])
  Console.print("{summary.readings} readings, {summary.gaps} gap, {describe(summary.tallies[0])}")

  window = Window.of(values, 3, [1], 5)
  held = "{window.readings} readings, {window.gaps} gap"
  Console.print("{held}, {window.departed} left, {describe(window.tallies[0])}")
}

$describe
END

expect_release '012: 2, 102: 1, 120: 2, 0 tied
2 left, 102: 1, 120: 2, 0 tied' <<END
import local/updown { Summary, Tally, Window }
import ./listing { listed }

fn main() {
  first = shared(["d", "g", "i", "j"])
  second = shared(["f", "k", "c"])

  var summary = Summary.of(first, 3, [1])
  summary.join(Summary.of(second, 3, [1]))
  Console.print(describe(summary.tallies[0]))

  var window = Window.of(first, 3, [1], 5)
  window.join(Window.of(second, 3, [1], 5))
  Console.print("{window.departed} left, {describe(window.summary().tallies[0])}")
}

fn shared(texts: [Text]) -> List<Frozen<Text>> { texts.map(text => Frozen.of(text)) }

$describe
END
