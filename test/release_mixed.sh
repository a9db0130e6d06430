#!/bin/sh
# Releases one program that has several types of reading.
set -eu
. test/support/caller.sh

expect_release '[021] [021]
[021] [021]
[021] [021]' <<END
import local/updown { Summary, Window }

fn main() {
  show<List<F32>>([[1.0], [3.0], [2.0]])
  show<Frozen<List<Int>>>([Frozen.of([1]), Frozen.of([3]), Frozen.of([2])])
  show<List<(Int, F64)>>([[(1, 1.0)], [(1, 3.0)], [(1, 2.0)]])
}

fn show<T: Ordered + Copy + Owned>(values: [T]) {
  summary = Summary.of(values, 3, [1])
  window = Window.of(values, 3, [1], 5)
  Console.print("{summary.tallies[0].seen()} {window.tallies[0].seen()}")
}
END
