// No group reaches across a marked gap or a NaN.

import updown { Summary }
import ./helpers { Level, ShortLength, ShortSpacing, expect_counts, summarize, with_gaps }

test "a drop across a gap isn't a fall" {
  expect summarize([7, 8, 9, none, 1, 2], 2, [1]).tallies[0].counts() == [3, 0]
}

test "a wide spacing doesn't step over a gap" {
  expect summarize([1, none, 2, 3], 2, [2]).tallies[0].counts() == [0, 0]
}

test "a NaN is a gap, and an infinity is a reading" {
  summary = Summary.of([1.0, F64.infinity(), 0.0 / 0.0, -F64.infinity(), 0.0], 2, [1])
  expect summary.readings == 4 and summary.gaps == 1
  expect summary.tallies[0].counts(:earlier_is_lower) == [2, 0]
}

test "a value that holds a NaN is a gap" {
  summary = Summary.of([(1, 0.0), (2, 0.0 / 0.0), (3, 0.0), (4, 0.0)], 2, [1])
  expect summary.gaps == 1 and summary.tallies[0].counts(:earlier_is_lower) == [1, 0]
}

test "counts with gaps match the model" (
  levels: [Level],
  length: ShortLength,
  spacing: ShortSpacing,
) {
  places = with_gaps(levels)
  expect_counts(summarize(places, length, [1, spacing]), places)
}
