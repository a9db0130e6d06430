// The separate summary that `Window.summary` makes of what a window holds.

import updown { Spacing, Window }
import /test/support/listing { listed }
import ./helpers {
  Level, ShortLength, ShortSpacing, ShortWidth, expect_counts, slide, summarize, with_gaps,
}

test "a window and its summary go their own ways" {
  var window = Window.of([4, 7, 9, 10, 6, 11, 3], 3, [1], 5)
  var summary = window.summary()
  expect summary.readings == 5 and summary.tallies == window.tallies

  window.extend([12, 13, 14])
  expect window.tallies[0].distance(summary.tallies[0]) == 2.0 / 3.0
  window.push(15)
  expect window.tallies[0].distance(summary.tallies[0]) == 1.0

  summary.extend([2, 1])
  expect summary.readings == 7 and listed(summary.tallies[0]) == "102: 1, 120: 2, 210: 2"
  expect listed(window.tallies[0]) == "012: 3"
}

test "a window's summary has just what it holds, and joins at either end" (
  levels: [Level],
  other_levels: [Level],
  length: ShortLength,
  spacing: ShortSpacing,
  width: ShortWidth,
) {
  places = with_gaps(levels)
  held = places.last_items(width)
  others = with_gaps(other_levels)
  spacings: List<Spacing> = [spacing, 1]
  var summary = slide(places, length, spacings, width).summary()
  expect_counts(summary, held)

  var earlier = summarize(others, length, spacings)
  earlier.join(summary)
  expect_counts(earlier, others + held)

  summary.join(summarize(others, length, spacings))
  expect_counts(summary, held + others)
}

test "a spacing that's too wide for a window gets groups once its summary grows" {
  var summary = Window.of([9, 1, 2, 3], 3, [2], 3).summary()
  summary.extend([4, 5])
  expect listed(summary.tallies[0]) == "012: 1"
}
