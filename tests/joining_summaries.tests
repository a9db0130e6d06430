// Joined summaries are the summary of one pass, and a join that's refused changes nothing.

import random
import updown { Mismatch, Spacing, Summary }
import /test/support/listing { listed }
import ./helpers { Level, ShortLength, ShortSpacing, expect_counts, summarize, with_gaps }

test "a series can be cut at any two points, and joined in either order" {
  places: List<Int?> = [3, 1, 4, 1, 5, 9, 2, none, 6, 5, 3, 5, 8, 9, 7, 9, 3, 2, none]
  second = each(0..=places.size)
  first = each(0..=second)
  var left = summarize(places[..first], 3, [1, 2])
  var middle = summarize(places[first..second], 3, [1, 2])
  right = summarize(places[second..], 3, [1, 2])
  if each(true, false) {
    left.join(middle)
    left.join(right)
  } else {
    middle.join(right)
    left.join(middle)
  }

  expect_counts(left, places)
}

type Step = push(Level) | gap | join_after(List<Level>) | join_before(List<Level>)

test "any mix of pushes and joins matches the model" (
  steps: [Step; 8],
  length: ShortLength,
  spacing: ShortSpacing,
) {
  spacings: List<Spacing> = [spacing, 1]
  var summary = Summary<Int>.new(length, spacings), places = List<Int?>()
  for step in steps {
    match step {
      :push(level) => {
        summary.push(level)
        places.push(level)
      }
      :gap => {
        summary.push_gap()
        places.push(none)
      }
      :join_after(levels) => {
        summary.join(summarize(with_gaps(levels), length, spacings))
        places += with_gaps(levels)
      }
      :join_before(levels) => {
        later = replace(edit summary, summarize(with_gaps(levels), length, spacings))
        summary.join(later)
        places = with_gaps(levels) + places
      }
    }
  }

  expect_counts(summary, places)
}

test "a long series with wide spacings joins from chunks of all sizes" {
  var rng = random.new(1)
  places = List.filled_by(3000, i => if i % 701 == 700 { none } else { some(rng.below(50)) })
  spacings: List<Spacing> = [1, 7, 40]
  var summary = Summary<Int>.new(6, spacings), start = 0
  while start < places.size {
    chunk = places[start..].first_items(rng.below(1 << rng.below(10)))
    summary.join(summarize(chunk, 6, spacings))
    start += chunk.size
  }

  expect_counts(summary, places)
}

test "two million readings have their known counts, in one pass or in chunks" {
  // A spacing of 4,001 is one more than a whole number of cycles, so it sees the same shapes as 1.
  sawtooth = List.filled_by(2_000_002, i => i % 4)
  one_pass = Summary.of(sawtooth, 3, [1, 4_001])
  expect one_pass.tallies[0].counts() == [1_000_000, 0, 0, 500_000, 500_000, 0]
  expect one_pass.tallies[1].counts() == [996_000, 0, 0, 498_000, 498_000, 0]

  var joined = Summary<Int>.new(3, [1, 4_001])
  for chunk in sawtooth.chunks(70_001) { joined.join(Summary.of(chunk, 3, [1, 4_001])) }
  expect joined.tallies == one_pass.tallies
}

// The README warns of this.
test "a chunk that's joined twice counts twice, and its own summary stays as it was" {
  chunk = Summary.of([1, 3, 2], 3, [1])
  var summary = Summary<Int>.new(3, [1])
  summary.join(chunk)
  summary.join(chunk)
  expect summary.readings == 6 and listed(summary.tallies[0]) == "021: 2, 102: 1, 210: 1"
  expect chunk.readings == 3 and listed(chunk.tallies[0]) == "021: 1"
}

test "a join with another length or other spacings fails, and changes nothing" {
  var summary = summarize([1, 3, 2, 4], 3, [1, 2])
  expect summary.join(Summary.of([5, 6], 4, [1, 2])) fails Mismatch {}
  expect summary.join(Summary.of([5, 6], 3, [1])) fails Mismatch {}
  expect summary.join(Summary.of([5, 6], 3, [2, 1])) fails Mismatch {}
  summary.push(0)
  expect_counts(summary, [1, 3, 2, 4, 0])
}

test "with no spacings there are no counts to mix up, so any lengths join" {
  var summary = Summary.of([1, 2], 3, [])
  summary.join(Summary.of([3], 4, []))
  expect summary.readings == 3
  expect summary.join(Summary.of([4], 3, [1])) fails Mismatch {}
}

expect "{Mismatch {}}" == "summaries can only be joined if they have the same length and spacings"
