// Which groups a summary counts, and under which patterns.

import sim
import tasks
import updown { Pattern, Summary }
import ./helpers { Level, ShortLength, ShortSpacing, expect_counts, grade_of, tally_of }

// This series and its counts are from Bandt and Pompe's paper of 2002.
test "the published example has the published counts" {
  series = [4, 7, 9, 10, 6, 11, 3]
  expect Summary.of(series, 2, [1]).tallies[0].counts() == [4, 2]

  tally = Summary.of(series, 3, [1]).tallies[0]
  expect tally.counts() == [2, 0, 1, 2, 0, 0]
  expect Pattern.like([9, 10, 6]) is some(peak) and tally.count(peak) == 2
}

test "each spacing has its own counts" {
  summary = Summary.of([1, 11, 2, 12, 3, 13], 3, [2, 1, 3])
  expect summary.tallies.map(tally => tally.spacing) == [2, 1, 3]
  expect summary.at_spacing(1)?.counts() == [0, 2, 2, 0, 0, 0]
  expect summary.at_spacing(2)?.counts() == [2, 0, 0, 0, 0, 0]
  expect summary.at_spacing(3)?.counts() == [0, 0, 0, 0, 0, 0]
  expect summary.at_spacing(4) is none
}

test "a flat signal only rises if the caller asks for that rule" {
  tally = Summary.of([5, 5, 5, 5], 3, [1]).tallies[0]
  expect tally.untied_groups() == 0 and tally.tied_groups() == 2
  expect tally.counts() == [0, 0, 0, 0, 0, 0]
  expect tally.counts(:earlier_is_lower) == [2, 0, 0, 0, 0, 0]
}

test "zero ties with negative zero" { expect tally_of([-0.0, 0.0, -0.0], 2).tied_groups() == 2 }

test "spacings may be absent, repeated or wider than any series" {
  expect Summary.of([1, 2, 3], 2, []).tallies.is_empty()
  expect Summary.of([1, 2, 3], 2, [1, 1, 1 << 48]).tallies.map(t => t.untied_groups()) == [2, 2, 0]
}

test "counts match the model" (levels: [Level], length: ShortLength, spacing: ShortSpacing) {
  values = levels.map(level => Int(level))
  expect_counts(Summary.of(values, length, [1, spacing]), values.map(value => some(value)))
}

test "an increasing transformation changes no count" (
  levels: [Level],
  steps: [u8; 16],
  length: ShortLength,
) {
  tallies = Summary.of(levels.map(level => Int(level)), length, [1, 2]).tallies

  stretched = levels.map(level => steps[..level].sum(step => Int(step) + 1) - 1000)
  expect Summary.of(stretched, length, [1, 2]).tallies == tallies
  expect Summary.of(levels.map(level => F64(level).exp()), length, [1, 2]).tallies == tallies
  expect Summary.of(levels.map(level => level.zero_pad(2)), length, [1, 2]).tallies == tallies

  grades = levels.map(grade_of)
  expect Summary.of(grades, length, [1, 2]).tallies == tallies
}

data Sample { gear: Int, speed: F64 }

// The README suggests this for a type that can't be a reading.
test "a tuple can stand in for a record, and ranks by one field after another" {
  samples = [
    Sample { gear: 1, speed: 9.0 },
    Sample { gear: 2, speed: 4.0 },
    Sample { gear: 2, speed: 3.0 },
  ]

  expect "{tally_of(samples.map(sample => (sample.gear, sample.speed)), 3).seen()}" == "[021]"
}

test "the smallest and largest readings are only compared" {
  ints = [Int.min_value(), Int.max_value(), Int.max_value() - 1, Int.min_value() + 1]
  floats = [-F64.max_value(), F64.infinity(), F64.max_value(), F64.from_bits(1)]
  expect "{tally_of(ints, 4).seen()}" == "[0321]" and tally_of(floats, 4) == tally_of(ints, 4)
}

test "a pattern or a tally of another length panics" {
  sim.allow_panics(2)
  tally = tally_of([1, 2, 3], 3)
  expect tasks.isolated(() => tally.count(Pattern.all(2)[0])) fails tasks.StopReport { .. }
  expect tasks.isolated(() => tally.distance(tally_of([1, 2], 2))) fails tasks.StopReport { .. }
}
