// Summaries with billions of groups or more, up to the most readings that one can count.

import sim
import tasks
import updown { Pattern, Summary }
import ./helpers { tally_of }

// Each doubling adds a copy of the whole series after a gap.
fn doubled(values: [Int], times: Int) -> Summary<Int> {
  var summary = Summary.of(values, 3, [1])
  summary.push_gap()
  for _ in 0..times { summary.join(copy summary) }
  summary
}

test "the scores are the same with nearly as many readings as a summary can count" {
  series = [4, 7, 9, 10, 6, 11, 3, 3]
  small = tally_of(series, 3)
  large = doubled(series, 52).tallies[0]
  expect large.untied_groups() == 5 << 52 and large.tied_groups() == 1 << 52
  expect large.shares() == small.shares() and large.entropy() == small.entropy()
  expect large.rise_balance() == 3.0 / 11.0 and large.time_asymmetry() == 1.0
  expect large.distance(small) == 0.0
  expect large.distance(doubled([1, 2, 3], 52).tallies[0]) == 0.6
  expect large.missing(Int.max_value()) is :meaningful(patterns)
    and "{patterns}" == "[021, 201, 210]"
}

test "a summary can have more flat steps than it can have readings" {
  summary = doubled([3, 4] + List.filled(13, 5) + [0], 52)
  expect summary.readings == 1 << 56 and summary.tallies[0].rise_balance() == 0.5
}

test "a pattern that's one in a billion still counts" {
  var summary = doubled([1, 2, 3], 30)
  summary.extend([3, 2, 1])
  tally = summary.tallies[0]
  expect "{tally.seen()}" == "[012, 210]"
  expect tally.missing() == :meaningful(Pattern.all(3)[1..5])

  // This is (30 + 1 / ln 2) / 2^30, to seven figures.
  expect tally.entropy_bits() is some(bits) and (bits - 2.928329e-8).abs() <= 1e-14
}

test "more readings than can be counted panic, and don't wrap" {
  sim.allow_panics(1)
  expect tasks.isolated(() => doubled([1, 2, 3], 64).readings) fails tasks.StopReport { .. }
}
