// The scores of readings that are rounded or stuck, so that many of their groups are tied.

import updown { Summary }
import ./helpers { summarize, tally_of }

// A climb that's too slow to change each reading, and then a quick drop, 100 times over.
fn coarse_sawtooth() -> List<Int> {
  tooth = List.filled_by(24, i => i / 2) + [8, 5, 2]
  List.filled(100, tooth).flat_map(values => values)
}

test "a coarse slow climb with a quick drop has a positive balance" {
  expect tally_of(coarse_sawtooth(), 3).rise_balance() == 1403.0 / 2997.0
  expect tally_of(coarse_sawtooth(), 2).rise_balance() == 701.0 / 1499.0
}

test "a series with only tied groups has a balance, in one pass or in chunks" {
  tally = tally_of([1, 1, 2, 2, 3, 3, 0], 3)
  expect tally.untied_groups() == 0 and tally.rise_balance() == 0.6

  var joined = Summary.of([1, 1, 2], 3, [1])
  joined.join(Summary.of([2], 3, [1]))
  joined.join(Summary.of([3, 3, 0], 3, [1]))
  expect joined.tallies[0].rise_balance() == 0.6
}

test "readings with only two values tie in every group of three" {
  tally = tally_of([false, true, true, false, true, true], 3)
  expect tally.untied_groups() == 0 and tally.tied_groups() == 4
  expect tally.entropy() is none and tally.rise_balance() == 0.2
  expect tally.counts(:earlier_is_lower) == [2, 0, 1, 1, 0, 0]
}

test "only a step between equal readings is flat" {
  expect tally_of([1, 2, 1], 3).rise_balance() == 0.0
  expect tally_of([5, 5, 5, 5], 3).rise_balance() is none
  expect tally_of([-0.0, 0.0, -0.0, -1.0], 3).rise_balance() == -1.0
}

test "the steps of a tied group are a spacing long, and none crosses a gap" {
  tally = summarize([1, 9, 1, 8, 2, 8, none, 7, 0, 7, 0, 3], 3, [2]).tallies[0]
  expect tally.tied_groups() == 3 and tally.rise_balance() == -1.0 / 3.0
}

test "a coarse slow climb has no entropy or asymmetry at a length where most groups tie" {
  tally = tally_of(coarse_sawtooth(), 3)
  expect tally.untied_groups() == 299 and tally.tied_groups() == 2399
  expect tally.entropy() is none and tally.time_asymmetry() is none
  expect tally_of(coarse_sawtooth(), 2).entropy()?.to_fixed(3) == "0.836"
}

test "scores are given while no more than half of the groups are tied" {
  var summary = Summary.of([1, 2, 3], 3, [1])
  for (reading, is_scored) in [(3, true), (3, false), (4, false), (5, false), (6, true)] {
    summary.push(reading)
    tally = summary.tallies[0]
    expect tally.rise_balance() == 1.0
    if is_scored {
      expect tally.entropy() == 0.0 and tally.time_asymmetry() == 1.0
    } else {
      expect tally.entropy() is none and tally.time_asymmetry() is none
    }
  }
}

test "a sensor that sticks loses its scores, and keeps its counts and its balance" {
  var summary = Summary.of([1, 2, 6, 5, 4, 8, 3, 7], 3, [1])
  expect summary.tallies[0].entropy()?.to_fixed(12) == "1.000000000000"

  summary.extend(List.filled(1000, 7))
  tally = summary.tallies[0]
  expect tally.entropy() is none and tally.entropy_bits() is none and tally.time_asymmetry() is none
  expect tally.entropy(:earlier_is_lower)?.to_fixed(3) == "0.022"
  expect tally.rise_balance() == 1.0 / 13.0
  expect tally.counts() == [1, 1, 1, 1, 1, 1] and tally.shares() == List.filled(6, 1.0 / 6.0)
  expect tally.seen().size == 6 and tally.missing() == :all_seen
}

test "there's no distance if either tally is mostly tied" {
  lively = tally_of([4, 7, 9, 10, 6, 11, 3], 3)
  expect lively.distance(tally_of([1, 2, 3, 3], 3)) == 0.6

  stuck = tally_of([1, 2, 3, 3, 3], 3)
  expect lively.distance(stuck) is none and stuck.distance(lively) is none
  expect lively.distance(stuck, :earlier_is_lower) == 0.6
  expect stuck.distance(lively, :earlier_is_lower) == 0.6
}

test "each spacing is judged by its own tally" {
  tallies = Summary.of(List.filled_by(30, i => i / 3), 2, [1, 3]).tallies
  expect tallies[0].untied_groups() == 9 and tallies[0].entropy() is none
  expect tallies[1].entropy() == 0.0
}
