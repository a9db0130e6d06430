// The scores of readings that are rounded or stuck, so that many of their groups are tied.

import updown { Summary }
import ./model { summarize, tally_of }

// A climb that's too slow to change each reading, and then a quick drop, 100 times over.
fn coarse_sawtooth() -> List<Int> {
  tooth = List.filled_by(24, i => i / 2) + [8, 5, 2]
  List.filled(100, tooth).flat_map(values => values)
}

test "a coarse slow climb with a quick drop has a positive balance" {
  expect tally_of(coarse_sawtooth(), 3).rise_balance() == 1403.0 / 2997.0
  expect tally_of(coarse_sawtooth(), 2).rise_balance() == 701.0 / 1499.0
}

test "a series with only tied groups has a balance, in one pass or in chunks" {
  tally = tally_of([1, 1, 2, 2, 3, 3, 0], 3)
  expect tally.untied_groups() == 0 and tally.rise_balance() == 0.6

  var joined = Summary.of([1, 1, 2], 3, [1])
  joined.join(Summary.of([2], 3, [1]))
  joined.join(Summary.of([3, 3, 0], 3, [1]))
  expect joined.tallies[0].rise_balance() == 0.6
}

test "only a step between equal readings is flat" {
  expect tally_of([1, 2, 1], 3).rise_balance() == 0.0
  expect tally_of([5, 5, 5, 5], 3).rise_balance() is none
  expect tally_of([-0.0, 0.0, -0.0, -1.0], 3).rise_balance() == -1.0
}

test "the steps of a tied group are a spacing long, and none crosses a gap" {
  tally = summarize([1, 9, 1, 8, 2, 8, none, 7, 0, 7, 0, 3], 3, [2]).tallies[0]
  expect tally.tied_groups() == 3 and tally.rise_balance() == -1.0 / 3.0
}
