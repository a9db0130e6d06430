// Entropy, distance, time asymmetry and rise balance, on known cases and by their symmetries.

import random
import updown { Summary, Tally }
import ./helpers { Level, ShortLength, is_mostly_tied, tally_of }

// Bandt and Pompe give 0.918 and 1.522 bits.
test "the published example has the published entropies" {
  series = [4, 7, 9, 10, 6, 11, 3]
  expect tally_of(series, 2).entropy_bits()?.to_fixed(6) == "0.918296"
  expect tally_of(series, 3).entropy_bits()?.to_fixed(6) == "1.521928"
  expect tally_of(series, 3).entropy()?.to_fixed(6) == "0.588762"
}

test "a ramp scores 0, an even mix scores 1, and noise nearly does" {
  expect tally_of([1, 2, 3, 4], 3).entropy()?.bits() == 0
  expect tally_of([1, 2, 1], 2).entropy() == 1.0

  var rng = random.new(1)
  expect tally_of(List.filled_by(10_000, _ => rng.float()), 4).entropy()?.to_fixed(2) == "1.00"
}

test "with no groups there are no scores" {
  tally = tally_of(List.filled(each(0, 2), 5), 3)
  expect tally.untied_groups() == 0 and tally.tied_groups() == 0
  expect_no_scores(tally)
}

test "a flat signal has only tied groups, and no scores" {
  tally = tally_of(List.filled(9, 5), 3)
  expect tally.untied_groups() == 0 and tally.tied_groups() == 7
  expect_no_scores(tally)
}

fn expect_no_scores(tally: Tally) {
  ramp = tally_of([1, 2, 3], 3)
  expect tally.shares() is none and tally.entropy() is none and tally.entropy_bits() is none
  expect tally.distance(ramp) is none and ramp.distance(tally) is none
  expect tally.time_asymmetry() is none and tally.rise_balance() is none
}

test "ties are scored only when the caller asks" {
  stairs = tally_of([3, 3, 2, 2, 1], 2)
  expect stairs.entropy() == 0.0 and stairs.entropy(:earlier_is_lower) == 1.0

  slope = tally_of([3, 2, 1], 2)
  expect stairs.distance(slope) == 0.0
  expect stairs.distance(slope, :earlier_is_lower) == 0.5
  expect slope.distance(stairs, :earlier_is_lower) == 0.5
}

// The README warns of this.
test "only the lively part of a signal is scored, until most of it is stuck" {
  var rng = random.new(1)
  lively = List.filled_by(1000, _ => rng.float())
  expect tally_of(lively + List.filled(900, 0.5), 3).entropy()?.to_fixed(1) == "1.0"

  stuck = tally_of(lively + List.filled(100_000, 0.5), 3)
  expect stuck.entropy() is none and stuck.entropy(:earlier_is_lower)?.to_fixed(1) == "0.0"
}

test "distance compares shares, whatever the sizes of the series" {
  ramp = tally_of([1, 2, 3], 2)
  expect ramp.distance(tally_of([5, 6, 7, 8, 9], 2)) == 0.0
  expect ramp.distance(tally_of([5, 6, 7, 8, 0], 2)) == 0.25
  expect ramp.distance(tally_of([9, 8], 2)) == 1.0
}

test "distance compares tallies of different spacings" {
  tallies = Summary.of([1, 11, 2, 12, 3], 2, [1, 2]).tallies
  expect tallies[0].distance(tallies[1]) == 0.5
}

test "a sawtooth is asymmetric in time, and a triangle wave isn't" {
  sawtooth = tally_of([0, 1, 2, 3, 0, 1, 2, 3, 0, 1], 3)
  expect sawtooth.time_asymmetry() == 1.0 and sawtooth.rise_balance() == 0.5

  triangle = tally_of([0, 1, 2, 3, 2, 1, 0], 3)
  expect triangle.time_asymmetry() == 0.0 and triangle.rise_balance() == 0.0
}

test "a series can be asymmetric though it rises as often as it falls" {
  zigzag = tally_of([0, 2, 1, 4, 3, 6], 3)
  expect zigzag.time_asymmetry() == 1.0 and zigzag.rise_balance() == 0.0
}

test "for pairs, asymmetry is the size of the balance" (levels: [Level]) {
  tally = tally_of(levels, 2)
  expect tally.time_asymmetry()
    == if is_mostly_tied(tally) { none } else { tally.rise_balance()?.abs() }
}

test "playing a series backward swaps its rises and falls" (levels: [Level], length: ShortLength) {
  forward = tally_of(levels, length)
  backward = tally_of(levels.reversed(), length)
  expect forward.time_asymmetry() == forward.distance(backward)
  expect forward.rise_balance() == backward.rise_balance().map(balance => -balance)
}

test "ties never make a palindrome look asymmetric" (levels: [Level], length: ShortLength) {
  tally = tally_of(levels + levels.reversed(), length)
  if tally.untied_groups() > 0 {
    expect tally.time_asymmetry() == if is_mostly_tied(tally) { none } else { some(0.0) }
    expect tally.rise_balance() == 0.0
  }
}
