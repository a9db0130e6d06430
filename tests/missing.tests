// When a pattern that hasn't occurred is called meaningful.

import random
import updown { Length, Odds, Pattern, Summary }
import /test/support/listing { listed }
import ./helpers { ShortLength, even_mix, tally_of }
import ./model { factorial }

fn ramp(size: Size) -> List<Int> { List.filled_by(size, i => i) }

test "missing patterns become meaningful at exactly the number of groups that's needed" {
  expect tally_of(ramp(0), 3).missing() == :too_early(152)
  expect tally_of(ramp(153), 3).missing() == :too_early(1)
  expect tally_of(ramp(154), 3).missing() == :meaningful(Pattern.all(3)[1..])
  expect tally_of(ramp(154), 3).missing(one_in: 1_000_000) == :too_early(163)
}

test "each missing pattern is listed once, in order, from the group that makes it meaningful" {
  length = each(2..=6)
  readings = tally_of(ramp(0), length).groups_needed() + length - 1
  expect tally_of(ramp(readings - 1), length).missing() == :too_early(1)
  expect tally_of(ramp(readings), length).missing() == :meaningful(Pattern.all(length)[1..])
}

test "longer groups need more readings" {
  needed = [2, 3, 4, 5, 6, 7, 8, 9, 10].map(length => tally_of(ramp(0), length).groups_needed())
  expect needed == [28, 152, 941, 7_140, 60_480, 568_008, 5_870_592, 66_298_176, 838_252_800]
}

test "a short series can show that nothing is missing" {
  expect tally_of([1, 2, 1], 2).missing() == :all_seen
}

test "ties aren't evidence" {
  expect tally_of(List.filled(1000, 5), 3).missing() == :too_early(152)
}

test "ties neither add to the evidence nor hide a missing pattern, at any spacing" {
  spacing = each(1, 2, 3, 40)
  var summary = Summary.of(List.filled(1000, 5), 2, [spacing])
  summary.push_gap()
  summary.extend(ramp(spacing + 27).reversed())
  expect summary.tallies[0].missing() == :too_early(1)

  summary.push(-1)
  expect summary.tallies[0].missing() is :meaningful(patterns) and "{patterns}" == "[01]"
}

// The README warns of this.
test "a wave's peaks and troughs are meaningfully missing if their groups are all tied" {
  wave = [0, 1, 2, 3, 4, 3, 2, 1]
  var summary = Summary.of(List.filled_by(119, i => wave[i % 8]), 3, [1])
  tally = summary.tallies[0]
  expect listed(tally) == "012: 45, 210: 43" and tally.tied_groups() == 29
  expect tally.groups_needed(one_in: 2) == 89 and tally.missing(one_in: 2) == :too_early(1)

  summary.push(1)
  expect summary.tallies[0].missing(one_in: 2) is :meaningful(patterns)
    and "{patterns}" == "[021, 102, 120, 201]"
}

test "readings that gaps keep out of every group aren't evidence" {
  places = List.filled_by(3000, i => if i % 3 == 0 { 0.0 / 0.0 } else { F64(i) })
  expect tally_of(places, 3).missing() == :too_early(152)
}

test "the logistic map never falls twice in a row" {
  var summary = Summary<F64>.new(3, [1, 5]), x = 0.4
  for _ in 0..1000 {
    summary.push(x)
    x = 4.0 * x * (1.0 - x)
  }

  expect summary.tallies[0].missing() is :meaningful(patterns) and "{patterns}" == "[210]"
  expect summary.tallies[1].missing() == :all_seen
}

// Groups can be dealt into `length` sets in which none overlap. This is the most that the chance
// can be, for noise, that one of those sets lacks one of the patterns.
fn risk_after(groups: Int, length: Length) -> F64 {
  patterns = F64(factorial(length))
  separate_groups = F64(groups) / F64(length)
  F64(length) * patterns * (1.0 - 1.0 / patterns).pow(separate_groups)
}

test "the number of groups that's needed meets the risk" (length: ShortLength, one_in: Odds) {
  expect risk_after(tally_of(ramp(0), length).groups_needed(one_in), length) <= 1.0 / F64(one_in)
}

test "the number of groups that's needed meets the risk at every length" {
  tally = tally_of(ramp(0), each(2..=10))

  // The margin is least just below a power of two.
  for bits in 2..=63 {
    for one_in in [1 << (bits - 1), Int.max_value() >> (63 - bits)] {
      expect risk_after(tally.groups_needed(one_in), tally.length) <= 1.0 / F64(one_in)
    }
  }
}

test "noise, with few ties or many, raises a false alarm at most once in 100 times" {
  length = each(2, 3, 4)
  levels = each(5, 1_000_000)
  var rng = random.new(1), false_alarms = 0
  for _ in 0..200 {
    var summary = Summary<Int>.new(length, [1])
    while summary.tallies[0].missing() is :too_early(_) { summary.push(rng.below(levels)) }
    if summary.tallies[0].missing() is :meaningful(_) { false_alarms += 1 }
  }

  expect false_alarms <= 2
}

// These two run out of time if any of their questions goes through all the patterns.
test "a monitor can ask after every reading, however many patterns there are" {
  var summary = Summary.of(ramp(9), 10, [1])
  needed = summary.tallies[0].groups_needed()
  rising = Pattern { length: 10, index: 0 }
  for groups in 1..=100_000 {
    summary.push(9 + groups)
    tally = summary.tallies[0]
    expect tally.missing() == :too_early(needed - groups) and tally.groups_needed() == needed
    expect tally.count(rising) == groups
    expect tally.untied_groups() == groups and tally.tied_groups() == 0
  }
}

test "a monitor can keep asking once every pattern has occurred" {
  var summary = even_mix(8)
  for reading in 0..2_000_000 {
    summary.push(reading)
    expect summary.tallies[0].missing() == :all_seen
  }
}
