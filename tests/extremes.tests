import sim
import tasks
import updown { Mismatch, Pattern, Summary, Ties }
import ./helpers { Level, even_mix, is_mostly_tied, tally_of }
import ./model { factorial }

// Each doubling adds a copy of the whole series after a gap.
fn doubled(values: [Int], times: Int) -> Summary<Int> {
  var summary = Summary.of(values, 3, [1])
  summary.push_gap()
  for _ in 0..times { summary.join(copy summary) }
  summary
}

test "the scores are the same with nearly as many readings as a summary can count" {
  series = [4, 7, 9, 10, 6, 11, 3, 3]
  small = tally_of(series, 3)
  large = doubled(series, 52).tallies[0]
  expect large.untied_groups() == 5 << 52 and large.tied_groups() == 1 << 52
  expect large.shares() == small.shares() and large.entropy() == small.entropy()
  expect large.rise_balance() == 3.0 / 11.0 and large.time_asymmetry() == 1.0
  expect large.distance(small) == 0.0
  expect large.distance(doubled([1, 2, 3], 52).tallies[0]) == 0.6
  expect large.missing(Int.max_value()) is :meaningful(patterns)
    and "{patterns}" == "[021, 201, 210]"
}

test "a summary can have more flat steps than it can have readings" {
  summary = doubled([3, 4] + List.filled(13, 5) + [0], 52)
  expect summary.readings == 1 << 56 and summary.tallies[0].rise_balance() == 0.5
}

test "two million readings have their known counts, in one pass or in chunks" {
  // A spacing of 4,001 is one more than a whole number of cycles, so it sees the same shapes as 1.
  sawtooth = List.filled_by(2_000_002, i => i % 4)
  one_pass = Summary.of(sawtooth, 3, [1, 4_001])
  expect one_pass.tallies[0].counts() == [1_000_000, 0, 0, 500_000, 500_000, 0]
  expect one_pass.tallies[1].counts() == [996_000, 0, 0, 498_000, 498_000, 0]

  var joined = Summary<Int>.new(3, [1, 4_001])
  for chunk in sawtooth.chunks(70_001) { joined.join(Summary.of(chunk, 3, [1, 4_001])) }
  expect joined.tallies == one_pass.tallies
}

test "a pattern that's one in a billion still counts" {
  var summary = doubled([1, 2, 3], 30)
  summary.extend([3, 2, 1])
  tally = summary.tallies[0]
  expect "{tally.seen()}" == "[012, 210]"
  expect tally.missing() == :meaningful(Pattern.all(3)[1..5])

  // This is (30 + 1 / ln 2) / 2^30, to seven figures.
  expect tally.entropy_bits() is some(bits) and (bits - 2.928329e-8).abs() <= 1e-14
}

test "more readings than can be counted panic, and don't wrap" {
  sim.allow_panics(1)
  expect tasks.isolated(() => doubled([1, 2, 3], 64).readings) fails tasks.StopReport { .. }
}

test "a pattern or a tally of another length panics" {
  sim.allow_panics(2)
  tally = tally_of([1, 2, 3], 3)
  expect tasks.isolated(() => tally.count(Pattern.all(2)[0])) fails tasks.StopReport { .. }
  expect tasks.isolated(() => tally.distance(tally_of([1, 2], 2))) fails tasks.StopReport { .. }
}

test "one group of each pattern scores 1, and one of every other pattern scores a bit less" {
  length = each(2..=7)
  all = even_mix(length)
  half = even_mix(length, stride: 2)
  bits = F64(Pattern.all(length).size).log2()
  expect all.tallies[0].missing() == :all_seen
  expect all.tallies[0].entropy() is some(even) and 1.0 - 1e-12 <= even <= 1.0
  expect half.tallies[0].entropy() is some(less) and (less * bits - (bits - 1.0)).abs() <= 1e-9
}

test "rounding doesn't lift an even mix above the most bits that there can be" {
  expect even_mix(5).tallies[0].entropy_bits() is some(bits) and bits <= F64(120).log2()
}

type Doublings = Int where 0 <= it <= 40

// Rounding matters where a score is at an end of its range, or nearly so. That's where a few other
// readings follow a great many of one pattern, or of all patterns equally.
test "no score leaves its range" (doublings: Doublings, others: [Level]) {
  length = each(2..=6)
  ramp = Summary.of(List.filled_by(length, i => i), length, [1])
  var summary = if each(true, false) { even_mix(length) } else { copy ramp }
  for _ in 0..doublings { summary.join(copy summary) }
  summary.extend(others.map(level => Int(level)))

  tally = summary.tallies[0]
  most_bits = F64(factorial(length)).log2()
  for ties in Ties.all {
    is_withheld = ties is :left_out and is_mostly_tied(tally)
    expect_up_to(tally.entropy_bits(ties), most_bits, is_withheld)
    expect_up_to(tally.entropy(ties), 1.0, is_withheld)
    expect_up_to(tally.distance(ramp.tallies[0], ties), 1.0, is_withheld)
  }

  expect_up_to(tally.time_asymmetry(), 1.0, is_mostly_tied(tally))
  expect tally.rise_balance() is some(balance) and -1.0 <= balance <= 1.0
}

fn expect_up_to(score: F64?, most: F64, is_withheld: Bool) {
  expect (score is none) == is_withheld
  if score is some(value) { expect 0.0 <= value <= most }
}

test "the smallest and largest readings are only compared" {
  ints = [Int.min_value(), Int.max_value(), Int.max_value() - 1, Int.min_value() + 1]
  floats = [-F64.max_value(), F64.infinity(), F64.max_value(), F64.from_bits(1)]
  expect "{tally_of(ints, 4).seen()}" == "[0321]" and tally_of(floats, 4) == tally_of(ints, 4)
}

test "zero ties with negative zero, and a value that holds a NaN is a gap" {
  expect tally_of([-0.0, 0.0, -0.0], 2).tied_groups() == 2

  summary = Summary.of([(1, 0.0), (2, 0.0 / 0.0), (3, 0.0), (4, 0.0)], 2, [1])
  expect summary.gaps == 1 and summary.tallies[0].counts(:earlier_is_lower) == [1, 0]
}

test "with no spacings there are no counts to mix up, so any lengths join" {
  var summary = Summary.of([1, 2], 3, [])
  summary.join(Summary.of([3], 4, []))
  expect summary.readings == 3
  expect summary.join(Summary.of([4], 3, [1])) fails Mismatch {}
}
