// Each score stays within its range, even at its ends, where rounding matters.

import updown { Pattern, Summary, Ties }
import ./helpers { Level, ShortLength, even_mix, is_mostly_tied, tally_of }
import ./model { factorial }

test "entropy and distance are from 0 to 1" (a: [Level], b: [Level], length: ShortLength) {
  tally = tally_of(a, length)
  other = tally_of(b, length)
  if tally.entropy() is some(entropy) { expect 0.0 <= entropy <= 1.0 }
  if tally.distance(other) is some(distance) { expect 0.0 <= distance <= 1.0 }
  expect tally.distance(other) == other.distance(tally)
}

test "one group of each pattern scores 1, and one of every other pattern scores a bit less" {
  length = each(2..=7)
  all = even_mix(length)
  half = even_mix(length, stride: 2)
  bits = F64(Pattern.all(length).size).log2()
  expect all.tallies[0].missing() == :all_seen
  expect all.tallies[0].entropy() is some(even) and 1.0 - 1e-12 <= even <= 1.0
  expect half.tallies[0].entropy() is some(less) and (less * bits - (bits - 1.0)).abs() <= 1e-9
}

test "rounding doesn't lift an even mix above the most bits that there can be" {
  expect even_mix(5).tallies[0].entropy_bits() is some(bits) and bits <= F64(120).log2()
}

type Doublings = Int where 0 <= it <= 40

// Rounding matters where a score is at an end of its range, or nearly so. That's where a few other
// readings follow a great many of one pattern, or of all patterns equally.
test "no score leaves its range" (doublings: Doublings, others: [Level]) {
  length = each(2..=6)
  ramp = Summary.of(List.filled_by(length, i => i), length, [1])
  var summary = if each(true, false) { even_mix(length) } else { copy ramp }
  for _ in 0..doublings { summary.join(copy summary) }
  summary.extend(others.map(level => Int(level)))

  tally = summary.tallies[0]
  most_bits = F64(factorial(length)).log2()
  for ties in Ties.all {
    is_withheld = ties is :left_out and is_mostly_tied(tally)
    expect_up_to(tally.entropy_bits(ties), most_bits, is_withheld)
    expect_up_to(tally.entropy(ties), 1.0, is_withheld)
    expect_up_to(tally.distance(ramp.tallies[0], ties), 1.0, is_withheld)
  }

  expect_up_to(tally.time_asymmetry(), 1.0, is_mostly_tied(tally))
  expect tally.rise_balance() is some(balance) and -1.0 <= balance <= 1.0
}

fn expect_up_to(score: F64?, most: F64, is_withheld: Bool) {
  expect (score is none) == is_withheld
  if score is some(value) { expect 0.0 <= value <= most }
}
