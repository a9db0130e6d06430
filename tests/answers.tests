// Compares all that a tally says with what the model's counts give, at every length. The checks
// visit only the patterns that occur, since there are millions of others at the longest.

import random
import updown { Length, Pattern, Spacing, Tally, Ties }
import ./helpers { Level, ShortLength, ShortSpacing, summarize, with_gaps }
import ./model {
  Counts, counts_to_score, distance, entropy_in_base, factorial, model_balance, model_counts, total,
}

test "a tally's answers match the model" (
  levels: [Level],
  other_levels: [Level],
  length: ShortLength,
  spacing: ShortSpacing,
) {
  expect_answers(with_gaps(levels), with_gaps(other_levels), length, spacing)
}

test "a tally's answers match the model at every length, and at narrow and wide spacings" {
  expect_answers(wandering(1), wandering(2), each(2..=10), each(1, 2, 3, 7, 50))
}

// A climb with noise, which has two gaps. At every length some of its patterns repeat, some have
// their reverse, and some only occur in groups with ties.
fn wandering(seed: Int) -> List<Int?> {
  var rng = random.new(seed)
  climb = List.filled_by(600, i => some(i + rng.below(1 + i / 10)))
  climb + [none] + climb[..400].reversed() + [none] + climb[200..]
}

fn expect_answers(places: [Int?], others: [Int?], length: Length, spacing: Spacing) {
  tally = summarize(places, length, [spacing]).tallies[0]
  other = summarize(others, length, [spacing]).tallies[0]
  for ties in Ties.all {
    expect_shares(tally, model_counts(places, length, spacing, ties), ties)
    counts = counts_to_score(places, length, spacing, ties)
    other_counts = counts_to_score(others, length, spacing, ties)
    expect_close(tally.entropy_bits(ties), entropy_in_base(2.0, counts))
    expect_close(tally.entropy(ties), entropy_in_base(F64(factorial(length)), counts))
    expect_close(tally.distance(other, ties), distance(counts, other_counts))
  }

  untied = model_counts(places, length, spacing, :left_out)
  all = model_counts(places, length, spacing, :earlier_is_lower)
  expect tally.untied_groups() == total(untied)
  expect tally.tied_groups() == total(all) - total(untied)
  expect tally.seen().map(pattern => pattern.ranks()) == untied.keys().sorted()
  expect tally.rise_balance() == model_balance(places, length, spacing)

  forward = counts_to_score(places, length, spacing, :left_out)
  backward = counts_to_score(places.reversed(), length, spacing, :left_out)
  expect_close(tally.time_asymmetry(), distance(forward, backward))
}

fn expect_shares(tally: Tally, expected: Counts, ties: Ties) {
  counts = tally.counts(ties)
  expect counts.size == factorial(tally.length) and counts.count(n => n != 0) == expected.size

  shares = tally.shares(ties) else {
    expect expected.is_empty()
    return
  }

  expect shares.size == counts.size and shares.count(share => share != 0.0) == expected.size
  groups = total(expected)
  for ranks, count in expected {
    pattern = Pattern.like(ranks) else panic("ranks all differ")
    expect tally.count(pattern, ties) == count and counts[pattern.index] == count
    expect shares[pattern.index] == F64(count) / F64(groups)
  }
}

// The model adds its floats in another order, so the last few bits may differ.
fn expect_close(score: F64?, expected: F64?) {
  expect (score is none) == (expected is none)
  if score is some(a) and expected is some(b) { expect (a - b).abs() <= 1e-12 }
}
