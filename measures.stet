// Scores that are worked out from a tally. Each is none if there are no groups to base it on.
// Entropy, distance and asymmetry are also none if most groups would be left out for their ties.

part of tally

// Returns the permutation entropy, from 0 if all groups have one pattern to 1 if every pattern is
// equally common. It reads low until there are many more groups than patterns. It's none if most
// groups are tied, unless the caller asks to rank ties.
pub fn Tally.entropy(self, ties: Ties = :left_out) -> F64? {
  claim (result is not none) == @has_score(ties)

  try @entropy_bits(ties) / most_bits(@length)
}

// Returns the permutation entropy in bits, from 0 to log2(length!). It's none when `entropy` is.
pub fn Tally.entropy_bits(self, ties: Ties = :left_out) -> F64? {
  claim (result is not none) == @has_score(ties)

  if @leaves_out_most(ties) { return none }
  shares = try @shares(ties)
  bits = shares.sum(share => if share > 0.0 { share * (1.0 / share).log2() } else { 0.0 })

  // Rounding can leave equal counts a hair above the most.
  min(bits, most_bits(@length))
}

// The entropy when every pattern is equally common.
fn most_bits(length: Length) -> F64 { F64(pattern_count(length)).log2() }

// Says how far apart two mixes of patterns of one length are, from 0 if each pattern has the same
// share of both to 1 if they have none in common. This is the total variation distance. It's none
// if most groups of either are tied, unless the caller asks to rank ties.
pub fn Tally.distance(self, other: Tally, ties: Ties = :left_out) -> F64? {
  require other.length == @length
  claim (result is not none) == (@has_score(ties) and other.has_score(ties))

  if @leaves_out_most(ties) or other.leaves_out_most(ties) { return none }
  distance_between(@counts(ties), other.counts(ties))
}

// Returns the distance between the series and itself played backward. It's 0 if every pattern is as
// common as its reverse, and 1 if no pattern's reverse ever occurs. Chance alone gives noise about
// 0.56 * sqrt(length! / untied groups), within the limits that README.md gives. Groups with ties
// are left out, and it's none if that's most of them.
pub fn Tally.time_asymmetry(self) -> F64? {
  claim (result is not none) == @has_score(:left_out)

  if @leaves_out_most(:left_out) { return none }
  counts = @counts()
  distance_between(counts, played_backward(counts, @length))
}

// Nobody can know how tied readings would have ranked, so a few untied groups can't speak for them.
fn Tally.leaves_out_most(self, ties: Ties) -> Bool {
  ties is :left_out and @tied_groups() > @untied_groups()
}

// Returns the counts that the same groups have when time runs backward.
fn played_backward(counts: [Int], length: Length) -> List<Int> {
  claim if counts.sum() > 0 { result.sum() > 0 }

  var backward = List.filled(counts.size, 0)
  for index, count in counts {
    invariant every each in backward { each >= 0 }
    invariant if counts[..index].sum() > 0 {
      any each in backward { each > 0 }
    }

    // This only saves time, since reversing a pattern is slow and most may never occur.
    if count > 0 { backward[Pattern { length, index }.reversed().index] = count }
  }

  backward
}

// Returns the share of the steps within groups that rise, less the share that fall, from -1 to 1.
// It's positive for a series that climbs slowly and drops quickly. The steps of tied groups count
// too, except for the flat ones. It's none if no step rises or falls.
pub fn Tally.rise_balance(self) -> F64? {
  claim is_balance(
    result,
    pattern_rises(@untied, @length) + pattern_rises(@tied, @length) - @flat_steps,
    (@untied.sum() + @tied.sum()) * (@length - 1) - @flat_steps,
  )

  moves = (@untied_groups() + @tied_groups()) * (@length - 1) - @flat_steps
  if moves == 0 { return none }

  // A tied group's pattern shows each of its flat steps as a rise.
  rises = count_rises(@untied, @length) + count_rises(@tied, @length) - @flat_steps
  falls = moves - rises
  F64(rises - falls) / F64(moves)
}

// Returns the rises of every pattern, as many times over as it was counted.
fn count_rises(counts: [Size], length: Length) -> Int {
  require counts.size == pattern_count(length)
  claim result == pattern_rises(counts, length)

  var rises = 0
  for index, count in counts {
    // This only saves time, since finding a pattern's rises is slow and most may never occur.
    if count > 0 { rises += Pattern { length, index }.rises() * count }
  }

  rises
}

// Returns the fraction of the groups that had each pattern, in the order of `Pattern.all`.
pub fn Tally.shares(self, ties: Ties = :left_out) -> List<F64>? {
  spec groups = @counts(ties).sum()

  claim (result is none) == (groups == 0)
  claim if result is some(shares) {
    shares.size == @untied.size
      and every index, count in @counts(ties) { identical(shares[index], F64(count) / F64(groups)) }
  }

  counts = @counts(ties)
  total = counts.sum()
  if total == 0 { return none }
  counts.map(count => F64(count) / F64(total))
}

// The shares are put over a common denominator, so that only the last step rounds.
fn distance_between(ours: [Int], theirs: [Int]) -> F64? {
  require ours.size == theirs.size
  claim (result is none) == (ours.sum() == 0 or theirs.sum() == 0)

  our_total = i128(ours.sum())
  their_total = i128(theirs.sum())
  if our_total == 0 or their_total == 0 { return none }

  var excess: i128 = 0
  for index, count in ours {
    excess += max(count * their_total - theirs[index] * our_total, 0)
  }

  F64(excess) / F64(our_total * their_total)
}

// Whether a tally has any groups, and at least half of them would be in a score.
spec fn Tally.has_score(self, ties: Ties) -> Bool {
  @untied.sum() + @tied.sum() > 0 and (ties is :earlier_is_lower or @untied.sum() >= @tied.sum())
}

// Whether a score is the share of some steps that rise, less the share that don't.
pub spec fn is_balance(score: F64?, rises: Int, steps: Int) -> Bool {
  if steps == 0 { return score is none }
  lead = rises - (steps - rises)
  0 < steps <= Int.max_value()
    and Int.min_value() <= lead <= Int.max_value()
    and identical(score, some(F64(lead) / F64(steps)))
}
