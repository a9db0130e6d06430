// The order of a small group of readings, such as low, high, middle.

import ./definition {
  any_equal, equal_neighbors, factorial, index_of, is_below, is_equal, lehmer_code, unbroken,
}
import ./groups {
  index_stands_for_ranks, is_rankable, is_tied, ranks_of, ranks_rank_themselves, take_rank,
}

// The number of readings in a group. A tally has two counters for each of the length! patterns,
// which take 58 MB at a length of 10 and would take 639 MB at 11.
pub type Length = Int where 2 <= it <= 10

// The distance from one reading of a group to the next. No list can hold more than 2^48 readings.
pub type Spacing = Int where 1 <= it <= 1 << 48

// `index` is the pattern's position in `Pattern.all(length)`.
pub data Pattern { length: Length, index: Int } where 0 <= index < pattern_count(length)

// Prints the ranks, so that low, high, middle is 021.
pub Pattern is Shown {
  fn text(self) -> Text { @ranks().map(rank => "{rank}").join("") }
}

// The number of orders that a group can be in, which is the factorial of its length.
pub table pattern_count(length: Length) -> Int {
  2  => 2
  3  => 6
  4  => 24
  5  => 120
  6  => 720
  7  => 5_040
  8  => 40_320
  9  => 362_880
  10 => 3_628_800
}

claim every length: Length { pattern_count(length) == factorial(length) }

// Returns the pattern of an example, such as [1, 9, 5] for low, high, middle. It returns none if
// two values are equal, if one is NaN, or if their number isn't a Length.
pub fn Pattern.like<T: Ordered>(example: [T]) -> Pattern? {
  spec group = unbroken(example)

  claim (result is not none)
    == (2 <= group.size <= 10 and is_rankable(group) and not is_tied(group))
  claim if result is some(pattern) { pattern.ranks() == ranks_of(group) } by {
    if result is some(pattern) { index_stands_for_ranks(group, pattern.ranks()) }
  }

  length = try Length.of(example.size)
  if example.any(value => is_unordered(value)) or has_tie(example, length, 1) { return none }
  Pattern { length, index: pattern_index(example, length, 1) }
}

// Lists the patterns of one length in dictionary order, from always rising to always falling.
pub fn Pattern.all(length: Length) -> List<Pattern> {
  List.filled_by(pattern_count(length), index => Pattern { length, index })
}

// Returns the rank of each reading, from the earliest to the latest. The lowest has rank 0.
pub fn Pattern.ranks(self) -> List<Int> {
  claim never panics
  claim terminates
  claim is_permutation(result, range_list(0, @length))
  claim index_of(unbroken(result)) == @index

  var unused = List.filled_by(@length, rank => rank), ranks = List<Int>()
  var place_value = pattern_count(@length)
  for choices in reverse 1..=@length {
    invariant ranks.size + unused.size == @length and unused.size == choices
    invariant place_value == factorial(unused.size)

    // The unused ranks stay in order, so each digit is the number of later ranks below its own.
    invariant every j in 0..unused.size {
      every i in 0..j { unused[i] < unused[j] }
    }

    invariant is_permutation(ranks + unused, range_list(0, @length))
    invariant lehmer_code(unbroken(ranks + unused), @length, 1, ranks.size) == @index / place_value

    place_value /= choices
    prove place_value == factorial(choices - 1)
    proof take_rank(ranks, unused, @index / place_value % choices)
    prove @index / place_value / choices == @index / (place_value * choices)
    ranks.push(unused.remove(@index / place_value % choices))
  }

  ranks
}

// Returns the pattern that the same readings have when time runs backward.
pub fn Pattern.reversed(self) -> Pattern {
  claim result.ranks() == @ranks().reversed() by {
    ranks_rank_themselves(@ranks().reversed())
    index_stands_for_ranks(unbroken(@ranks().reversed()), result.ranks())
  }

  Pattern { length: @length, index: pattern_index(@ranks().reversed(), @length, 1) }
}

// Returns how many of the steps from one reading to the next go up.
pub fn Pattern.rises(self) -> Int {
  claim never panics
  claim terminates
  claim result == range_list(1, @length).count(i => @ranks()[i - 1] < @ranks()[i])

  ranks = @ranks()
  var rises = 0
  for i in 1..ranks.size { rises += Int(ranks[i - 1] < ranks[i]) }
  rises
}

// A NaN isn't below, above or equal to anything, even itself, so it has no rank.
pub fn is_unordered<T: Ordered>(value: T) -> Bool { value != value }

// Returns the index of the pattern of the group that a stretch spans. Of two equal readings, the
// earlier is taken as the lower. The index is the group's Lehmer code, which has a digit for each
// reading that says how many later ones are below it.
pub fn pattern_index<T: Ordered>(stretch: [T], length: Length, spacing: Spacing) -> Int {
  require (length - 1) * spacing < stretch.size
  claim result == lehmer_code(unbroken(stretch), length, spacing, length)

  var index = 0
  for i in 0..length {
    var below = 0
    for j in i + 1..length {
      invariant below
        == range_list(i + 1, j).count(k => is_below(unbroken(stretch), k * spacing, i * spacing))

      below += Int(stretch[j * spacing] < stretch[i * spacing])
    }

    index = index * (length - i) + below
  }

  index
}

// Says whether the group that a stretch spans has two equal readings.
pub fn has_tie<T: Ordered>(stretch: [T], length: Length, spacing: Spacing) -> Bool {
  require (length - 1) * spacing < stretch.size
  claim result == any_equal(unbroken(stretch), length, spacing)

  for i in 0..length {
    for j in i + 1..length {
      if stretch[j * spacing] == stretch[i * spacing] { return true }
    }
  }

  false
}

// Returns how many steps of the group that a stretch spans are between equal readings.
pub fn count_flat_steps<T: Ordered>(stretch: [T], length: Length, spacing: Spacing) -> Int {
  require (length - 1) * spacing < stretch.size
  claim result == equal_neighbors(unbroken(stretch), length, spacing)

  var flat = 0
  for i in 1..length {
    flat += Int(stretch[i * spacing] == stretch[(i - 1) * spacing])
  }

  flat
}
