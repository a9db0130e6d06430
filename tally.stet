// The counts of each pattern at one spacing.

part measures, missing, proofs/tally

import ./definition {
  Feature, Shape, factorial, index_of, occurrences, occurrences_across, occurrences_cut,
  pattern_rises, unbroken,
}
import ./groups {
  counts_add_up, falls_in, flat_steps_are_of_ties, flat_steps_in, groups_are_rankable, groups_of,
  index_in_range, is_tied, occurrences_are_groups, rises_add_up, rises_below_all, rises_in,
  steps_add_up,
}
import ./pattern {
  Length, Pattern, Spacing, count_flat_steps, has_tie, pattern_count, pattern_index,
}
import ./series { has_no_nan }

// What to make of a group in which two readings are equal. `earlier_is_lower` is the rule of Bandt
// and Pompe and of most other packages, under which a flat signal is always rising.
pub type Ties = left_out | earlier_is_lower

// Each list has a count for every pattern, by its index. A group with a tie is counted in `tied`,
// under the pattern that it has if the earlier of two equal readings is the lower.
pub type Tally {
  pub readonly length: Length,
  pub readonly spacing: Spacing,
  untied: List<Size>,
  tied: List<Size>,
  // The steps of all the groups that are between equal readings, which a pattern doesn't show. A
  // group can have several, so they may not fit in a Size.
  flat_steps: Int,
  // These are kept up to date, so that a question doesn't have to go through every pattern.
  untied_total: Size,
  tied_total: Size,
  unseen_patterns: Size,
} where untied.size == pattern_count(length) and tied.size == untied.size
  claim @untied_total == @untied.sum() and @tied_total == @tied.sum()
  claim @flat_steps <= @tied_total * (@length - 1)
  claim @unseen_patterns == @untied.count(count => count == 0)

Tally is Equal

// Users of the package can call any `pub` method of a Tally, so those that make or change one are
// `internal`.

internal fn Tally.new(length: Length, spacing: Spacing) -> Tally {
  claim result.length == length and result.spacing == spacing
  claim every feature: Feature { result.recorded(feature) == 0 }

  zeros = List.filled(pattern_count(length), Size(0))
  Tally {
    length,
    spacing,
    untied: zeros,
    tied: zeros,
    flat_steps: 0,
    untied_total: 0,
    tied_total: 0,
    unseen_patterns: zeros.size,
  }
}

// The distance from a group's first reading to its last.
pub fn Tally.span(self) -> Int { (@length - 1) * @spacing }

// Counts the group that a stretch spans.
internal fn Tally.record<T: Ordered>(edit self, stretch: [T]) {
  require stretch.size == @span() + 1
  claim @length == old @length and @spacing == old @spacing
  claim every feature: Feature {
    @recorded(feature)
      == (old self).recorded(feature) + occurrences(unbroken(stretch), @length, @spacing, feature)
  }

  index = pattern_index(stretch, @length, @spacing)
  if has_tie(stretch, @length, @spacing) {
    @tied[index] += 1
    @tied_total += 1
    @flat_steps += count_flat_steps(stretch, @length, @spacing)
  } else {
    if @untied[index] == 0 { @unseen_patterns -= 1 }
    @untied[index] += 1
    @untied_total += 1
  }
}

// Undoes `record` of the same readings, which leaves the counts of the rest of a series.
//
// Adding any group keeps a tally's claims true, but taking out one that was never recorded could
// leave more flat steps than the tied groups can have. So the caller has to prove that the tally
// holds this group and those of `rest`, which is only for that proof and costs nothing at run time.
internal fn Tally.forget<T: Ordered>(edit self, stretch: [T], rest: ProofOnly<List<T?>>) {
  require stretch.size == @span() + 1
  proved require every feature: Feature {
    @recorded(feature)
      == occurrences(unbroken(stretch), @length, @spacing, feature)
        + occurrences(rest, @length, @spacing, feature)
  }

  claim @length == old @length and @spacing == old @spacing
  claim @is_tally_of(rest)

  index = pattern_index(stretch, @length, @spacing)
  if has_tie(stretch, @length, @spacing) {
    @tied[index] -= 1
    @tied_total -= 1
    @flat_steps -= count_flat_steps(stretch, @length, @spacing)
  } else {
    @untied[index] -= 1
    @untied_total -= 1
    if @untied[index] == 0 { @unseen_patterns += 1 }
  }

  prove every at in 0..@tied.size {
    @tied[at] == occurrences(rest, @length, @spacing, :shape(Shape { index: at, has_tie: true }))
  }

  prove @flat_steps == occurrences(rest, @length, @spacing, :flat_step)
  proof counts_add_up(@tied, rest, @length, @spacing, true)
  proof flat_steps_are_of_ties(rest, @length, @spacing)
}

// Counts the groups of a run of readings that start before `cut` and end at it or after it.
internal fn Tally.record_across<T: Ordered>(edit self, run: [T], cut: Size) {
  require cut <= run.size
  claim @length == old @length and @spacing == old @spacing
  claim every feature: Feature {
    @recorded(feature)
      == (old self).recorded(feature) + occurrences_across(run, cut, @length, @spacing, feature)
  } by {
    occurrences_cut(run, cut, @length, @spacing, feature)
  }

  span = @span()
  for start in max(cut - span, 0)..min(cut, run.size - span) {
    invariant every feature: Feature {
      @recorded(feature) - (old self).recorded(feature)
        == occurrences(unbroken(run[..min(start + span, run.size)]), @length, @spacing, feature)
          - occurrences(unbroken(run[..cut]), @length, @spacing, feature)
    }

    @record(run[start..start + span + 1])
  }
}

internal fn Tally.add(edit self, other: Tally) {
  require other.length == @length
  claim @length == old @length and @spacing == old @spacing
  claim every feature: Feature {
    @recorded(feature) == (old self).recorded(feature) + other.recorded(feature)
  }

  for index in 0..@untied.size {
    @untied[index] += other.untied[index]
    @tied[index] += other.tied[index]
  }

  @flat_steps += other.flat_steps
  @untied_total += other.untied_total
  @tied_total += other.tied_total
  @unseen_patterns = @untied.count(count => count == 0)
}

// Returns the number of groups that had a pattern, which has to be of this tally's length.
pub fn Tally.count(self, pattern: Pattern, ties: Ties = :left_out) -> Int {
  require pattern.length == @length
  claim result
    == @recorded(:shape(Shape { index: pattern.index, has_tie: false }))
      + if ties is :earlier_is_lower {
        @recorded(:shape(Shape { index: pattern.index, has_tie: true }))
      } else {
        0
      }

  match ties {
    :left_out => @untied[pattern.index]
    :earlier_is_lower => @untied[pattern.index] + @tied[pattern.index]
  }
}

// Returns the count of every pattern, in the order of `Pattern.all`.
pub fn Tally.counts(self, ties: Ties = :left_out) -> List<Int> {
  claim result.size == @untied.size and every index, count in result {
    count == @untied[index] + if ties is :earlier_is_lower { @tied[index] } else { 0 }
  }

  claim result.sum() == @untied.sum() + if ties is :earlier_is_lower { @tied.sum() } else { 0 }

  Pattern.all(@length).map(pattern => @count(pattern, ties))
}

// Lists the patterns that some group without a tie has had.
pub fn Tally.seen(self) -> List<Pattern> {
  claim every pattern: Pattern {
    result.has(pattern) == (pattern.length == @length and @untied[pattern.index] > 0)
  }

  Pattern.all(@length).filter(pattern => @count(pattern) > 0)
}

// The number of groups whose readings all differ.
pub fn Tally.untied_groups(self) -> Int { @untied_total }

// The number of groups in which two readings are equal.
pub fn Tally.tied_groups(self) -> Int { @tied_total }

// The number of times that a feature has been counted.
internal spec fn Tally.recorded(self, feature: Feature) -> Int {
  match feature {
    :shape(shape) if shape.has_tie => @tied.get(shape.index) else 0
    :shape(shape) => @untied.get(shape.index) else 0
    :flat_step => @flat_steps
  }
}

// Whether every group of a series has been counted once, under its own shape and with its own flat
// steps, and nothing else has.
pub spec fn Tally.is_tally_of<T: Ordered + Exact>(self, series: [T?]) -> Bool {
  every feature: Feature {
    @recorded(feature) == occurrences(series, @length, @spacing, feature)
  }
}
