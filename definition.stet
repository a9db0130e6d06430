// What a tally counts, in the code's own terms: the groups under each pattern's index, added up one
// place at a time. That makes it easy to prove that pushes and joins keep the counts right. But it
// numbers patterns just as the code does, so it could share a mistake with it.
//
// So groups.stet has a second definition, in a user's terms, and that's the one to read and trust.
// The lemmas in proofs/groups.stet and proofs/ranks.stet prove that the two agree.
//
// In a series, none stands for a gap.

part proofs/definition

import ./pattern { Length, Pattern, Spacing, pattern_count }

// The pattern that a group is counted under, and whether it has a tie.
pub data Shape { index: Int, has_tie: Bool }

// All that a tally counts: the groups of each shape, and their steps between equal readings.
pub type Feature = shape(Shape) | flat_step

// The number of times that a feature occurs in the groups of a series.
pub spec fn occurrences<T: Ordered + Exact>(
  series: [T?],
  length: Length,
  spacing: Spacing,
  feature: Feature,
) -> Int {
  claim result >= 0
  claim if series.size <= (length - 1) * spacing { result == 0 }

  if series.size == 0 { return 0 }
  occurrences(series[..series.size - 1], length, spacing, feature)
    + occurrences_at_end(series, length, spacing, feature)
}

// The number of times that it occurs in the group that ends a series, if that has no gap along it.
pub spec fn occurrences_at_end<T: Ordered + Exact>(
  series: [T?],
  length: Length,
  spacing: Spacing,
  feature: Feature,
) -> Int {
  start = series.size - 1 - (length - 1) * spacing
  if start < 0 or any at in start..series.size { series[at] is none } { return 0 }

  stretch = series[start..]
  match feature {
    :shape(shape) => Int(
      shape.index == lehmer_code(stretch, length, spacing, length)
        and shape.has_tie == any_equal(stretch, length, spacing)
    )
    :flat_step => equal_neighbors(stretch, length, spacing)
  }
}

// The value of the first `digits` digits of the Lehmer code of the group that a stretch spans.
pub spec fn lehmer_code<T: Ordered + Exact>(
  stretch: [T?],
  length: Int,
  spacing: Int,
  digits: Int,
) -> Int {
  if digits <= 0 { return 0 }
  i = digits - 1
  lehmer_code(stretch, length, spacing, i) * (length - i)
    + range_list(i + 1, length).count(j => is_below(stretch, j * spacing, i * spacing))
}

// The index of the pattern that a group is counted under.
pub spec fn index_of<T: Ordered + Exact>(group: [T?]) -> Int {
  lehmer_code(group, group.size, 1, group.size)
}

pub spec fn any_equal<T: Ordered + Exact>(stretch: [T?], length: Int, spacing: Int) -> Bool {
  any i in 0..length {
    any j in i + 1..length { is_equal(stretch, j * spacing, i * spacing) }
  }
}

pub spec fn equal_neighbors<T: Ordered + Exact>(stretch: [T?], length: Int, spacing: Int) -> Int {
  range_list(1, length).count(i => is_equal(stretch, i * spacing, (i - 1) * spacing))
}

pub spec fn is_below<T: Ordered + Exact>(series: [T?], i: Int, j: Int) -> Bool {
  0 <= i < series.size
    and 0 <= j < series.size
    and series[i] is some(a)
    and series[j] is some(b)
    and a < b
}

pub spec fn is_equal<T: Ordered + Exact>(series: [T?], i: Int, j: Int) -> Bool {
  0 <= i < series.size
    and 0 <= j < series.size
    and series[i] is some(a)
    and series[j] is some(b)
    and a == b
}

// The number of rising steps in the patterns that some counts stand for.
pub spec fn pattern_rises(counts: [Size], length: Length) -> Int {
  require counts.size <= pattern_count(length)

  if counts.size == 0 { return 0 }
  index = counts.size - 1
  pattern_rises(counts[..index], length) + Pattern { length, index }.rises() * counts[index]
}

// The number of orders that some readings can be in.
pub spec fn factorial(n: Int) -> Int {
  claim result >= 1

  if n <= 1 { 1 } else { n * factorial(n - 1) }
}

// A run of readings, as a series with no gaps.
pub spec fn unbroken<T: Exact>(run: [T]) -> [T?] { run.map(value => some(value)) }

// The occurrences of a feature in those groups of a run that have readings on both sides of a cut.
pub spec fn occurrences_across<T: Ordered + Exact>(
  run: [T],
  cut: Int,
  length: Length,
  spacing: Spacing,
  feature: Feature,
) -> Int {
  require 0 <= cut <= run.size

  occurrences(unbroken(run), length, spacing, feature)
    - occurrences(unbroken(run[..cut]), length, spacing, feature)
    - occurrences(unbroken(run[cut..]), length, spacing, feature)
}

// Whether a series starts with `head`, which goes on for `reach` readings, to a gap or to the end.
pub spec fn is_head<T: Exact>(head: [T], series: [T?], reach: Int) -> Bool {
  head.size <= series.size
    and identical(series[..head.size], unbroken(head))
    and (head.size >= reach or head.size == series.size or series[head.size] is none)
}

// Whether a series ends with `tail`, which goes back `reach` readings, to a gap or to the start.
pub spec fn is_tail<T: Exact>(tail: [T], series: [T?], reach: Int) -> Bool {
  start = series.size - tail.size
  start >= 0
    and identical(series[start..], unbroken(tail))
    and (tail.size >= reach or start == 0 or series[start - 1] is none)
}

// Whether two series have gaps in the same places, and agree on every comparison of two readings.
pub spec fn are_ordered_alike<T: Ordered + Exact, U: Ordered + Exact>(a: [T?], b: [U?]) -> Bool {
  a.size == b.size
    and (every i in 0..a.size { (a[i] is none) == (b[i] is none) })
    and every i in 0..a.size {
      every j in 0..a.size {
        is_below(a, i, j) == is_below(b, i, j) and is_equal(a, i, j) == is_equal(b, i, j)
      }
    }
}
