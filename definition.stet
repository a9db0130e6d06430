// What the counts mean, for claims to refer to. A series is a list in which none stands for a gap.

part proofs/definition

import ./pattern { Length, Spacing }

// All that a tally records of a group.
pub data Shape { index: Int, has_tie: Bool }

// The number of groups in a series that have a shape.
pub spec fn occurrences<T: Ordered + Exact>(
  series: [T?],
  length: Length,
  spacing: Spacing,
  shape: Shape,
) -> Int {
  claim 0 <= result <= max(series.size - (length - 1) * spacing, 0)

  if series.size == 0 { return 0 }
  occurrences(series[..series.size - 1], length, spacing, shape)
    + Int(ends_with_shape(series, length, spacing, shape))
}

// Whether a series ends with a group that has a shape, and has no gap anywhere along it.
pub spec fn ends_with_shape<T: Ordered + Exact>(
  series: [T?],
  length: Length,
  spacing: Spacing,
  shape: Shape,
) -> Bool {
  start = series.size - 1 - (length - 1) * spacing
  start >= 0
    and (every at in start..series.size { series[at] is not none })
    and shape.index == lehmer_code(series[start..], length, spacing, length)
    and shape.has_tie == any_equal(series[start..], length, spacing)
}

// The value of the first `digits` digits of the Lehmer code of the group that starts a window.
pub spec fn lehmer_code<T: Ordered + Exact>(
  window: [T?],
  length: Int,
  spacing: Int,
  digits: Int,
) -> Int {
  if digits <= 0 { return 0 }
  i = digits - 1
  lehmer_code(window, length, spacing, i) * (length - i)
    + range_list(i + 1, length).count(j => is_below(window, j * spacing, i * spacing))
}

pub spec fn any_equal<T: Ordered + Exact>(window: [T?], length: Int, spacing: Int) -> Bool {
  any i in 0..length {
    any j in i + 1..length { is_equal(window, j * spacing, i * spacing) }
  }
}

pub spec fn is_below<T: Ordered + Exact>(series: [T?], i: Int, j: Int) -> Bool {
  0 <= i < series.size
    and 0 <= j < series.size
    and series[i] is some(a)
    and series[j] is some(b)
    and a < b
}

pub spec fn is_equal<T: Ordered + Exact>(series: [T?], i: Int, j: Int) -> Bool {
  0 <= i < series.size
    and 0 <= j < series.size
    and series[i] is some(a)
    and series[j] is some(b)
    and a == b
}

// The number of orders that some readings can be in.
pub spec fn factorial(n: Int) -> Int {
  claim result >= 1

  if n <= 1 { 1 } else { n * factorial(n - 1) }
}

// A run of readings, as a series with no gaps.
pub spec fn unbroken<T: Exact>(run: [T]) -> [T?] { run.map(value => some(value)) }

// The number of groups in a run that have a shape, and have readings on both sides of a cut.
pub spec fn occurrences_across<T: Ordered + Exact>(
  run: [T],
  cut: Int,
  length: Length,
  spacing: Spacing,
  shape: Shape,
) -> Int {
  require 0 <= cut <= run.size

  occurrences(unbroken(run), length, spacing, shape)
    - occurrences(unbroken(run[..cut]), length, spacing, shape)
    - occurrences(unbroken(run[cut..]), length, spacing, shape)
}

// What a value adds to a series. A NaN is a gap.
pub spec fn as_reading<T: Ordered + Exact>(value: T) -> T? {
  if value == value { some(value) } else { none }
}

// Whether a series starts with `head`, which goes on for `reach` readings, to a gap or to the end.
pub spec fn is_head<T: Exact>(head: [T], series: [T?], reach: Int) -> Bool {
  head.size <= series.size
    and identical(series[..head.size], unbroken(head))
    and (head.size >= reach or head.size == series.size or series[head.size] is none)
}

// Whether a series ends with `tail`, which goes back `reach` readings, to a gap or to the start.
pub spec fn is_tail<T: Exact>(tail: [T], series: [T?], reach: Int) -> Bool {
  start = series.size - tail.size
  start >= 0
    and identical(series[start..], unbroken(tail))
    and (tail.size >= reach or start == 0 or series[start - 1] is none)
}

// Whether two series have gaps in the same places, and agree on every comparison of two readings.
pub spec fn are_ordered_alike<T: Ordered + Exact, U: Ordered + Exact>(a: [T?], b: [U?]) -> Bool {
  a.size == b.size
    and (every i in 0..a.size { (a[i] is none) == (b[i] is none) })
    and every i in 0..a.size {
      every j in 0..a.size {
        is_below(a, i, j) == is_below(b, i, j) and is_equal(a, i, j) == is_equal(b, i, j)
      }
    }
}
