// Lemmas about what happens to occurrences when series are cut, joined or transformed.

part of definition

// If no group can reach from `before` to `after`, then each is in one of two overlapping pieces.
pub proof fn occurrences_overlap<T: Ordered + Exact>(
  before: [T?],
  middle: [T?],
  after: [T?],
  length: Length,
  spacing: Spacing,
  shape: Shape,
) {
  require middle.size >= (length - 1) * spacing
    or before.size == 0
    or before[before.size - 1] is none
    or after.size == 0
    or after[0] is none
  decreases after.size
  claim occurrences(before + middle + after, length, spacing, shape)
    == occurrences(before + middle, length, spacing, shape)
      + occurrences(middle + after, length, spacing, shape)
      - occurrences(middle, length, spacing, shape)

  if after.size > 0 {
    rest = after[..after.size - 1]
    whole = before + middle + after
    ending = middle + after
    occurrences_overlap(before, middle, rest, length, spacing, shape)
    prove identical(whole[..whole.size - 1], before + middle + rest)
    prove identical(ending[..ending.size - 1], middle + rest)
    span = (length - 1) * spacing
    if ending.size > span {
      prove identical(whole[whole.size - 1 - span..], ending[ending.size - 1 - span..])
    } else if before.size > 0 {
      prove whole[before.size - 1] is none or whole[before.size + middle.size] is none
    }

    prove ends_with_shape(whole, length, spacing, shape)
      == ends_with_shape(ending, length, spacing, shape)
  }
}

// One more reading of a run adds just the group that ends with it.
pub proof fn occurrences_step<T: Ordered + Exact>(
  run: [T],
  start: Int,
  length: Length,
  spacing: Spacing,
  shape: Shape,
) {
  spec end = start + (length - 1) * spacing

  require 0 <= start and end < run.size

  claim occurrences(unbroken(run[..end + 1]), length, spacing, shape)
    == occurrences(unbroken(run[..end]), length, spacing, shape)
      + occurrences(unbroken(run[start..end + 1]), length, spacing, shape)

  before = unbroken(run[..start])
  middle = unbroken(run[start..end])
  after = unbroken(run[end..end + 1])
  occurrences_overlap(before, middle, after, length, spacing, shape)
  prove identical(before + middle + after, unbroken(run[..end + 1]))
  prove identical(before + middle, unbroken(run[..end]))
  prove identical(middle + after, unbroken(run[start..end + 1]))
}

// A group of a run either ends within a span of the cut, or starts after the cut.
pub proof fn occurrences_cut<T: Ordered + Exact>(
  run: [T],
  cut: Int,
  length: Length,
  spacing: Spacing,
  shape: Shape,
) {
  spec end = min(cut + (length - 1) * spacing, run.size)

  require 0 <= cut <= run.size

  claim occurrences(unbroken(run), length, spacing, shape)
    == occurrences(unbroken(run[..end]), length, spacing, shape)
      + occurrences(unbroken(run[cut..]), length, spacing, shape)

  before = unbroken(run[..cut])
  middle = unbroken(run[cut..end])
  after = unbroken(run[end..])
  occurrences_overlap(before, middle, after, length, spacing, shape)
  prove identical(before + middle + after, unbroken(run))
  prove identical(before + middle, unbroken(run[..end]))
  prove identical(middle + after, unbroken(run[cut..]))
}

// The groups that a join adds are all within the tail of one series and the head of the next.
pub proof fn occurrences_join<T: Ordered + Exact>(
  earlier: [T?],
  tail: [T],
  head: [T],
  later: [T?],
  length: Length,
  spacing: Spacing,
  shape: Shape,
) {
  require is_tail(tail, earlier, (length - 1) * spacing),
    is_head(head, later, (length - 1) * spacing)
  claim occurrences(earlier + later, length, spacing, shape)
    == occurrences(earlier, length, spacing, shape)
      + occurrences(later, length, spacing, shape)
      + occurrences_across(tail + head, tail.size, length, spacing, shape)

  before = earlier[..earlier.size - tail.size]
  after = later[head.size..]
  occurrences_overlap(before, unbroken(tail), later, length, spacing, shape)
  occurrences_overlap(unbroken(tail), unbroken(head), after, length, spacing, shape)
  prove identical(before + unbroken(tail), earlier)
  prove identical(unbroken(head) + after, later)
  prove identical(unbroken(tail) + unbroken(head) + after, unbroken(tail) + later)
  prove identical(unbroken(tail) + unbroken(head), unbroken(tail + head))
  prove identical((tail + head)[..tail.size], tail) and identical((tail + head)[tail.size..], head)
}

// The group that a new reading completes, if there is one, is within the tail.
pub proof fn occurrences_push<T: Ordered + Exact>(
  series: [T?],
  value: T,
  tail: [T],
  length: Length,
  spacing: Spacing,
  shape: Shape,
) {
  spec start = tail.size - 1 - (length - 1) * spacing

  require is_tail(tail, series + [some(value)], (length - 1) * spacing + 1)

  claim occurrences(series + [some(value)], length, spacing, shape)
    == occurrences(series, length, spacing, shape)
      + if start >= 0 { occurrences(unbroken(tail[start..]), length, spacing, shape) } else { 0 }

  longer = series + [some(value)]
  prove identical(longer[..series.size], series)
  if start >= 0 {
    prove identical(longer[series.size - (length - 1) * spacing..], unbroken(tail[start..]))
    prove ends_with_shape(longer, length, spacing, shape)
      == ends_with_shape(unbroken(tail[start..]), length, spacing, shape)
  }
}

pub proof fn occurrences_gap<T: Ordered + Exact>(
  earlier: [T?],
  later: [T?],
  length: Length,
  spacing: Spacing,
  shape: Shape,
) {
  claim occurrences(earlier + [none] + later, length, spacing, shape)
    == occurrences(earlier, length, spacing, shape) + occurrences(later, length, spacing, shape)

  closed = earlier + [none]
  occurrences_overlap(closed, [], later, length, spacing, shape)
  prove identical(closed[..earlier.size], earlier)
}

pub proof fn occurrences_alike<T: Ordered + Exact, U: Ordered + Exact>(
  a: [T?],
  b: [U?],
  length: Length,
  spacing: Spacing,
  shape: Shape,
) {
  require are_ordered_alike(a, b)
  decreases a.size
  claim occurrences(a, length, spacing, shape) == occurrences(b, length, spacing, shape)

  start = a.size - 1 - (length - 1) * spacing
  if start >= 0 {
    slices_alike(a, b, 0, a.size - 1)
    occurrences_alike(a[..a.size - 1], b[..a.size - 1], length, spacing, shape)
    slices_alike(a, b, start, a.size)
    lehmer_codes_alike(a[start..], b[start..], length, spacing, length)
    prove any_equal(a[start..], length, spacing) == any_equal(b[start..], length, spacing)
    prove ends_with_shape(a, length, spacing, shape) == ends_with_shape(b, length, spacing, shape)
  }
}

proof fn slices_alike<T: Ordered + Exact, U: Ordered + Exact>(
  a: [T?],
  b: [U?],
  start: Int,
  end: Int,
) {
  require are_ordered_alike(a, b), 0 <= start <= end <= a.size
  claim are_ordered_alike(a[start..end], b[start..end])
}

proof fn lehmer_codes_alike<T: Ordered + Exact, U: Ordered + Exact>(
  a: [T?],
  b: [U?],
  length: Int,
  spacing: Int,
  digits: Int,
) {
  require are_ordered_alike(a, b)
  claim lehmer_code(a, length, spacing, digits) == lehmer_code(b, length, spacing, digits)

  if digits > 0 { lehmer_codes_alike(a, b, length, spacing, digits - 1) }
}
