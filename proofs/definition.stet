// Lemmas about what happens to occurrences when series are cut, joined or transformed.

part of definition

// If no group can reach from `before` to `after`, then each is in one of two overlapping pieces.
pub proof fn occurrences_overlap<T: Ordered + Exact>(
  before: [T?],
  middle: [T?],
  after: [T?],
  length: Length,
  spacing: Spacing,
  feature: Feature,
) {
  require middle.size >= (length - 1) * spacing
    or before.size == 0
    or before[before.size - 1] is none
    or after.size == 0
    or after[0] is none
  decreases after.size
  claim occurrences(before + middle + after, length, spacing, feature)
    == occurrences(before + middle, length, spacing, feature)
      + occurrences(middle + after, length, spacing, feature)
      - occurrences(middle, length, spacing, feature)

  if after.size > 0 {
    rest = after[..after.size - 1]
    occurrences_overlap(before, middle, rest, length, spacing, feature)

    // That leaves the last group, which can't reach back into `before`.
    prove occurrences_at_end(before + middle + after, length, spacing, feature)
      == occurrences_at_end(middle + after, length, spacing, feature)
  }
}

// A group of a run either ends within a span of the cut, or starts after the cut.
pub proof fn occurrences_cut<T: Ordered + Exact>(
  run: [T],
  cut: Int,
  length: Length,
  spacing: Spacing,
  feature: Feature,
) {
  spec end = min(cut + (length - 1) * spacing, run.size)

  require 0 <= cut <= run.size

  claim occurrences(unbroken(run), length, spacing, feature)
    == occurrences(unbroken(run[..end]), length, spacing, feature)
      + occurrences(unbroken(run[cut..]), length, spacing, feature)

  before = unbroken(run[..cut])
  middle = unbroken(run[cut..end])
  after = unbroken(run[end..])
  occurrences_overlap(before, middle, after, length, spacing, feature)
}

// The groups that a join adds are all within the tail of one series and the head of the next.
pub proof fn occurrences_join<T: Ordered + Exact>(
  earlier: [T?],
  tail: [T],
  head: [T],
  later: [T?],
  length: Length,
  spacing: Spacing,
  feature: Feature,
) {
  require is_tail(tail, earlier, (length - 1) * spacing),
    is_head(head, later, (length - 1) * spacing)
  claim occurrences(earlier + later, length, spacing, feature)
    == occurrences(earlier, length, spacing, feature)
      + occurrences(later, length, spacing, feature)
      + occurrences_across(tail + head, tail.size, length, spacing, feature)

  before = earlier[..earlier.size - tail.size]
  after = later[head.size..]
  occurrences_overlap(before, unbroken(tail), later, length, spacing, feature)
  occurrences_overlap(unbroken(tail), unbroken(head), after, length, spacing, feature)
}

// The group that a new reading completes, if there is one, is within the tail.
pub proof fn occurrences_push<T: Ordered + Exact>(
  series: [T?],
  value: T,
  tail: [T],
  length: Length,
  spacing: Spacing,
  feature: Feature,
) {
  spec start = tail.size - 1 - (length - 1) * spacing

  require is_tail(tail, series + [some(value)], (length - 1) * spacing + 1)

  claim occurrences(series + [some(value)], length, spacing, feature)
    == occurrences(series, length, spacing, feature)
      + if start >= 0 {
        occurrences(unbroken(tail[start..]), length, spacing, feature)
      } else {
        0
      }
}

pub proof fn occurrences_gap<T: Ordered + Exact>(
  earlier: [T?],
  later: [T?],
  length: Length,
  spacing: Spacing,
  feature: Feature,
) {
  claim occurrences(earlier + [none] + later, length, spacing, feature)
    == occurrences(earlier, length, spacing, feature) + occurrences(later, length, spacing, feature)
}

pub proof fn occurrences_alike<T: Ordered + Exact, U: Ordered + Exact>(
  a: [T?],
  b: [U?],
  length: Length,
  spacing: Spacing,
  feature: Feature,
) {
  require are_ordered_alike(a, b)
  decreases a.size
  claim occurrences(a, length, spacing, feature) == occurrences(b, length, spacing, feature)

  start = a.size - 1 - (length - 1) * spacing
  if start >= 0 {
    occurrences_alike(a[..a.size - 1], b[..a.size - 1], length, spacing, feature)
    lehmer_codes_alike(a[start..], b[start..], length, spacing, length)
    prove occurrences_at_end(a, length, spacing, feature)
      == occurrences_at_end(b, length, spacing, feature)
  }
}

proof fn lehmer_codes_alike<T: Ordered + Exact, U: Ordered + Exact>(
  a: [T?],
  b: [U?],
  length: Int,
  spacing: Int,
  digits: Int,
) {
  require are_ordered_alike(a, b)
  claim lehmer_code(a, length, spacing, digits) == lehmer_code(b, length, spacing, digits)

  if digits > 0 { lehmer_codes_alike(a, b, length, spacing, digits - 1) }
}

// The group that leaves with a series' first place, if there is one, is within its head.
pub proof fn occurrences_drop<T: Ordered + Exact>(
  series: [T?],
  head: [T],
  length: Length,
  spacing: Spacing,
  feature: Feature,
) {
  spec span = (length - 1) * spacing

  require series.size > 0, is_head(head, series, span + 1)

  claim occurrences(series, length, spacing, feature)
    == occurrences(series[1..], length, spacing, feature)
      + if span < head.size {
        occurrences(unbroken(head[..span + 1]), length, spacing, feature)
      } else {
        0
      }

  end = max(min(head.size, span + 1), 1)
  occurrences_overlap(series[..1], series[1..end], series[end..], length, spacing, feature)
}
