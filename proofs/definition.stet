// Lemmas about how occurrences add up when series are put end to end.

part of definition

// If no group can reach from `before` to `after`, then each is in one of two overlapping pieces.
pub proof fn occurrences_overlap<T: Ordered + Exact>(
  before: [T?],
  middle: [T?],
  after: [T?],
  length: Length,
  spacing: Spacing,
  shape: Shape,
) {
  require middle.size >= (length - 1) * spacing
    or before.size == 0
    or before[before.size - 1] is none
    or after.size == 0
    or after[0] is none
  decreases after.size
  claim occurrences(before + middle + after, length, spacing, shape)
    == occurrences(before + middle, length, spacing, shape)
      + occurrences(middle + after, length, spacing, shape)
      - occurrences(middle, length, spacing, shape)

  if after.size > 0 {
    rest = after[..after.size - 1]
    whole = before + middle + after
    ending = middle + after
    occurrences_overlap(before, middle, rest, length, spacing, shape)
    prove identical(whole[..whole.size - 1], before + middle + rest)
    prove identical(ending[..ending.size - 1], middle + rest)
    span = (length - 1) * spacing
    if ending.size > span {
      prove identical(whole[whole.size - 1 - span..], ending[ending.size - 1 - span..])
    } else if before.size > 0 {
      prove whole[before.size - 1] is none or whole[before.size + middle.size] is none
    }

    prove ends_with_shape(whole, length, spacing, shape)
      == ends_with_shape(ending, length, spacing, shape)
  }
}

// One more reading of a run adds just the group that ends with it.
pub proof fn occurrences_step<T: Ordered + Exact>(
  run: [T],
  start: Int,
  length: Length,
  spacing: Spacing,
  shape: Shape,
) {
  spec end = start + (length - 1) * spacing

  require 0 <= start and end < run.size

  claim occurrences(unbroken(run[..end + 1]), length, spacing, shape)
    == occurrences(unbroken(run[..end]), length, spacing, shape)
      + occurrences(unbroken(run[start..end + 1]), length, spacing, shape)

  before = unbroken(run[..start])
  middle = unbroken(run[start..end])
  after = unbroken(run[end..end + 1])
  occurrences_overlap(before, middle, after, length, spacing, shape)
  prove identical(before + middle + after, unbroken(run[..end + 1]))
  prove identical(before + middle, unbroken(run[..end]))
  prove identical(middle + after, unbroken(run[start..end + 1]))
}

// A group of a run either ends within a span of the cut, or starts after the cut.
pub proof fn occurrences_cut<T: Ordered + Exact>(
  run: [T],
  cut: Int,
  length: Length,
  spacing: Spacing,
  shape: Shape,
) {
  spec end = min(cut + (length - 1) * spacing, run.size)

  require 0 <= cut <= run.size

  claim occurrences(unbroken(run), length, spacing, shape)
    == occurrences(unbroken(run[..end]), length, spacing, shape)
      + occurrences(unbroken(run[cut..]), length, spacing, shape)

  before = unbroken(run[..cut])
  middle = unbroken(run[cut..end])
  after = unbroken(run[end..])
  occurrences_overlap(before, middle, after, length, spacing, shape)
  prove identical(before + middle + after, unbroken(run))
  prove identical(before + middle, unbroken(run[..end]))
  prove identical(middle + after, unbroken(run[cut..]))
}
