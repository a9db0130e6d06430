// The groups of a series, as a user would describe them, for claims to refer to. These definitions
// know nothing of how patterns are numbered or counted. In a series, none stands for a gap.

part proofs/groups

import ./definition {
  Shape, any_equal, ends_with_shape, factorial, is_below, is_equal, lehmer_code, occurrences,
}
import ./pattern { Length, Spacing }

// Every group of a series that has no gap anywhere along it, from the earliest to the latest.
pub spec fn groups_of<T: Exact>(series: [T?], length: Length, spacing: Spacing) -> [[T?]] {
  range_list(0, max(series.size - (length - 1) * spacing, 0))
    .filter(start => is_gapless(series, start, start + (length - 1) * spacing))
    .map(start => group_at(series, start, length, spacing))
}

pub spec fn is_gapless<T: Exact>(series: [T?], first: Int, last: Int) -> Bool {
  every at in first..last + 1 { reading_at(series, at) is not none }
}

pub spec fn group_at<T: Exact>(series: [T?], start: Int, length: Length, spacing: Spacing) -> [T?] {
  range_list(0, length).map(i => reading_at(series, start + i * spacing))
}

pub spec fn reading_at<T: Exact>(series: [T?], at: Int) -> T? {
  if 0 <= at < series.size { series[at] } else { none }
}

// Whether any two readings of a group are equal.
pub spec fn is_tied<T: Ordered + Exact>(group: [T?]) -> Bool { any_equal(group, group.size, 1) }
