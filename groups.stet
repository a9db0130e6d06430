// The groups of a series and their ranks, as a user would describe them. This is the definition
// that a reader has to trust, since it's what the laws in proved.stet mean by a right count. It
// knows nothing of how patterns are numbered or counted, so it can't share such a mistake with the
// code. From definition.stet it only takes the comparisons `is_below`, `is_equal` and `any_equal`.
//
// That file defines the counts a second time, in a form that's easier to prove of the code, and
// this module's lemmas prove that the two agree. Keep them apart, however alike they look.
//
// In a series, none stands for a gap.

part proofs/groups, proofs/ranks

import ./definition {
  Feature, Shape, any_equal, equal_neighbors, factorial, index_of, is_below, is_equal, lehmer_code,
  occurrences, occurrences_at_end, pattern_rises, unbroken,
}
import ./pattern { Length, Pattern, Spacing, pattern_count }
import ./series { has_no_nan }

// Every group of a series that has no gap anywhere along it, from the earliest to the latest.
pub spec fn groups_of<T: Exact>(series: [T?], length: Length, spacing: Spacing) -> [[T?]] {
  range_list(0, max(series.size - (length - 1) * spacing, 0))
    .filter(start => is_gapless(series, start, start + (length - 1) * spacing))
    .map(start => group_at(series, start, length, spacing))
}

pub spec fn is_gapless<T: Exact>(series: [T?], first: Int, last: Int) -> Bool {
  every at in first..last + 1 { place_at(series, at) is not none }
}

pub spec fn group_at<T: Exact>(series: [T?], start: Int, length: Length, spacing: Spacing) -> [T?] {
  range_list(0, length).map(i => place_at(series, start + i * spacing))
}

pub spec fn place_at<T: Exact>(series: [T?], at: Int) -> T? {
  if 0 <= at < series.size { series[at] } else { none }
}

// Whether a group has no gap and no NaN.
pub spec fn is_rankable<T: Ordered + Exact>(group: [T?]) -> Bool {
  every i in 0..group.size { is_equal(group, i, i) }
}

// Whether any two readings of a group are equal.
pub spec fn is_tied<T: Ordered + Exact>(group: [T?]) -> Bool { any_equal(group, group.size, 1) }

// The rank of each reading of a group, which is the number of others that are lower than it.
pub spec fn ranks_of<T: Ordered + Exact>(group: [T?]) -> [Int] {
  range_list(0, group.size).map(i => range_list(0, group.size).count(j => is_lower(group, j, i)))
}

// Of two equal readings, the earlier is taken as the lower.
pub spec fn is_lower<T: Ordered + Exact>(group: [T?], i: Int, j: Int) -> Bool {
  is_below(group, i, j) or (i < j and is_equal(group, i, j))
}

// The number of groups that have these ranks, of those without a tie or of all.
pub spec fn count_ranked<T: Ordered + Exact>(groups: [[T?]], ranks: [Int], with_ties: Bool) -> Int {
  groups.count(group => ranks_of(group) == ranks and (with_ties or not is_tied(group)))
}

// The number of steps from one reading of a group to the next that go up.
pub spec fn rises_in<T: Ordered + Exact>(group: [T?]) -> Int {
  range_list(1, group.size).count(i => is_below(group, i - 1, i))
}

// The number that go down. A step between equal readings is neither.
pub spec fn falls_in<T: Ordered + Exact>(group: [T?]) -> Int {
  range_list(1, group.size).count(i => is_below(group, i, i - 1))
}
