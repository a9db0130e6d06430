// Lemmas that tie the counts in definition.stet to the groups of a series.

part of groups

pub spec fn has_shape<T: Ordered + Exact>(group: [T?], shape: Shape) -> Bool {
  shape.index == index_of(group) and shape.has_tie == is_tied(group)
}

pub spec fn flat_steps_in<T: Ordered + Exact>(group: [T?]) -> Int {
  equal_neighbors(group, group.size, 1)
}

spec fn occurrences_in<T: Ordered + Exact>(group: [T?], feature: Feature) -> Int {
  match feature {
    :shape(shape) => Int(has_shape(group, shape))
    :flat_step => flat_steps_in(group)
  }
}

pub proof fn occurrences_are_groups<T: Ordered + Exact>(
  series: [T?],
  length: Length,
  spacing: Spacing,
  feature: Feature,
) {
  claim occurrences(series, length, spacing, feature)
    == groups_of(series, length, spacing).sum(group => occurrences_in(group, feature))

  occurrences_up_to(series, series.size, length, spacing, feature)
}

proof fn occurrences_up_to<T: Ordered + Exact>(
  series: [T?],
  end: Int,
  length: Length,
  spacing: Spacing,
  feature: Feature,
) {
  spec span = (length - 1) * spacing

  require 0 <= end <= series.size
  decreases end

  claim occurrences(series[..end], length, spacing, feature)
    == range_list(0, max(end - span, 0))
      .filter(start => is_gapless(series, start, start + span))
      .map(start => group_at(series, start, length, spacing))
      .sum(group => occurrences_in(group, feature))

  last = end - 1 - span
  if last >= 0 {
    occurrences_up_to(series, end - 1, length, spacing, feature)
    group = group_at(series, last, length, spacing)
    stretch = series[..end][last..]
    prove every i in 0..length {
      0 <= i * spacing <= span and identical(group[i], stretch[i * spacing])
    }

    shape_of_group(stretch, group, spacing, length)
    prove occurrences_at_end(series[..end], length, spacing, feature)
      == if is_gapless(series, last, last + span) { occurrences_in(group, feature) } else { 0 }
  }
}

// A group has the same shape whether it's spread through a stretch or gathered into a list.
proof fn shape_of_group<T: Ordered + Exact>(stretch: [T?], group: [T?], spacing: Int, digits: Int) {
  require digits <= group.size
  require every i in 0..group.size {
    0 <= i * spacing < stretch.size and identical(group[i], stretch[i * spacing])
  }

  claim lehmer_code(stretch, group.size, spacing, digits)
    == lehmer_code(group, group.size, 1, digits)
  claim any_equal(stretch, group.size, spacing) == is_tied(group)
  claim equal_neighbors(stretch, group.size, spacing) == flat_steps_in(group)

  if digits > 0 { shape_of_group(stretch, group, spacing, digits - 1) }
}

// Every group has the index of some pattern.
pub proof fn index_in_range<T: Ordered + Exact>(group: [T?]) {
  claim 0 <= index_of(group) < factorial(group.size)

  code_in_range(group, group.size)
}

proof fn code_in_range<T: Ordered + Exact>(group: [T?], digits: Int) {
  spec code = lehmer_code(group, group.size, 1, digits)

  require 0 <= digits <= group.size

  claim 0 <= code and (code + 1) * factorial(group.size - digits) <= factorial(group.size)

  if digits > 0 { code_in_range(group, digits - 1) }
}

// Each group is under just one index, so the counts of all the indexes add up to the groups.
pub proof fn counts_add_up<T: Ordered + Exact>(
  counts: [Size],
  series: [T?],
  length: Length,
  spacing: Spacing,
  has_tie: Bool,
) {
  require counts.size == factorial(length)
  require every index in 0..counts.size {
    counts[index] == occurrences(series, length, spacing, :shape(Shape { index, has_tie }))
  }

  claim counts.sum() == groups_of(series, length, spacing).count(group => is_tied(group) == has_tie)

  groups = groups_of(series, length, spacing)
  prove every index in 0..counts.size {
    counts[index] == groups.count(group => has_shape(group, Shape { index, has_tie }))
  } by {
    occurrences_are_groups(series, length, spacing, :shape(Shape { index, has_tie }))
  }

  counts_add_up_to(counts, groups, has_tie, counts.size)
  prove every group in groups { 0 <= index_of(group) < counts.size } by { index_in_range(group) }
}

proof fn counts_add_up_to<T: Ordered + Exact>(
  counts: [Size],
  groups: [[T?]],
  has_tie: Bool,
  end: Int,
) {
  require 0 <= end <= counts.size <= 1 << 48
  require every index in 0..counts.size {
    counts[index] == groups.count(group => has_shape(group, Shape { index, has_tie }))
  }

  claim counts[..end].sum()
    == groups.count(group => 0 <= index_of(group) < end and is_tied(group) == has_tie)

  if end > 0 { counts_add_up_to(counts, groups, has_tie, end - 1) }
}

// What's counted under a pattern's index is the groups that have its ranks.
pub proof fn occurrences_have_ranks<T: Ordered + Exact>(
  series: [T?],
  length: Length,
  spacing: Spacing,
  index: Int,
  ranks: [Int],
) {
  spec groups = groups_of(series, length, spacing)
  spec untied = occurrences(series, length, spacing, :shape(Shape { index, has_tie: false }))
  spec tied = occurrences(series, length, spacing, :shape(Shape { index, has_tie: true }))

  require has_no_nan(series)
  require is_permutation(ranks, range_list(0, length)), index == index_of(unbroken(ranks))

  claim untied == count_ranked(groups, ranks, false)
  claim untied + tied == count_ranked(groups, ranks, true)

  occurrences_are_groups(series, length, spacing, :shape(Shape { index, has_tie: false }))
  occurrences_are_groups(series, length, spacing, :shape(Shape { index, has_tie: true }))
  groups_are_rankable(series, length, spacing)
  prove every group in groups { (index_of(group) == index) == (ranks_of(group) == ranks) } by {
    index_stands_for_ranks(group, ranks)
  }
}

pub proof fn groups_are_rankable<T: Ordered + Exact>(
  series: [T?],
  length: Length,
  spacing: Spacing,
) {
  require has_no_nan(series)

  claim every group in groups_of(series, length, spacing) {
    group.size == length and is_rankable(group)
  }

  prove every start in 0..series.size {
    if is_gapless(series, start, start + (length - 1) * spacing) {
      is_rankable(group_at(series, start, length, spacing))
    }
  }
}

// Weighing each pattern's count by its rises gives the ranked rises in the groups themselves.
pub proof fn rises_add_up<T: Ordered + Exact>(
  counts: [Size],
  series: [T?],
  length: Length,
  spacing: Spacing,
  has_tie: Bool,
) {
  spec groups = groups_of(series, length, spacing)

  require has_no_nan(series)
  require counts.size <= pattern_count(length)
  require every index in 0..counts.size {
    counts[index] == occurrences(series, length, spacing, :shape(Shape { index, has_tie }))
  }

  claim pattern_rises(counts, length) == rises_below(groups, counts.size, has_tie)

  if counts.size > 0 {
    index = counts.size - 1
    pattern = Pattern { length, index }
    shape = Shape { index, has_tie }
    rises_add_up(counts[..index], series, length, spacing, has_tie)
    occurrences_are_groups(series, length, spacing, :shape(shape))
    groups_are_rankable(series, length, spacing)
    prove every group in groups {
      if has_shape(group, shape) { ranked_rises_in(group) == pattern.rises() }
    } by {
      rises_are_ranked(group, pattern)
    }

    prove counts[index] == groups.count(group => has_shape(group, shape))
    equal_rises_multiply(groups, shape, pattern.rises())
    rises_below_next(groups, index, has_tie)
  }
}

// The ranked rises in the groups whose index is below `end`, of those with a tie or those without.
pub spec fn rises_below<T: Ordered + Exact>(groups: [[T?]], end: Int, has_tie: Bool) -> Int {
  groups.sum(group => if 0 <= index_of(group) < end and is_tied(group) == has_tie {
    ranked_rises_in(group)
  } else {
    0
  })
}

proof fn rises_below_next<T: Ordered + Exact>(groups: [[T?]], index: Size, has_tie: Bool) {
  claim rises_below(groups, index + 1, has_tie)
    == rises_below(groups, index, has_tie)
      + groups.sum(group => if has_shape(group, Shape { index, has_tie }) {
        ranked_rises_in(group)
      } else {
        0
      })
}

pub proof fn rises_below_all<T: Ordered + Exact>(groups: [[T?]], end: Int) {
  require every group in groups { 0 <= index_of(group) < end }
  claim rises_below(groups, end, false) + rises_below(groups, end, true)
    == groups.sum(group => ranked_rises_in(group))
}

proof fn equal_rises_multiply<T: Ordered + Exact>(groups: [[T?]], shape: Shape, rises: Int) {
  require every group in groups {
    if has_shape(group, shape) { ranked_rises_in(group) == rises }
  }

  claim groups.sum(group => if has_shape(group, shape) { ranked_rises_in(group) } else { 0 })
    == rises * groups.count(group => has_shape(group, shape))

  if groups.size > 0 {
    equal_rises_multiply(groups[..groups.size - 1], shape, rises)
  }
}

// Each step rises, falls or is flat, and the flat ones are ranked as rises.
pub proof fn steps_add_up<T: Ordered + Exact>(groups: [[T?]], length: Length) {
  spec rises = groups.sum(group => rises_in(group))
  spec falls = groups.sum(group => falls_in(group))
  spec flat = groups.sum(group => flat_steps_in(group))

  require every group in groups { group.size == length and is_rankable(group) }

  claim rises + falls + flat == groups.size * (length - 1)
  claim rises + flat == groups.sum(group => ranked_rises_in(group))

  if groups.size > 0 {
    steps_add_up(groups[..groups.size - 1], length)
    steps_of_group(groups[groups.size - 1])
  }
}

proof fn steps_of_group<T: Ordered + Exact>(group: [T?]) {
  require group.size > 0, is_rankable(group)
  claim rises_in(group) + falls_in(group) + flat_steps_in(group) == group.size - 1
  claim rises_in(group) + flat_steps_in(group) == ranked_rises_in(group)
}

// Only a tied group has flat steps.
pub proof fn flat_steps_are_of_ties<T: Ordered + Exact>(
  series: [T?],
  length: Length,
  spacing: Spacing,
) {
  claim occurrences(series, length, spacing, :flat_step)
    <= groups_of(series, length, spacing).count(group => is_tied(group)) * (length - 1)

  occurrences_are_groups(series, length, spacing, :flat_step)
  flat_steps_at_most(groups_of(series, length, spacing), length)
}

proof fn flat_steps_at_most<T: Ordered + Exact>(groups: [[T?]], length: Length) {
  require every group in groups { group.size == length }
  claim groups.sum(group => flat_steps_in(group))
    <= groups.count(group => is_tied(group)) * (length - 1)

  if groups.size > 0 { flat_steps_at_most(groups[..groups.size - 1], length) }
}
