// Lemmas about a tally's private counts.

part of tally

pub proof fn totals_are_groups<T: Ordered + Exact>(tally: Tally, series: [T?]) {
  spec groups = groups_of(series, tally.length, tally.spacing)

  require tally.is_tally_of(series)

  claim tally.untied.sum() == groups.count(group => not is_tied(group))
  claim tally.tied.sum() == groups.count(group => is_tied(group))
  claim tally.untied.sum() + tally.tied.sum() == groups.size

  counts_add_up(tally.untied, series, tally.length, tally.spacing, false)
  counts_add_up(tally.tied, series, tally.length, tally.spacing, true)
}

pub proof fn steps_are_of_groups<T: Ordered + Exact>(tally: Tally, series: [T?]) {
  spec groups = groups_of(series, tally.length, tally.spacing)
  spec rises = groups.sum(group => rises_in(group))
  spec falls = groups.sum(group => falls_in(group))

  require tally.is_tally_of(series)
  require has_no_nan(series)

  claim pattern_rises(tally.untied, tally.length) + pattern_rises(tally.tied, tally.length)
    == rises + tally.flat_steps
  claim (tally.untied.sum() + tally.tied.sum()) * (tally.length - 1)
    == rises + falls + tally.flat_steps

  totals_are_groups(tally, series)
  occurrences_are_groups(series, tally.length, tally.spacing, :flat_step)
  groups_are_rankable(series, tally.length, tally.spacing)
  steps_add_up(groups, tally.length)
  rises_add_up(tally.untied, series, tally.length, tally.spacing, false)
  rises_add_up(tally.tied, series, tally.length, tally.spacing, true)
  prove every group in groups { 0 <= index_of(group) < tally.untied.size } by {
    index_in_range(group)
  }

  rises_below_all(groups, tally.untied.size)
  prove tally.flat_steps == groups.sum(group => flat_steps_in(group))
}

// The counts of a series leave nothing about a tally open.
pub proof fn one_tally_per_series<T: Ordered + Exact>(a: Tally, b: Tally, series: [T?]) {
  require a.length == b.length, a.spacing == b.spacing
  require a.is_tally_of(series), b.is_tally_of(series)
  claim a == b

  prove every index in 0..a.untied.size {
    a.recorded(:shape(Shape { index, has_tie: false }))
        == b.recorded(:shape(Shape { index, has_tie: false }))
      and a.untied[index] == b.untied[index]
  }

  prove every index in 0..a.untied.size {
    a.recorded(:shape(Shape { index, has_tie: true }))
        == b.recorded(:shape(Shape { index, has_tie: true }))
      and a.tied[index] == b.tied[index]
  }

  prove a.recorded(:flat_step) == b.recorded(:flat_step)
}
