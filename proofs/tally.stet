// Lemmas about a tally's private counts.

part of tally

pub proof fn totals_are_groups<T: Ordered + Exact>(tally: Tally, series: [T?]) {
  spec groups = groups_of(series, tally.length, tally.spacing)

  require tally.is_tally_of(series)

  claim tally.untied.sum() == groups.count(group => not is_tied(group))
  claim tally.tied.sum() == groups.count(group => is_tied(group))

  counts_add_up(tally.untied, series, tally.length, tally.spacing, false)
  counts_add_up(tally.tied, series, tally.length, tally.spacing, true)
}

pub proof fn rises_are_of_groups<T: Ordered + Exact>(tally: Tally, series: [T?]) {
  spec groups = groups_of(series, tally.length, tally.spacing)

  require tally.is_tally_of(series)
  require every reading in series {
    if reading is some(value) { value == value }
  }

  claim tally.untied_rises()
    == groups.sum(group => if is_tied(group) { 0 } else { rises_in(group) })

  rises_add_up(tally.untied, series, tally.length, tally.spacing, tally.untied.size)
  prove every group in groups { 0 <= index_of(group) < tally.untied.size } by {
    index_in_range(group)
  }
}
