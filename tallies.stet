// The tallies of a summary or a window, of which there's one for each spacing.

import ./definition {
  Feature, is_head, is_tail, occurrences, occurrences_drop, occurrences_push, unbroken,
}
import ./pattern { Length, Spacing }
import ./tally { Tally, one_tally_per_series }

// Returns the first tally that has a spacing, or none if there isn't one.
internal fn tally_at(tallies: [Tally], spacing: Int) -> read Tally? {
  tallies.first_where(tally => tally.spacing == spacing)
}

// Says whether two lists of tallies have the same lengths and spacings, in the same order.
internal fn count_same_groups(ours: [Tally], theirs: [Tally]) -> Bool {
  claim result == (layout_of(ours) == layout_of(theirs))

  ours.size == theirs.size and every at, tally in ours {
    tally.length == theirs[at].length and tally.spacing == theirs[at].spacing
  }
}

// Records in each tally the group that ends at a series' latest place, if there is one. `tail` is
// the run that the series ends with, or as much of it as those groups can reach.
internal fn record_last_groups<T: Ordered + Copy + Owned>(
  edit tallies: List<Tally>,
  tail: [T],
  series: ProofOnly<List<T?>>,
) {
  spec earlier = series[..series.size - 1]

  proved require series.size > 0 and every tally in tallies {
    tally.is_tally_of(earlier) and is_tail(tail, series, tally.span() + 1)
  }

  claim is_updated_up_to(tallies.size, tallies, old tallies, series)

  for at, edit tally in tallies {
    invariant is_updated_up_to(at, tallies, old tallies, series)

    start = tail.size - 1 - tally.span()
    if start >= 0 { tally.record(tail[start..]) }
    prove every feature: Feature {
      tally.recorded(feature) == occurrences(series, tally.length, tally.spacing, feature)
    } by {
      if series[series.size - 1] is some(value) {
        occurrences_push(earlier, value, tail, tally.length, tally.spacing, feature)
      }
    }
  }
}

// Has each tally forget the group that starts at a series' earliest place, if there is one. `head`
// is the run that the series starts with.
internal fn forget_first_groups<T: Ordered + Copy + Owned>(
  edit tallies: List<Tally>,
  head: [T],
  series: ProofOnly<List<T?>>,
) {
  proved require series.size > 0 and is_head(head, series, head.size + 1)
  proved require every tally in tallies { tally.is_tally_of(series) }
  claim is_updated_up_to(tallies.size, tallies, old tallies, series[1..])

  for at, edit tally in tallies {
    invariant is_updated_up_to(at, tallies, old tallies, series[1..])

    prove every feature: Feature {
      tally.recorded(feature)
        == occurrences(series[1..], tally.length, tally.spacing, feature)
          + if tally.span() < head.size {
            occurrences(unbroken(head[..tally.span() + 1]), tally.length, tally.spacing, feature)
          } else {
            0
          }
    } by {
      occurrences_drop(series, head, tally.length, tally.spacing, feature)
    }

    if tally.span() < head.size {
      tally.forget(head[..tally.span() + 1], proof_only(series[1..]))
    }
  }
}

// The length and spacing of each tally.
internal spec fn layout_of(tallies: [Tally]) -> [(Length, Spacing)] {
  tallies.map(tally => (tally.length, tally.spacing))
}

// Whether the first `done` tallies have caught up with a series, and the rest are as they were.
internal spec fn is_updated_up_to<T: Ordered + Exact>(
  done: Int,
  tallies: [Tally],
  before: [Tally],
  series: [T?],
) -> Bool {
  tallies.size == before.size and every at, tally in tallies {
    tally.length == before[at].length
      and tally.spacing == before[at].spacing
      and if at < done { tally.is_tally_of(series) } else { tally == before[at] }
  }
}

internal proof fn same_series_same_tallies<T: Ordered + Exact>(
  ours: [Tally],
  theirs: [Tally],
  series: [T?],
) {
  require layout_of(ours) == layout_of(theirs)
  require every tally in ours { tally.is_tally_of(series) }
  require every tally in theirs { tally.is_tally_of(series) }
  claim ours == theirs

  prove every at in 0..ours.size { ours[at] == theirs[at] } by {
    one_tally_per_series(ours[at], theirs[at], series)
  }
}
