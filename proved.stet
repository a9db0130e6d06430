// Laws about what a user gets from several calls. Each makes the real calls, and returns whether
// the law held. This file is only here for its proofs, and the package's users can't import it.
//
// `stet prove` prints "Not proved, since this program doesn't build their code" for some steps.
// That isn't a hole. It also proves the demo and each program in test/ by itself, and one that
// never makes a Window, say, has no type to prove a window's steps for. `laws_for_common_types`
// makes every generic call, so all the steps are proved here, as `stet prove proved.stet` shows.

import ./definition { Feature, are_ordered_alike, occurrences, occurrences_alike, occurrences_gap }
import ./groups { count_ranked, falls_in, groups_of, is_tied, occurrences_have_ranks, rises_in }
import ./series { Reading, as_place }
import ./tallies { same_series_same_tallies }
import ./tally { is_balance, meets_risk, steps_are_of_groups, totals_are_groups }

// Without this import, updown.stet would be proved by itself too, with no type for any step.
import ./updown { Length, Odds, Pattern, Spacing, Summary, Tally, Ties, Width, Window }

// The laws below rank the readings in a series. Each of those holds the value that the caller gave,
// and ranks just as that does. Only a value that isn't equal to itself becomes a gap.
fn readings_rank_as_their_values<T: Ordered + Copy + Owned>(a: T, b: T) -> ProofOnly<Bool> {
  claim result

  first = Reading { value: a }
  second = Reading { value: b }
  proof_only(
    identical(as_place(a), if a == a { some(first) } else { none })
      and (first == second) == (a == b)
      and (first < second) == (a < b)
  )
}

// Every group is counted once, as tied or as untied, and nothing else is.
fn each_group_is_counted_once<T: Ordered + Copy + Owned>(
  summary: Summary<T>,
  at: Size,
) -> ProofOnly<Bool> {
  require at < summary.tallies.size
  claim result

  tally = summary.tallies[at]
  untied = tally.untied_groups()
  tied = tally.tied_groups()
  counts = tally.counts()
  counts_with_ties = tally.counts(:earlier_is_lower)
  spec groups = groups_of(summary.series.items, tally.length, tally.spacing)
  proof totals_are_groups(tally, summary.series.items)
  proof_only(
    untied == groups.count(group => not is_tied(group))
      and tied == groups.count(group => is_tied(group))
      and counts.sum() == untied
      and counts_with_ties.sum() == groups.size
  )
}

// A pattern's count is the number of groups that really have its ranks. Those with equal readings
// are left out unless the caller asks for them.
fn counts_are_of_real_ranks<T: Ordered + Copy + Owned>(
  summary: Summary<T>,
  at: Size,
  pattern: Pattern,
  ties: Ties,
) -> ProofOnly<Bool> {
  require at < summary.tallies.size, pattern.length == summary.tallies[at].length
  claim result

  tally = summary.tallies[at]
  ranks = pattern.ranks()
  count = tally.count(pattern, ties)
  listed = tally.counts(ties)[pattern.index]
  is_seen = tally.seen().has(pattern)
  spec groups = groups_of(summary.series.items, tally.length, tally.spacing)
  proof occurrences_have_ranks(
    summary.series.items, tally.length, tally.spacing, pattern.index, ranks,
  )
  proof_only(
    count == count_ranked(groups, ranks, ties is :earlier_is_lower)
      and listed == count
      and is_seen == (count_ranked(groups, ranks, false) > 0)
  )
}

// A pattern is reported exactly when no group without a tie has it, and there are enough of those.
fn missing_patterns_need_evidence<T: Ordered + Copy + Owned>(
  summary: Summary<T>,
  at: Size,
  pattern: Pattern,
  one_in: Odds,
) -> ProofOnly<Bool> {
  require at < summary.tallies.size, pattern.length == summary.tallies[at].length
  claim result

  tally = summary.tallies[at]
  ranks = pattern.ranks()
  needed = tally.groups_needed(one_in)
  is_reported = tally.missing(one_in) is :meaningful(patterns) and patterns.has(pattern)
  spec groups = groups_of(summary.series.items, tally.length, tally.spacing)
  spec evidence = groups.count(group => not is_tied(group))
  proof totals_are_groups(tally, summary.series.items)
  proof occurrences_have_ranks(
    summary.series.items, tally.length, tally.spacing, pattern.index, ranks,
  )
  proof_only(
    is_reported == (count_ranked(groups, ranks, false) == 0 and evidence >= needed)
      and if is_reported { meets_risk(evidence, tally.length, one_in) }
  )
}

// The balance is that of the real steps in all the groups, tied or not, and a flat step never
// passes for a rise or a fall.
fn balance_is_of_real_steps<T: Ordered + Copy + Owned>(
  summary: Summary<T>,
  at: Size,
) -> ProofOnly<Bool> {
  require at < summary.tallies.size
  claim result

  tally = summary.tallies[at]
  balance = tally.rise_balance()
  spec groups = groups_of(summary.series.items, tally.length, tally.spacing)
  spec rises = groups.sum(group => rises_in(group))
  spec falls = groups.sum(group => falls_in(group))
  proof steps_are_of_groups(tally, summary.series.items)
  proof_only(is_balance(balance, rises, rises + falls))
}

// Unless the caller asks to rank ties, no entropy, asymmetry or distance comes from a tally in
// which most groups are tied. Any other tally that has a group gives them.
fn a_few_groups_never_speak_for_all<T: Ordered + Copy + Owned>(
  ours: Summary<T>,
  at: Size,
  theirs: Summary<T>,
  their_at: Size,
  ties: Ties,
) -> ProofOnly<Bool> {
  require at < ours.tallies.size, their_at < theirs.tallies.size
  require theirs.tallies[their_at].length == ours.tallies[at].length
  claim result

  tally = ours.tallies[at]
  other = theirs.tallies[their_at]
  has_entropy = tally.entropy(ties) is not none
  has_bits = tally.entropy_bits(ties) is not none
  has_asymmetry = tally.time_asymmetry() is not none
  has_distance = tally.distance(other, ties) is not none
  spec groups = groups_of(ours.series.items, tally.length, tally.spacing)
  spec their_groups = groups_of(theirs.series.items, other.length, other.spacing)
  proof totals_are_groups(tally, ours.series.items)
  proof totals_are_groups(other, theirs.series.items)
  proof_only(
    has_entropy == can_be_scored(groups, ties)
      and has_bits == can_be_scored(groups, ties)
      and has_asymmetry == can_be_scored(groups, :left_out)
      and has_distance == (can_be_scored(groups, ties) and can_be_scored(their_groups, ties))
  )
}

spec fn can_be_scored<T: Ordered + Exact>(groups: [[T?]], ties: Ties) -> Bool {
  groups.size > 0
    and (ties is :earlier_is_lower or 2 * groups.count(group => is_tied(group)) <= groups.size)
}

// Unless the caller asks for them, groups with ties have no say in the shares, nor in a score that
// isn't withheld.
pub proof fn ties_are_ignored(a: Tally, b: Tally, other: Tally) {
  spec are_given = a.tied_groups() <= a.untied_groups() and b.tied_groups() <= b.untied_groups()

  require a.length == b.length, other.length == a.length, a.counts() == b.counts()

  claim identical(a.shares(), b.shares())
  claim if are_given {
    identical(a.entropy_bits(), b.entropy_bits()) and identical(a.entropy(), b.entropy())
  }

  claim if are_given { identical(a.distance(other), b.distance(other)) }
  claim if are_given { identical(other.distance(a), other.distance(b)) }
  claim if are_given { identical(a.time_asymmetry(), b.time_asymmetry()) }
}

// Joined chunks give exactly the counts of one pass.
fn joining_matches_one_pass<T: Ordered + Copy + Owned>(
  chunks: [List<T>],
  length: Length,
  spacings: [Spacing],
) -> ProofOnly<Bool> {
  claim succeeds and result

  var joined = Summary<T>.new(length, spacings), values = List<T>()
  for chunk in chunks {
    invariant identical(joined.series.items, values.map(value => as_place(value)))

    // This is why no join is refused.
    invariant joined.layout() == spacings.map(spacing => (length, spacing))

    joined.join(Summary.of(chunk, length, spacings))
    values.extend(chunk)
  }

  one_pass = Summary.of(values, length, spacings)
  proof same_series_same_tallies(joined.tallies, one_pass.tallies, joined.series.items)
  proof_only(joined.tallies == one_pass.tallies)
}

// Any strictly increasing transformation leaves every count unchanged, even if it changes the type.
fn only_order_matters<T: Ordered + Copy + Owned, U: Ordered + Copy + Owned>(
  values: [T],
  transformed: [U],
  length: Length,
  spacings: [Spacing],
) -> ProofOnly<Bool> {
  claim if keeps_order(values, transformed) { result }

  ours = Summary.of(values, length, spacings)
  theirs = Summary.of(transformed, length, spacings)
  proof if keeps_order(values, transformed) {
    prove are_ordered_alike(ours.series.items, theirs.series.items)
    prove every spacing in spacings {
      every feature: Feature {
        occurrences(ours.series.items, length, spacing, feature)
          == occurrences(theirs.series.items, length, spacing, feature)
      }
    } by {
      occurrences_alike(ours.series.items, theirs.series.items, length, spacing, feature)
    }

    same_series_same_tallies(ours.tallies, theirs.tallies, ours.series.items)
  }

  proof_only(ours.tallies == theirs.tallies)
}

// No pattern spans a gap, so the counts are just those of its two sides.
fn nothing_spans_a_gap<T: Ordered + Copy + Owned>(
  earlier: Summary<T>,
  later: Summary<T>,
) -> ProofOnly<Bool> {
  claim if earlier.layout() == later.layout() { succeeds and result }

  var whole = copy earlier
  whole.push_gap()
  whole.join(later)
  prove every tally in whole.tallies {
    every feature: Feature {
      tally.recorded(feature)
        == occurrences(earlier.series.items, tally.length, tally.spacing, feature)
          + occurrences(later.series.items, tally.length, tally.spacing, feature)
    }
  } by {
    occurrences_gap(earlier.series.items, later.series.items, tally.length, tally.spacing, feature)
  }

  proof_only(
    every at,
    tally in whole.tallies {
      every feature: Feature {
        tally.recorded(feature)
          == earlier.tallies[at].recorded(feature) + later.tallies[at].recorded(feature)
      }
    },
  )
}

// A window's tallies equal those of any summary of just its latest places, so they give the same
// answers, and the places before those leave no trace.
fn a_window_is_its_latest_places<T: Ordered + Copy + Owned>(
  window: Window<T>,
  fresh: Summary<T>,
) -> ProofOnly<Bool> {
  spec given = window.series.items
  spec latest = given[max(given.size - window.width, 0)..]
  spec is_of_latest = identical(fresh.series.items, latest)
    and fresh.layout() == window.layout().1.map(spacing => (window.layout().0, spacing))

  claim if is_of_latest { result }

  is_full = window.is_full()
  proof if is_of_latest {
    same_series_same_tallies(window.tallies, fresh.tallies, latest)
  }

  proof_only(
    window.tallies == fresh.tallies
      and window.readings == fresh.readings
      and window.gaps == fresh.gaps
      and window.departed == given.size - latest.size
      and is_full == (latest.size == window.width)
  )
}

// Joined windows are exactly the window of one pass, and so would go on alike. Each chunk's window
// has a width of its own. A join is never refused if that holds all that one pass would keep of it.
fn joined_windows_match_one_pass<T: Ordered + Copy + Owned>(
  chunks: [(List<T>, Width)],
  length: Length,
  spacings: [Spacing],
  width: Width,
) -> ProofOnly<Bool> {
  claim if succeeds { result }
  claim if chunks.all(chunk => chunk.1 >= width or chunk.1 >= chunk.0.size) { succeeds }

  var joined = Window<T>.new(length, spacings, width), values = List<T>()
  for (chunk, chunk_width) in chunks {
    invariant identical(joined.series.items, values.map(value => as_place(value)))
    invariant joined.layout() == (length, spacings, width)

    joined.join(Window.of(chunk, length, spacings, chunk_width))
    values.extend(chunk)
  }

  one_pass = Window.of(values, length, spacings, width)
  proof same_series_same_tallies(
    joined.tallies,
    one_pass.tallies,
    joined.series.items[joined.departed..],
  )
  proof_only(
    identical(joined.series.items, one_pass.series.items)
      and joined.width == width
      and joined.tallies == one_pass.tallies
      and joined.readings == one_pass.readings
      and joined.gaps == one_pass.gaps
      and joined.departed == one_pass.departed
  )
}

// A generic function is only proved for the types that it's called with.
pub fn laws_for_common_types(ints: [Int], floats: [F64], texts: [Text]) {
  laws_for(ints, floats)
  laws_for(floats, texts)
  laws_for(texts, ints)
}

fn laws_for<T: Ordered + Copy + Owned, U: Ordered + Copy + Owned>(values: [T], others: [U]) {
  for value in values { _ = readings_rank_as_their_values(value, values[0]) }
  _ = joining_matches_one_pass([copy values], 3, [1])
  _ = only_order_matters(values, values, 3, [1])
  _ = only_order_matters(values, others, 3, [1])
  _ = joined_windows_match_one_pass([(copy values, 6)], 3, [1], 5)
  var window = Window.of(values, 3, [1], 5)
  window.push_gap()
  _ = window.at_spacing(1)
  _ = a_window_is_its_latest_places(window, window.summary())
  summary = Summary.of(values, 3, [1])
  _ = nothing_spans_a_gap(summary, summary)
  _ = summary.at_spacing(1)
  _ = each_group_is_counted_once(summary, 0)
  _ = balance_is_of_real_steps(summary, 0)
  _ = a_few_groups_never_speak_for_all(summary, 0, summary, 0, :left_out)
  pattern = Pattern.like(values.first_items(3)) else return
  _ = counts_are_of_real_ranks(summary, 0, pattern, :left_out)
  _ = missing_patterns_need_evidence(summary, 0, pattern, 100)
}

spec fn keeps_order<T: Ordered + Exact, U: Ordered + Exact>(values: [T], transformed: [U]) -> Bool {
  values.size == transformed.size and every i in 0..values.size {
    every j in 0..values.size {
      (values[i] < values[j]) == (transformed[i] < transformed[j])
        and (values[i] == values[j]) == (transformed[i] == transformed[j])
    }
  }
}
