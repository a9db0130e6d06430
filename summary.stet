// Counts the patterns in a series of readings, at several spacings at once.

import ./definition { Feature, is_head, is_tail, occurrences, occurrences_join }
import ./pattern { Length, Spacing, is_unordered }
import ./series { Reading, Series, as_place, has_no_nan }
import ./tallies { count_same_groups, is_updated_up_to, layout_of, record_last_groups, tally_at }
import ./tally { Tally }

// The pattern counts of a series. Its size depends on the length and spacings of the groups, and
// not on the number of readings.
pub type Summary<T: Ordered + Copy + Owned> {
  // There's one for each spacing, in the order that they were given.
  pub readonly tallies: List<Tally>,
  // The number of readings, not counting gaps.
  pub readonly readings: Size,
  // The number of NaNs and calls of `push_gap`.
  pub readonly gaps: Size,
  // The widest span of any group.
  reach: Size,
  // The earliest readings, up to `reach` of them or the first gap, which a join needs.
  head: List<Reading<T>>,
  // The latest readings since the last gap, which groups that are still to come may need.
  tail: List<Reading<T>>,
  // All the places so far, which only claims can see.
  pub readonly series: ProofOnly<Series<T>>,
}
  // However a summary was put together, its counts are those of its whole series.
  claim every tally in @tallies { tally.is_tally_of(@series.items) }
  claim has_no_nan(@series.items)
  claim @gaps == @series.items.count(place => place is none)
    and @readings + @gaps == @series.items.size
  claim every tally in @tallies { tally.span() <= @reach }
  claim @reach == 0 or any tally in @tallies { tally.span() == @reach }
  claim @head.size <= @reach and is_head(@head, @series.items, @reach)
  claim @tail.size <= 2 * @reach and is_tail(@tail, @series.items, @reach)

// The failure of a join whose summaries don't count the same groups.
pub data Mismatch {}

pub Mismatch is Shown {
  fn text(self) -> Text {
    "summaries can only be joined if they have the same length and spacings"
  }
}

// Summarizes a series in groups of `length` readings. At a spacing of 1 a group's readings are
// neighbors, at 2 they're every other one, and so on.
pub fn Summary.of(values: [T], length: Length, spacings: [Spacing]) -> Summary<T> {
  claim identical(result.series.items, values.map(value => as_place(value)))
  claim result.layout() == spacings.map(spacing => (length, spacing))

  var summary = Summary<T>.new(length, spacings)
  summary.extend(values)
  summary
}

// Returns a summary that has no readings yet.
pub fn Summary.new(length: Length, spacings: [Spacing]) -> Summary<T> {
  claim result.series.items.size == 0
  claim result.layout() == spacings.map(spacing => (length, spacing))

  tallies = spacings.map(spacing => Tally.new(length, spacing))
  reach = tallies.map(tally => tally.span()).max() else 0
  Summary {
    tallies,
    readings: 0,
    gaps: 0,
    reach,
    head: [],
    tail: [],
    series: proof_only(Series<T> { items: [] }),
  }
}

// Adds the next reading. A NaN has no rank, so it's taken as a gap.
pub fn Summary.push(edit self, take value: T) {
  claim identical(@series.items, old @series.items + [as_place(old value)])
  claim @layout() == (old self).layout()

  reading = Reading { value }
  if is_unordered(reading) { return @push_gap() }

  @series = proof_only(Series<T> { items: @series.items + [some(reading)] })
  @readings += 1
  if @gaps == 0 and @head.size < @reach { @head.push(reading) }
  @tail.push(reading)
  record_last_groups(edit @tallies, @tail, proof_only(@series.items))
  drop_old_readings(edit @tail, @reach)
}

// Marks one place where readings are missing. No group has readings from both sides of it.
pub fn Summary.push_gap(edit self) {
  claim identical(@series.items, old @series.items + [none])
  claim @layout() == (old self).layout()

  @series = proof_only(Series<T> { items: @series.items + [none] })
  @gaps += 1
  @tail.clear()
}

// Adds the next readings, from the earliest to the latest.
pub fn Summary.extend(edit self, values: [T]) {
  claim identical(@series.items, old @series.items + values.map(value => as_place(value)))
  claim @layout() == (old self).layout()

  for value in values { @push(value) }
}

// Adds the summary of the chunk that comes straight after this one, as if its readings had been
// pushed here. If readings are missing between the two, call `push_gap` first. It goes through
// every pattern, so `extend` is quicker for a chunk of far fewer than length! readings.
pub fn Summary.join(edit self, later: Summary<T>) fails Mismatch {
  claim fails == ((old self).layout() != later.layout())
  claim if succeeds {
    identical(@series.items, old @series.items + later.series.items)
  } else {
    identical(self, old self)
  }

  claim @layout() == (old self).layout()

  if not count_same_groups(@tallies, later.tallies) { fail Mismatch {} }

  proof layout_settles_reach(self, later)
  @series = proof_only(Series<T> { items: @series.items + later.series.items })
  cut = @tail.size
  @tail.extend(later.head)
  for at, edit tally in @tallies {
    invariant is_updated_up_to(at, @tallies, old @tallies, @series.items)

    tally.add(later.tallies[at])
    tally.record_across(@tail, cut)
    prove every feature: Feature {
      tally.recorded(feature) == occurrences(@series.items, tally.length, tally.spacing, feature)
    } by {
      occurrences_join(
        old @series.items,
        old @tail,
        later.head,
        later.series.items,
        tally.length,
        tally.spacing,
        feature,
      )
    }
  }

  if @gaps == 0 { @head.extend(later.head.first_items(@reach - @head.size)) }

  // If the later chunk is no more than its head, the tail already ends with all of it.
  if later.gaps > 0 or later.readings > later.head.size { @tail = later.tail }
  drop_old_readings(edit @tail, @reach)
  @readings += later.readings
  @gaps += later.gaps
}

// Returns the counts at a spacing, or none if it isn't one of this summary's.
pub fn Summary.at_spacing(self, spacing: Int) -> read Tally? {
  claim (result is none) == every tally in @tallies { tally.spacing != spacing }
  claim if result is some(tally) { tally.spacing == spacing and @tallies.has(tally) }

  tally_at(@tallies, spacing)
}

// Drops the readings that no later group can reach. Waiting until they're half of the list keeps
// the cost of a reading the same however wide the spacing is.
fn drop_old_readings<T>(edit tail: List<T>, reach: Size) {
  if tail.size > 2 * reach { tail.remove_range(0, tail.size - reach) }
}

// The length and spacing of each tally.
pub spec fn Summary.layout(self) -> [(Length, Spacing)] { layout_of(@tallies) }

proof fn layout_settles_reach<T: Ordered + Copy + Owned>(a: Summary<T>, b: Summary<T>) {
  require a.layout() == b.layout()
  claim a.reach == b.reach
}
