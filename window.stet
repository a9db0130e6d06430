// Counts the patterns in the latest places of a series, at several spacings at once.

import ./pattern { Length, Spacing, is_unordered }
import ./places { Places }
import ./series { Reading, Series, as_place, has_no_nan }
import ./summary { Summary }
import ./tallies { count_same_groups, forget_first_groups, layout_of, record_last_groups, tally_at }
import ./tally { Tally }

// The most places that a window holds. Every reading, NaN and marked gap takes one.
pub type Width = Int where it >= 1

// The pattern counts of the groups that lie wholly within the latest places of a series. Its size
// grows with the places that it holds, and not with those that have left or are yet to be filled.
pub type Window<T: Ordered + Copy + Owned> {
  // There's one for each spacing, in the order that they were given.
  pub readonly tallies: List<Tally>,
  pub readonly width: Width,
  // The number of readings that it holds, not counting gaps.
  pub readonly readings: Size,
  // The number of NaNs and marked gaps that it holds.
  pub readonly gaps: Size,
  // The number of places that have left, which is the position of the earliest that it holds.
  pub readonly departed: Int,
  length: Length,
  places: Places<Reading<T>>,
  // All the places so far, even those that have left, which only claims can see.
  pub readonly series: ProofOnly<Series<T>>,
}
  // However a window was put together, it holds the latest places, and its counts are just theirs.
  claim @departed == max(@series.items.size - @width, 0)
  claim identical(@places.items(), @series.items[@departed..])
  claim every tally in @tallies {
    tally.length == @length and tally.is_tally_of(@places.items())
  }
  claim has_no_nan(@places.items())
  claim @gaps == @places.items().count(place => place is none)
    and @readings + @gaps == @places.items().size

// The failure of a join whose windows don't count the same groups, or that needs places which the
// later window has let go.
pub data WindowMismatch {}

pub WindowMismatch is Shown {
  fn text(self) -> Text {
    "windows can only be joined if they have the same length and spacings, "
      + "and the later one is at least as wide or has let no places go"
  }
}

// Returns the window that has slid over a series. Its groups are those of `Summary.of`.
pub fn Window.of(values: [T], length: Length, spacings: [Spacing], width: Width) -> Window<T> {
  claim identical(result.series.items, values.map(value => as_place(value)))
  claim result.layout() == (length, spacings, width)

  var window = Window<T>.new(length, spacings, width)
  window.extend(values)
  window
}

// Returns a window that holds nothing yet.
pub fn Window.new(length: Length, spacings: [Spacing], width: Width) -> Window<T> {
  claim result.series.items.size == 0
  claim result.layout() == (length, spacings, width)

  Window {
    tallies: spacings.map(spacing => Tally.new(length, spacing)),
    width,
    readings: 0,
    gaps: 0,
    departed: 0,
    length,
    places: Places<Reading<T>>.new(),
    series: proof_only(Series<T> { items: [] }),
  }
}

// Says whether the next place will push out the oldest.
pub fn Window.is_full(self) -> Bool {
  claim result == (@series.items.size >= @width)

  @readings + @gaps == @width
}

// Adds the next reading. A NaN has no rank, so it's taken as a gap.
pub fn Window.push(edit self, take value: T) {
  claim identical(@series.items, old @series.items + [as_place(old value)])
  claim @layout() == (old self).layout()

  reading = Reading { value }
  @push_place(if is_unordered(reading) { none } else { some(reading) })
}

// Marks one place where readings are missing. No group has readings from both sides of it.
pub fn Window.push_gap(edit self) {
  claim identical(@series.items, old @series.items + [none])
  claim @layout() == (old self).layout()

  @push_place(none)
}

// Adds the next readings, from the earliest to the latest.
pub fn Window.extend(edit self, values: [T]) {
  claim identical(@series.items, old @series.items + values.map(value => as_place(value)))
  claim @layout() == (old self).layout()

  for value in values { @push(value) }
}

// Adds the window of the chunk that comes straight after this one, as if all of that chunk had been
// pushed here. If readings are missing between the two, mark their places with `push_gap` first.
// The later window may have any width, but if it's narrower, it has to hold all of its chunk.
// The work only grows with the later window's places that are kept.
pub fn Window.join(edit self, later: Window<T>) fails WindowMismatch {
  claim fails
    == ((old self).layout().0 != later.layout().0
      or (old self).layout().1 != later.layout().1
      or later.width < min(old @width, later.series.items.size))
  claim if succeeds {
    identical(@series.items, old @series.items + later.series.items)
  } else {
    identical(self, old self)
  }

  claim @layout() == (old self).layout()

  // Unlike a summary, a window has a length even if it has no tallies.
  if @length != later.length or not count_same_groups(@tallies, later.tallies) {
    fail WindowMismatch {}
  }

  // This window would have to hold some of the places that have left the later one.
  if later.width < @width and later.departed > 0 { fail WindowMismatch {} }

  // Any more of the later window's places than fit here would only be pushed out again.
  held = later.readings + later.gaps
  skipped = max(held - @width, 0)
  var kept = later.places.latest_first(held - skipped)
  while kept.pop() is some(place) {
    invariant identical(
      @series.items + kept.reversed(),
      old @series.items + later.places.items()[skipped..],
    )

    @push_place(place)
  }

  // If any places were let go or skipped, the rest have filled this width, and so pushed out all
  // that was here.
  @departed += later.departed + skipped
  @series = proof_only(Series<T> { items: old @series.items + later.series.items })
}

// Adds a reading, or a gap for none, and pushes out the oldest place if there's no room.
fn Window.push_place(edit self, take place: Reading<T>?) {
  proved require if place is some(value) { value == value }
  claim identical(@series.items, old @series.items + [old place])
  claim @layout() == (old self).layout()

  if @is_full() {
    forget_first_groups(edit @tallies, @places.first_run(), proof_only(@places.items()))
    if @places.first_run().is_empty() { @gaps -= 1 } else { @readings -= 1 }
    @places.drop_first()
    @departed += 1
  }

  @series = proof_only(Series<T> { items: @series.items + [place] })
  if place is none { @gaps += 1 } else { @readings += 1 }
  @places.push(place)
  record_last_groups(edit @tallies, @places.last_run(), proof_only(@places.items()))
}

// Returns the counts at a spacing, or none if it isn't one of this window's.
pub fn Window.at_spacing(self, spacing: Int) -> read Tally? {
  claim (result is none) == every tally in @tallies { tally.spacing != spacing }
  claim if result is some(tally) { tally.spacing == spacing and @tallies.has(tally) }

  tally_at(@tallies, spacing)
}

// Returns an ordinary summary of just the places that are held now, which it counts afresh.
pub fn Window.summary(self) -> Summary<T> {
  claim identical(result.series.items, @series.items[@departed..])
  claim result.layout() == layout_of(@tallies)

  var summary = Summary<T>.new(@length, @tallies.map(tally => tally.spacing))
  var places = @places.latest_first(@readings + @gaps)
  while places.pop() is some(place) {
    invariant identical(summary.series.items + places.reversed(), @places.items())

    if place is some(reading) { summary.push(reading.value) } else { summary.push_gap() }
  }

  summary
}

// The length, spacings and width that a window was given.
pub spec fn Window.layout(self) -> (Length, [Spacing], Width) {
  (@length, @tallies.map(tally => tally.spacing), @width)
}
