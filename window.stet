// Counts the patterns in the latest places of a series, at several spacings at once.

import ./pattern { Length, Spacing, is_unordered }
import ./places { Places }
import ./summary { Summary }
import ./tally { Tally }

// The most places that a window holds. Every reading, NaN and marked gap takes one.
pub type Width = Int where it >= 1

// The pattern counts of the groups that lie wholly within the latest places of a series. Its size
// grows with the places that it holds, and not with those that have left or are yet to be filled.
pub type Window<T: Ordered + Copy + Owned> {
  // There's one for each spacing, in the order that they were given.
  pub readonly tallies: List<Tally>,
  pub readonly width: Width,
  // The number of readings that it holds, not counting gaps.
  pub readonly readings: Size,
  // The number of NaNs and marked gaps that it holds.
  pub readonly gaps: Size,
  // The number of places that have left, which is the position of the earliest that it holds.
  pub readonly departed: Int,
  length: Length,
  places: Places<T>,
}

// The failure of a join whose windows don't count the same groups.
pub data WindowMismatch {}

pub WindowMismatch is Shown {
  fn text(self) -> Text {
    "windows can only be joined if they have the same length, spacings and width"
  }
}

// Returns the window that has slid over a series. Its groups are those of `Summary.of`.
pub fn Window.of(values: [T], length: Length, spacings: [Spacing], width: Width) -> Window<T> {
  var window = Window<T>.new(length, spacings, width)
  window.extend(values)
  window
}

// Returns a window that holds nothing yet.
pub fn Window.new(length: Length, spacings: [Spacing], width: Width) -> Window<T> {
  Window {
    tallies: spacings.map(spacing => Tally.new(length, spacing)),
    width,
    readings: 0,
    gaps: 0,
    departed: 0,
    length,
    places: Places<T>.new(),
  }
}

// Says whether the next place will push out the oldest.
pub fn Window.is_full(self) -> Bool { @readings + @gaps == @width }

// Adds the next reading. A NaN has no rank, so it's taken as a gap.
pub fn Window.push(edit self, take value: T) {
  @add(if is_unordered(value) { none } else { some(value) })
}

// Marks one place where readings are missing. No group has readings from both sides of it.
pub fn Window.push_gap(edit self) { @add(none) }

// Adds the next readings, from the earliest to the latest.
pub fn Window.extend(edit self, values: [T]) {
  for value in values { @push(value) }
}

// Adds the window of the chunk that comes straight after this one, as if all of that chunk had been
// pushed here. If readings are missing between the two, mark their places with `push_gap` first.
pub fn Window.join(edit self, later: Window<T>) fails WindowMismatch {
  if @length != later.length or @spacings() != later.spacings() or @width != later.width {
    fail WindowMismatch {}
  }

  for place in take later.places.list() { @add(place) }

  // If the later window has let any places go, it's full, and has pushed out all that was here.
  @departed += later.departed
}

fn Window.spacings(self) -> List<Spacing> { @tallies.map(tally => tally.spacing) }

// Adds a reading, or a gap for none, and pushes out the oldest place if there's no room.
fn Window.add(edit self, take place: T?) {
  if @is_full() {
    oldest = @places.first_run()
    forget_first_groups(edit @tallies, oldest)
    if oldest.is_empty() { @gaps -= 1 } else { @readings -= 1 }
    @places.drop_first()
    @departed += 1
  }

  if place is none { @gaps += 1 } else { @readings += 1 }
  @places.push(place)
  record_last_groups(edit @tallies, @places.last_run())
}

// Takes out of each tally the group that starts a run of readings, if the run is long enough.
fn forget_first_groups<T: Ordered>(edit tallies: List<Tally>, run: [T]) {
  for edit tally in tallies {
    if tally.span() < run.size { tally.forget(run[..tally.span() + 1]) }
  }
}

// Counts in each tally the group that ends a run of readings, if the run is long enough.
fn record_last_groups<T: Ordered>(edit tallies: List<Tally>, run: [T]) {
  for edit tally in tallies {
    start = run.size - 1 - tally.span()
    if start >= 0 { tally.record(run[start..]) }
  }
}

// Returns the counts at a spacing, or none if it isn't one of this window's.
pub fn Window.at_spacing(self, spacing: Int) -> read Tally? {
  @tallies.first_where(tally => tally.spacing == spacing)
}

// Returns an ordinary summary of just the places that are held now, which it counts afresh.
pub fn Window.summary(self) -> Summary<T> {
  var summary = Summary<T>.new(@length, @spacings())
  for place in @places.list() {
    if place is some(value) { summary.push(value) } else { summary.push_gap() }
  }

  summary
}
