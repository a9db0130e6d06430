// Counts the patterns in a series of readings, at several spacings at once.

import ./pattern { Length, Spacing, is_unordered }
import ./tally { Tally }

// The pattern counts of a series. Its size depends on the length and spacings of the groups, and
// not on the number of readings.
pub type Summary<T: Ordered + Copy + Owned> {
  // There's one for each spacing, in the order that they were given.
  pub readonly tallies: List<Tally>,
  // The number of readings, not counting gaps.
  pub readonly readings: Size,
  // The number of NaNs and calls of `push_gap`.
  pub readonly gaps: Size,
  // The widest span of any group.
  reach: Size,
  // The latest readings since the last gap, which groups that are still to come may need.
  tail: List<T>,
}

// Summarizes a series in groups of `length` readings. At a spacing of 1 a group's readings are
// neighbors, at 2 they're every other one, and so on.
pub fn Summary.of(values: [T], length: Length, spacings: [Spacing]) -> Summary<T> {
  var summary = Summary<T>.new(length, spacings)
  summary.extend(values)
  summary
}

// Returns a summary that has no readings yet.
pub fn Summary.new(length: Length, spacings: [Spacing]) -> Summary<T> {
  tallies = spacings.map(spacing => Tally.new(length, spacing))
  reach = tallies.map(tally => tally.span()).max() else 0
  Summary { tallies, readings: 0, gaps: 0, reach, tail: [] }
}

// Adds the next reading. A NaN has no rank, so it's taken as a gap.
pub fn Summary.push(edit self, take value: T) {
  if is_unordered(value) { return @push_gap() }

  @readings += 1
  @tail.push(value)
  for edit tally in @tallies {
    start = @tail.size - 1 - tally.span()
    if start >= 0 { tally.record(@tail[start..]) }
  }

  forget_old(edit @tail, @reach)
}

// Marks a place where readings are missing. No group has readings from both sides of it.
pub fn Summary.push_gap(edit self) {
  @gaps += 1
  @tail.clear()
}

// Adds the next readings, from the earliest to the latest.
pub fn Summary.extend(edit self, values: [T]) {
  for value in values { @push(value) }
}

// Returns the counts at a spacing, or none if it isn't one of this summary's.
pub fn Summary.at_spacing(self, spacing: Int) -> read Tally? {
  @tallies.first_where(tally => tally.spacing == spacing)
}

// Drops the readings that no later group can reach. Waiting until they're half of the list keeps
// the cost of a reading the same however wide the spacing is.
fn forget_old<T>(edit tail: List<T>, reach: Size) {
  if tail.size > 2 * reach { tail.remove_range(0, tail.size - reach) }
}
