// Generated inputs, ways to build summaries and windows, and checks that several files share. These
// call the package, which model.tests never does.

import updown { Length, Pattern, Spacing, Summary, Tally, Ties, Width, Window }
import ./model { model_balance, model_counts }

// These are small so that generated series have many groups, with and without ties.
pub type Level = Int where 0 <= it <= 15
pub type ShortLength = Int where 2 <= it <= 5
pub type ShortSpacing = Int where 1 <= it <= 4
pub type ShortWidth = Int where 1 <= it <= 20

// A caller's own type of reading.
pub data Grade { band: Int, step: Int }

Grade is Ordered

pub fn grade_of(level: Level) -> Grade { Grade { band: level / 4, step: level % 4 } }

// Turns generated levels into places, in which none stands for a gap.
pub fn with_gaps(levels: [Level]) -> List<Int?> {
  levels.map(level => if level == 7 { none } else { some(Int(level)) })
}

pub fn summarize(places: [Int?], length: Length, spacings: [Spacing]) -> Summary<Int> {
  var summary = Summary<Int>.new(length, spacings)
  for place in places {
    if place is some(value) { summary.push(value) } else { summary.push_gap() }
  }

  summary
}

pub fn slide(places: [Int?], length: Length, spacings: [Spacing], width: Width) -> Window<Int> {
  var window = Window<Int>.new(length, spacings, width)
  for place in places {
    if place is some(value) { window.push(value) } else { window.push_gap() }
  }

  window
}

// Counts the groups of neighbors.
pub fn tally_of<T: Ordered + Copy + Owned>(values: [T], length: Length) -> Tally {
  Summary.of(values, length, [1]).tallies[0]
}

pub fn is_mostly_tied(tally: Tally) -> Bool { tally.tied_groups() > tally.untied_groups() }

// Has one group of each pattern, or of every other one at a stride of 2.
pub fn even_mix(length: Length, stride: Int = 1) -> Summary<Int> {
  var summary = Summary<Int>.new(length, [1])
  for pattern in Pattern.all(length) {
    if pattern.index % stride == 0 { summary.extend(pattern.ranks()) }
    summary.push_gap()
  }

  summary
}

// Checks every count of a summary of some places, and the balance of its steps.
pub fn expect_counts(summary: Summary<Int>, places: [Int?]) {
  expect summary.gaps == places.count(place => place is none)
  expect summary.readings + summary.gaps == places.size
  for tally in summary.tallies {
    expect tally.rise_balance() == model_balance(places, tally.length, tally.spacing)
    for ties in Ties.all {
      expected = model_counts(places, tally.length, tally.spacing, ties)
      expect tally.counts(ties)
        == Pattern.all(tally.length).map(pattern => expected.get(pattern.ranks()) else 0)
    }
  }
}

// Checks that a window is that of all the places that it was given. Equal tallies answer alike.
pub fn expect_window(window: Window<Int>, places: [Int?], length: Length, spacings: [Spacing]) {
  held = places.last_items(window.width)
  fresh = summarize(held, length, spacings)
  expect window.tallies == fresh.tallies
  expect window.readings == fresh.readings and window.gaps == fresh.gaps
  expect window.departed == places.size - held.size
  expect window.is_full() == (places.size >= window.width)
}
