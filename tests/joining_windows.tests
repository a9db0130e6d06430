// The rules for joining windows, each with its tests.

import sim
import tasks
import updown { Spacing, Window, WindowMismatch }
import /test/support/listing { listed }
import ./helpers {
  Level, ShortLength, ShortSpacing, ShortWidth, expect_counts, expect_window, slide, with_gaps,
}

// Rule: a join gives the window of one pass, at the earlier window's width.

test "joined windows are the window of one pass, even if a later one has let places go" {
  chunks: List<List<Int>> = if each(true, false) {
    [[4, 7, 9], [10], [], [6, 11, 3]]
  } else {
    [[4], [7, 9, 10, 6, 11, 3]]
  }

  var window = Window.of(chunks[0], 3, [1], 5)
  for chunk in chunks[1..] { window.join(Window.of(chunk, 3, [1], 5)) }
  expect window.departed == 2 and listed(window.tallies[0]) == "102: 1, 120: 2"
  expect_window(window, [4, 7, 9, 10, 6, 11, 3], 3, [1])
}

test "a window keeps its width when it takes a wider one" {
  var window = Window.of([4, 7, 9], 3, [1], 5)
  window.join(Window.of([10, 6, 11, 3], 3, [1], 100))
  expect window.is_full() and window.width == 5 and window.departed == 2
  expect listed(window.tallies[0]) == "102: 1, 120: 2"

  window.join(Window.of([5, 8], 3, [1], 6))
  expect window.departed == 4 and listed(window.tallies[0]) == "012: 1, 120: 1, 201: 1"
}

test "a window takes a narrower one that holds all of its chunk, even if that fills it" {
  var window = Window.of([4, 7, 9, 10], 3, [1], 5)
  window.join(Window.of([6, 11, 3], 3, [1], 3))
  expect window.is_full() and window.width == 5 and window.departed == 2
  expect listed(window.tallies[0]) == "102: 1, 120: 2"
}

test "an empty window takes the newest places of a wider one, which stays as it was" {
  wide = Window.of([4, 7, 9, 10, 6, 11, 3], 3, [1], 6)
  var newest = Window<Int>.new(3, [1], 4)
  newest.join(wide)
  expect newest.readings == 4 and newest.departed == 3
  expect listed(newest.tallies[0]) == "102: 1, 120: 1"
  expect wide.width == 6 and wide.readings == 6 and wide.departed == 1
  expect listed(wide.tallies[0]) == "012: 1, 102: 1, 120: 2"
}

test "a join may keep the later window's places from just after a gap, from the gap, or all" {
  (width, readings, gaps, departed, counts) = each(
    (7, 6, 1, 5, "021: 1, 210: 1"),
    (8, 6, 2, 4, "021: 1, 210: 1"),
    (11, 9, 2, 1, "021: 1, 201: 1, 210: 1"),
  )

  nan = 0.0 / 0.0
  var window = Window.of([4.0, 7.0], 3, [1], width)
  window.join(Window.of([1.0, 5.0, nan, 2.0, 6.0, 3.0, nan, 9.0, 8.0, 7.0], 3, [1], 10))
  expect window.readings == readings and window.gaps == gaps and window.departed == departed
  expect listed(window.tallies[0]) == counts
}

test "a window of another width brings its gaps, and more readings can follow" {
  var window = Window.of([1.0, 5.0, 2.0, 6.0], 3, [1, 2], 8)
  window.join(Window.of([3.0, 0.0 / 0.0, 9.0], 3, [1, 2], 4))
  expect window.readings == 6 and window.gaps == 1 and not window.is_full()
  expect window.tallies.map(listed) == ["021: 2, 102: 1", "012: 1"]

  window.extend([8.0, 7.0])
  expect window.departed == 1 and window.tallies.map(listed) == ["021: 1, 102: 1, 210: 1", ""]
  expect window.tallies[1].tied_groups() == 0
}

test "windows with no spacings still join their places" {
  var window = Window.of([1.0, 0.0 / 0.0, 2.0], 3, [], 4)
  window.join(Window.of([3.0, 0.0 / 0.0, 4.0], 3, [], 3))
  expect window.is_full() and window.readings == 3 and window.gaps == 1 and window.departed == 2

  summary = window.summary()
  expect summary.readings == 3 and summary.gaps == 1 and summary.tallies.is_empty()
}

test "it doesn't matter which two of three windows are joined first, wherever the cuts are" {
  places: List<Int?> = [3, 1, 4, 1, 5, 9, 2, none, 6, 5, 3, 5, 8, 9, 7, 9, 3, none, 2]
  width = each(1, 3, 7, 13, 19, 20)
  second = each(0..=places.size)
  first = each(0..=second)
  var left = slide(places[..first], 3, [1, 2], width)
  var middle = slide(places[first..second], 3, [1, 2], width)
  right = slide(places[second..], 3, [1, 2], width)
  if each(true, false) {
    left.join(middle)
    left.join(right)
  } else {
    middle.join(right)
    left.join(middle)
  }

  expect_window(left, places, 3, [1, 2])
}

type Step =
  | push(Level)
  | gap
  | join_after(List<Level>, ShortWidth)
  | join_before(List<Level>, ShortWidth)
  | join_itself

test "any mix of pushes and joins, at one width or at several, leaves the window of one pass" (
  steps: [Step; 8],
  length: ShortLength,
  spacing: ShortSpacing,
  first_width: ShortWidth,
) {
  // Drawn widths are seldom equal, so the steps also run with every chunk at the first width.
  has_one_width = each(true, false)
  spacings: List<Spacing> = [spacing, 1]
  var width = first_width, places = List<Int?>()
  var window = Window<Int>.new(length, spacings, width)
  for step in steps {
    match step {
      :push(level) => {
        window.push(level)
        places.push(level)
      }
      :gap => {
        window.push_gap()
        places.push(none)
      }
      :join_after(levels, drawn_width) => {
        chunk = with_gaps(levels)
        later = slide(chunk, length, spacings, if has_one_width { width } else { drawn_width })
        if join_chunk(edit window, later, chunk) { places += chunk }
      }
      :join_before(levels, drawn_width) => {
        chunk = with_gaps(levels)
        if not has_one_width { width = drawn_width }
        later = replace(edit window, slide(chunk, length, spacings, width))
        places = if join_chunk(edit window, later, places) { chunk + places } else { chunk }
      }
      :join_itself => {
        window.join(copy window)
        places = places + places
      }
    }

    expect window.width == width
    expect_window(window, places, length, spacings)
    expect_counts(window.summary(), places.last_items(width))
  }
}

// Joins the window of a chunk, which has to be refused just if one pass ends with a place that the
// later window has no room for. Returns whether it was joined.
fn join_chunk(edit window: Window<Int>, later: Window<Int>, chunk: [Int?]) -> Bool {
  needed = chunk.last_items(window.width)
  if needed.size > later.width {
    expect window.join(later) fails WindowMismatch {}
    return false
  }

  window.join(later)
  true
}

// Rule: a narrower window that has let places go is refused, and the join changes nothing.

// One pass would hold 2, 9, 3, 4, 5, but the 9 is gone. Without it, 2, 3, 4 would pass for a group.
test "a narrower window that has let a place go is refused, whatever it's joined onto" {
  places: List<Int?> = each([1, 2], [], [1, 2, none], [6, 7, 8, 0, 1, 2])
  chunk: List<Int?> = each([9, 3, 4, 5], [none, 3, 4, 5], [10, 6, 11, 3])
  var window = slide(places, 3, [1], 5)
  expect window.join(slide(chunk, 3, [1], 3)) fails WindowMismatch {}
  expect_window(window, places, 3, [1])

  window.join(slide(chunk, 3, [1], 4))
  expect_window(window, places + chunk, 3, [1])
}

test "at any two widths, a join is refused just if one pass would hold a place that's gone" {
  places: List<Int?> = [3, 1, 4, 1, 5, 9, 2, none, 6, 5, 3, 5, 8]
  width = each(1..=14)
  later_width = each(1..=14)
  cut = each(0..=places.size)
  var window = slide(places[..cut], 3, [1, 2], width)
  later = slide(places[cut..], 3, [1, 2], later_width)
  is_joined = join_chunk(edit window, later, places[cut..])
  expect window.width == width and later.width == later_width
  expect_window(window, if is_joined { places } else { places[..cut] }, 3, [1, 2])
  expect_window(later, places[cut..], 3, [1, 2])
}

// Rule: another length or other spacings are refused, and the join changes nothing.

test "another length, spacing, number or order of spacings is refused, at any width" {
  (places, spacings, later): (List<Int?>, List<Spacing>, Window<Int>) = each(
    ([4, 7, 9, 10, 6, 11, 3], [1], Window.of([5, 6], 4, [1], 5)),
    ([4, 7, 9, 10, 6, 11, 3], [1], Window.of([5, 6], 3, [2], 5)),
    ([4, 7, 9, 10, 6, 11, 3], [1], Window.of([5, 6], 3, [1, 1], 5)),
    ([1], [1, 2], Window.of([2], 3, [2, 1], 5)),
    // The widths differ too.
    ([4, 7, 9], [1], Window.of([10, 6], 4, [1], 6)),
    ([4, 7, 9], [1], Window.of([10, 6], 3, [2], 6)),
    // The length matters even with no spacings.
    ([1], [], Window.of([2], 4, [], 5)),
  )

  var window = slide(places, 3, spacings, 5)
  expect window.join(later) fails WindowMismatch {}
  expect window.width == 5
  expect_window(window, places, 3, spacings)
  expect_counts(window.summary(), places.last_items(5))

  window.push(0)
  expect_window(window, places + [0], 3, spacings)
  window.join(Window.of([5, 6], 3, spacings, 6))
  expect_window(window, places + [0, 5, 6], 3, spacings)
}

expect "{WindowMismatch {}}"
  == "windows can only be joined if they have the same length and spacings, "
    + "and the later one is at least as wide or has let no places go"

// Rule: a join's work only grows with the later window's places that it keeps.
// test/join_work.stet and test/newest_places.stet time this too.

test "width that's yet to be filled costs a join nothing" {
  huge = each(1_000_000_000_000, Int.max_value())
  var narrow = Window.of([1, 2], 3, [1], 3), wide = Window.of([1, 2], 3, [1], huge)
  narrow.join(Window.of([5, 4, 3], 3, [1], huge))
  expect narrow.departed == 2 and listed(narrow.tallies[0]) == "210: 1"

  wide.join(Window.of([5, 4, 3], 3, [1], 3))
  expect wide.readings == 5 and wide.departed == 0
  expect listed(wide.tallies[0]) == "012: 1, 021: 1, 210: 1"
}

// This runs out of time if a join goes through the places of the window that it's joined onto.
test "many small chunks can be joined onto both a narrow window and a wide one" {
  var narrow = Window<Int>.new(3, [1], 5), wide = Window<Int>.new(3, [1], 200_000)
  for at in 0..300_000 by 3 {
    chunk = Window.of([at, at + 1, at + 2], 3, [1], 1_000_000_000_000)
    narrow.join(chunk)
    wide.join(chunk)
  }

  expect narrow.departed == 299_995 and listed(narrow.tallies[0]) == "012: 3"
  expect wide.departed == 100_000 and listed(wide.tallies[0]) == "012: 199998"
}

// Rule: the places that have left are counted as far as an Int goes.

// The window of 1, 2, 3, 4 over and over, which each join makes twice as long.
fn doubled(times: Int) -> Window<Int> {
  var window = Window.of([1, 2, 3, 4], 3, [1], 5)
  for _ in 0..times { window.join(copy window) }
  window
}

test "a window runs on for more places than a summary can count" {
  window = doubled(61)
  expect window.departed == Int.max_value() - 4 and listed(window.tallies[0]) == "012: 2, 201: 1"
}

test "more departed places than can be counted panic, and don't wrap" {
  sim.allow_panics(1)
  expect tasks.isolated(() => doubled(62).departed) fails tasks.StopReport { .. }
}
