// A window counts just its latest places as it slides.

import random
import updown { Pattern, Spacing, Summary, Width, Window }
import /test/support/listing { listed }
import ./helpers {
  Level, ShortLength, ShortSpacing, ShortWidth, expect_window, grade_of, slide, tally_of, with_gaps,
}

test "a full window lets its oldest reading go, and the group that it starts" {
  var window = Window.of([4, 7, 9, 10], length: 3, spacings: [1], width: 5)
  expect not window.is_full() and listed(window.tallies[0]) == "012: 2"

  window.push(6)
  expect window.is_full() and window.departed == 0 and listed(window.tallies[0]) == "012: 2, 120: 1"

  window.extend([11, 3])
  tally = window.tallies[0]
  expect window.departed == 2 and listed(tally) == "102: 1, 120: 2"
  expect tally.entropy()?.to_fixed(3) == "0.355" and tally.rise_balance() == 0.0
}

test "a NaN or a marked gap takes a place" {
  var window = Window.of([1.0, 5.0, 2.0, 6.0, 3.0, 0.0 / 0.0], 3, [1, 2], 6)
  expect window.is_full() and window.readings == 5 and window.gaps == 1
  expect window.tallies.map(listed) == ["021: 2, 102: 1", "012: 1"]

  window.push(9.0)
  expect window.tallies.map(listed) == ["021: 1, 102: 1", ""]
  expect window.at_spacing(2) is some(wide) and wide.untied_groups() + wide.tied_groups() == 0
  expect window.at_spacing(3) is none

  window.extend([8.0, 7.0, 4.0, 0.0])
  expect window.departed == 5 and window.gaps == 1
  expect window.tallies.map(listed) == ["210: 3", "210: 1"]

  for _ in 0..6 { window.push_gap() }
  expect window.readings == 0 and window.gaps == 6 and window.departed == 11
  for tally in window.tallies {
    expect tally.entropy() is none and tally.entropy_bits() is none and tally.shares() is none
    expect tally.rise_balance() is none and tally.time_asymmetry() is none
    expect tally.distance(tally) is none
  }
}

test "infinities are readings, and a tie of zero with negative zero leaves with them" {
  var window = Window.of([0.0, -0.0, F64.infinity(), -F64.infinity()], 3, [1], 4)
  expect window.gaps == 0 and window.tallies[0].tied_groups() == 1
  expect listed(window.tallies[0]) == "120: 1" and window.tallies[0].rise_balance() == 1.0 / 3.0

  window.push(1.0)
  expect window.tallies[0].tied_groups() == 0
  expect listed(window.tallies[0]) == "120: 1, 201: 1" and window.tallies[0].rise_balance() == 0.0
}

test "a window and its copy go their own ways" {
  var original = Window.of([1, 2, 3, 4], 3, [1], 4)
  var copied = copy original
  original.push(0)
  copied.push_gap()
  expect original.gaps == 0 and listed(original.tallies[0]) == "012: 1, 120: 1"
  expect copied.gaps == 1 and listed(copied.tallies[0]) == "012: 1"
}

test "scores are withheld while most groups are tied, and come back when those leave" {
  var window = Window.of([1, 2, 6, 5, 4, 8, 8, 8], 3, [1], 6)
  expect window.tallies[0].untied_groups() == 2 and window.tallies[0].tied_groups() == 2
  expect window.tallies[0].entropy()?.to_fixed(3) == "0.387"
  expect window.tallies[0].rise_balance() == -0.2

  window.push(8)
  expect window.tallies[0].entropy() is none and window.tallies[0].rise_balance() == 1.0 / 3.0

  window.extend([8, 8])
  expect window.tallies[0].entropy() is none and window.tallies[0].rise_balance() is none

  window.extend([3, 1, 2])
  expect window.tallies[0].entropy()?.to_fixed(3) == "0.387"
  expect window.tallies[0].rise_balance() == -0.6
}

test "a seen pattern can go missing, and a verdict can become too early again" {
  var window = Window.of([1, 2, 6, 5, 4, 8, 3, 7], 3, [1], 154)
  for value in 10..=156 { window.push(value) }
  expect window.tallies[0].missing() == :all_seen

  window.push(157)
  expect window.tallies[0].missing() is :meaningful(patterns) and "{patterns}" == "[021]"

  window.push_gap()
  expect window.tallies[0].missing() == :too_early(1)
}

test "a narrow window never has enough groups" {
  expect Window.of(List.filled_by(1000, i => i + 1), 3, [1], 153).tallies[0].missing()
    == :too_early(1)
}

test "a width is anything from 1 up" {
  expect Width.of(0) is none and Width.of(-1) is none and Width.of(1) == 1

  narrow = Window.of([1, 2, 3, 4], 3, [1], 2)
  expect narrow.readings == 2
  expect narrow.tallies[0].untied_groups() == 0 and narrow.tallies[0].tied_groups() == 0

  wide = Window.of([1, 2, 3, 4], 3, [1], each(1_000_000_000_000, Int.max_value()))
  expect wide.readings == 4 and not wide.is_full() and listed(wide.tallies[0]) == "012: 2"
}

test "a window's spacings may be absent, repeated or too wide for it" {
  expect Window.of([1, 2, 3, 4], 2, [], 3).tallies.is_empty()
  expect Window.of([1, 2, 3, 4], 2, [1, 1, 2, 3, 1 << 48], 3).tallies.map(listed)
    == ["01: 2", "01: 2", "01: 1", "", ""]
}

test "a window and a summary find a repeated spacing, and none that's below 1" {
  summary = Summary.of([1, 2, 3, 4, 5], 3, [2, 1, 2])
  window = Window.of([1, 2, 3, 4, 5], 3, [2, 1, 2], 5)
  expect summary.at_spacing(2)?.untied_groups() == 1 and window.at_spacing(2)?.untied_groups() == 1
  for spacing in [0, -1] {
    expect summary.at_spacing(spacing) is none and window.at_spacing(spacing) is none
  }
}

test "after every place, a window matches a new summary of what it holds" (
  levels: [Level],
  length: ShortLength,
  spacing: ShortSpacing,
  width: ShortWidth,
) {
  places = with_gaps(levels)
  spacings: List<Spacing> = [spacing, 1]
  var window = Window<Int>.new(length, spacings, width)
  for at, place in places {
    if place is some(value) { window.push(value) } else { window.push_gap() }
    expect_window(window, places[..at + 1], length, spacings)
  }
}

test "a long series leaves no trace, at every length" {
  length = each(2..=10)
  var rng = random.new(length)
  places = List.filled_by(20_000, _ => if rng.below(150) == 0 { none } else { some(rng.below(40)) })
  expect_window(slide(places, length, [1, 7], 500), places, length, [1, 7])
}

test "a window takes any type of reading, and only their order matters" (
  levels: [Level],
  width: ShortWidth,
) {
  tallies = Summary.of(levels.last_items(width), 3, [1, 2]).tallies
  expect Window.of(levels.map(level => F64(level).exp()), 3, [1, 2], width).tallies == tallies
  expect Window.of(levels.map(level => level.zero_pad(2)), 3, [1, 2], width).tallies == tallies

  grades = levels.map(grade_of)
  expect Window.of(grades, 3, [1, 2], width).tallies == tallies
}

test "a window of texts can be compared with a summary of numbers" {
  tally = Window<Text>.of(["z", "", "b", "a", "ab"], 3, [1], 4).tallies[0]
  expect listed(tally) == "021: 1, 201: 1" and tally.distance(tally_of([1, 9, 5], 3)) == 0.5
}

// This runs out of time if a reading or a question goes through all the patterns or all the places.
test "a monitor can ask a wide window after every reading, however many patterns there are" {
  var window = Window.of(List.filled_by(200_000, i => i), 10, [1], 200_000)
  needed = window.tallies[0].groups_needed()
  rising = Pattern { length: 10, index: 0 }
  for value in 200_000..700_000 {
    window.push(value)
    tally = window.at_spacing(1) else panic("that's its spacing")
    expect tally.missing() == :too_early(needed - 199_991) and tally.groups_needed() == needed
    expect tally.count(rising) == 199_991
    expect tally.untied_groups() == 199_991 and tally.tied_groups() == 0
  }
}
