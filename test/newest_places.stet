// Looks at the newest few places of a wide window many times, which has to be quick.

import updown { Window }
import ./support/listing { listed }

fn main() -> u8 {
  is_right = looks_quickly(3.0, "100 readings, 0 gaps, 1199900 left, 012: 50, 120: 24, 201: 24")
    and looks_quickly(0.0 / 0.0, "75 readings, 25 gaps, 1199900 left, 012: 25")
  if is_right { 0 } else { 1 }
}

// Says whether 10,000 looks into 0, 1, 2 and `fourth`, over and over, take under a second in all.
fn looks_quickly(fourth: F64, expected: Str) -> Bool {
  cycle = [0.0, 1.0, 2.0, fourth]
  wide = Window.of(List.filled_by(1_200_000, at => cycle[at % 4]), 3, [1], 1_000_000)
  started = Clock.monotonic()
  for done in 1..=10_000 {
    var newest = Window<F64>.new(3, [1], 100)
    newest.join(wide)
    took = Clock.monotonic() - started
    if describe(newest) != expected or took >= 1s {
      Console.print("look {done} ended after {took}, and saw {describe(newest)}")
      return false
    }
  }

  true
}

fn describe(window: Window<F64>) -> Text {
  counts = listed(window.tallies[0])
  "{window.readings} readings, {window.gaps} gaps, {window.departed} left, {counts}"
}
