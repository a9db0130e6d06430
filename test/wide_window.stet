// Slides a window of a million places over ten million readings, and asks about it after each.

import updown { Pattern, Window }
import ./support/listing { listed }

fn main() -> u8 {
  started = Clock.monotonic()
  rising = Pattern.like([0, 1, 2, 3]) else panic("these values all differ")
  var window = Window<Int>.new(length: 4, spacings: [1], width: 1_000_000)
  for at in 0..10_000_000 {
    window.push(at % 4)

    // Once it's full, it only has room for all 250,000 cycles when it ends with a whole one.
    cycles = if at < 1_000_000 { (at + 1) / 4 } else { 249_999 + Int(at % 4 == 3) }
    if window.tallies[0].count(rising) != cycles { panic("wrong count at {at}") }
  }

  took = Clock.monotonic() - started
  counts = listed(window.tallies[0])
  Console.print("{window.departed} places left in {took}, and it holds {counts}")

  is_right = window.departed == 9_000_000
    and counts == "0123: 250000, 1230: 249999, 2301: 249999, 3012: 249999"
  if is_right and took <= 10s { 0 } else { 1 }
}
