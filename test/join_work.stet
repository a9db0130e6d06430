// A join takes no longer when the later window has more places that it won't keep, whatever those
// are and whatever it's joined onto. This times the same join from a small window and a large one.

import random
import updown { Window }

type Mix = readings | ties | gaps | some_of_each

const kept = 100

fn main() -> u8 {
  for older in Mix.all {
    for newest in Mix.all {
      small_chunk = draw(older, kept) + draw(newest, kept)
      large_chunk = draw(older, 200_000) + draw(newest, kept)

      // The large window has let places go, is just full, or has room to spare.
      for width in [150_000, large_chunk.size, Int.max_value()] {
        small = Window.of(small_chunk, 3, [1, 4], width)
        large = Window.of(large_chunk, 3, [1, 4], width)
        for held in [0, kept / 2, kept] {
          earlier = Window.of(draw(:some_of_each, held), 3, [1, 4], kept)
          usual = time_join(earlier, small)
          took = time_join(earlier, large)
          if took > usual * 5 {
            Console.print("{older}, then {newest}, at width {width}, onto {held} places:")
            Console.print("the large window took {took}, and the small one {usual}")
            return 1
          }
        }
      }
    }
  }

  0
}

fn draw(mix: Mix, places: Size) -> List<F64> {
  var rng = random.new(1)
  List.filled_by(places, _ => match mix {
    :readings => rng.float()
    :ties => 1.0
    :gaps => 0.0 / 0.0
    :some_of_each => if rng.below(5) == 0 { 0.0 / 0.0 } else { F64(rng.below(10)) }
  })
}

// Returns the time of ten joins. It's the best of many tries, since the machine may be busy.
fn time_join(earlier: Window<F64>, later: Window<F64>) -> Duration {
  var best = 1h
  for _ in 0..30 {
    started = Clock.monotonic()
    for _ in 0..10 {
      var joined = copy earlier
      joined.join(later)
      if not joined.is_full() { panic("the later window has enough places to fill it") }
    }

    best = min(best, Clock.monotonic() - started)
  }

  best
}
