// Three signals that have the same values in different orders, so that no average or spread can
// tell them apart. Their patterns can.

import random
import updown { Summary, Tally }

const readings = 20_000

fn main() {
  chaos = logistic_map()
  var noise = copy chaos, rng = random.new(1)
  rng.shuffle(edit noise)

  // This climbs slowly and drops at once, like a part that sticks and then slips.
  sawtooth = noise.chunks(8).list().flat_map(tooth => tooth.sorted())

  for (name, signal) in [("noise", noise), ("chaos", chaos), ("sawtooth", sawtooth)] {
    Console.print(name)
    for tally in summarize_in_chunks(signal).tallies { Console.print("  {describe(tally)}") }
  }
}

// Each chunk could be summarized by a different task. The result is that of a single pass.
// A chunk is worth joining if it has length! readings or more. For smaller ones, use `extend`.
fn summarize_in_chunks(signal: [F64]) -> Summary<F64> {
  var whole = Summary<F64>.new(length: 3, spacings: [1, 2, 8])
  for chunk in signal.chunks(1000) {
    whole.join(Summary.of(chunk, length: 3, spacings: [1, 2, 8]))
  }

  whole
}

fn describe(tally: Tally) -> Text {
  missing = match tally.missing() {
    :all_seen => "has every pattern"
    :too_early(more) => "needs {more} more groups"
    :meaningful(patterns) => "never {patterns}"
  }

  "spacing {tally.spacing}: entropy {score(tally.entropy())}, "
    + "asymmetry {score(tally.time_asymmetry())}, balance {score(tally.rise_balance())}, {missing}"
}

fn score(value: F64?) -> Text { value?.to_fixed(2) else "unknown" }

fn logistic_map() -> List<F64> {
  var values = List<F64>(), x = 0.4
  for _ in 0..readings {
    values.push(x)
    x = 4.0 * x * (1.0 - x)
  }

  values
}
