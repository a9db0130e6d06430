// The README's rule for the time asymmetry that chance alone gives noise, and where it stops.

import random
import updown { Length }
import ./helpers { tally_of }
import ./model { factorial }

// The means over many series of noise, of the asymmetry and of what the rule expects.
type Trial { asymmetry: F64, rule: F64 }

fn try_noise(length: Length, readings: Size, series: Size, levels: Int = 1 << 53) -> Trial {
  var rng = random.new(1), trial = Trial { asymmetry: 0.0, rule: 0.0 }
  for _ in 0..series {
    tally = tally_of(List.filled_by(readings, _ => rng.below(levels)), length)
    asymmetry = tally.time_asymmetry() else panic("most groups are untied")
    rule = 0.56 * (F64(factorial(length)) / F64(tally.untied_groups())).sqrt()
    trial.asymmetry += asymmetry / F64(series)
    trial.rule += rule / F64(series)
  }

  trial
}

fn Trial.rule_is_within_a_tenth(self) -> Bool { (@rule - @asymmetry).abs() <= @asymmetry / 10.0 }

test "the rule gives the mean asymmetry of noise" {
  (length, readings, expected) = each((4, 2_048, "0.06"), (5, 2_048, "0.14"), (6, 20_000, "0.11"))
  trial = try_noise(length, readings, series: 100)
  expect trial.asymmetry.to_fixed(2) == expected and trial.rule_is_within_a_tenth()
}

test "the rule holds down to one group for each pattern" {
  length = each(3..=7)
  groups = factorial(length) * each(1, 10)
  expect try_noise(length, groups + length - 1, series: 200_000 / groups).rule_is_within_a_tenth()
}

test "the rule goes by the untied groups" {
  expect try_noise(5, 2_048, series: 100, levels: 20).rule_is_within_a_tenth()
}

test "the rule is too high with fewer groups than patterns, and at length 2" {
  few = try_noise(6, 180 + 5, series: 100)
  expect few.asymmetry.to_fixed(1) == "0.8" and few.rule > 1.0

  pairs = try_noise(2, 200, series: 2_000)
  expect (pairs.rule / pairs.asymmetry).to_fixed(1) == "1.7"
}
