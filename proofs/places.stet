// Lemmas about the far end of a queue of places, since `spread` starts from the near one.

part of places

proof fn spread_push<T: Exact>(values: [T], runs: [Size], value: T, longer: [Size]) {
  require runs.size > 0, runs.sum() == values.size
  require longer.size == runs.size, longer[..runs.size - 1] == runs[..runs.size - 1]
  decreases runs.size
  claim identical(spread(values + [value], longer), spread(values, runs) + [some(value)])

  if runs.size > 1 {
    spread_push(values[runs[0]..], runs[1..], value, longer[1..])
  }
}

proof fn spread_push_gap<T: Exact>(values: [T], runs: [Size]) {
  require runs.size > 0, runs.sum() == values.size
  decreases runs.size
  claim identical(spread(values, runs + [0]), spread(values, runs) + [none])

  if runs.size > 1 { spread_push_gap(values[runs[0]..], runs[1..]) }
}

proof fn spread_ends_with_last_run<T: Exact>(values: [T], runs: [Size]) {
  spec last = runs[runs.size - 1]

  require runs.size > 0, runs.sum() == values.size
  decreases runs.size

  claim last <= values.size
    and is_tail(values[values.size - last..], spread(values, runs), last + 1)

  if runs.size > 1 { spread_ends_with_last_run(values[runs[0]..], runs[1..]) }
}

proof fn spread_splits_at_last_run<T: Exact>(values: [T], runs: [Size]) {
  spec cut = values.size - runs[runs.size - 1]

  require runs.size > 0, runs.sum() == values.size
  decreases runs.size

  claim 0 <= cut
    and identical(
      spread(values, runs),
      if runs.size == 1 {
        unbroken(values)
      } else {
        spread(values[..cut], runs[..runs.size - 1]) + [none] + unbroken(values[cut..])
      },
    )

  if runs.size > 1 { spread_splits_at_last_run(values[runs[0]..], runs[1..]) }
}
