// A queue of places, each of which is a reading or a gap.
//
// Users of the package can't reach a Places, so its methods needn't be `internal`, as Tally's
// helpers are. They're `pub` because a release has to prove the `proved require` of a `pub`
// function. That's what makes a user's release prove the claims behind it for their own type of
// reading. With `internal`, a program with no claims would release sooner, but prove none of them.

part proofs/places

import ./definition { is_head, is_tail, unbroken }

// The readings are kept side by side, so that a tally can read a group where it lies.
pub type Places<T: Copy + Owned> {
  // The readings, from the earliest to the latest. Those before `start` have left.
  values: List<T>,
  start: Size,
  // How many readings there are before the first gap, between each gap and the next, and after the
  // last. So there's one more run than there are gaps.
  runs: Deque<Size>,
}
  claim @runs.size > 0 and @start + @runs.items().sum() == @values.size

pub fn Places.new() -> Places<T> {
  claim result.items().size == 0

  Places { values: [], start: 0, runs: Deque.of([0]) }
}

// Adds a reading, or a gap for none.
pub fn Places.push(edit self, take place: T?) {
  claim identical(@items(), (old self).items() + [old place]) by {
    if old place is some(value) {
      spread_push((old @values)[@start..], (old @runs).items(), value, @runs.items())
    } else {
      spread_push_gap(@values[@start..], (old @runs).items())
    }
  }

  match take place {
    some(value) => {
      @values.push(value)
      @runs[@runs.size - 1] += 1
    }
    none => @runs.push_back(0)
  }
}

// Drops the earliest place.
pub fn Places.drop_first(edit self) {
  proved require @items().size > 0
  claim identical(@items(), (old self).items()[1..])

  if @runs[0] == 0 {
    @runs.pop_front()
    return
  }

  @runs[0] -= 1
  @start += 1

  // Waiting until half of the readings have left keeps the average cost the same at any size.
  if 2 * @start >= @values.size {
    @values.remove_range(0, @start)
    @start = 0
  }
}

// The readings before the first gap.
pub fn Places.first_run(self) -> [T] {
  claim is_head(result, @items(), result.size + 1)

  @values[@start..@start + @runs[0]]
}

// The readings after the last gap.
pub fn Places.last_run(self) -> [T] {
  claim is_tail(result, @items(), result.size + 1)

  proof spread_ends_with_last_run(@values[@start..], @runs.items())
  @values[@values.size - @runs[@runs.size - 1]..]
}

// Lists the latest `count` places, with none for each gap, so that popping them gives them in
// order. It works back from the latest, and so never looks at an older one.
pub fn Places.latest_first(self, count: Size) -> List<T?> {
  proved require count <= @items().size
  claim identical(result.reversed(), @items()[@items().size - count..])

  var places = List<T?>(), end = @values.size
  places.reserve(count)
  for at in reverse 0..@runs.size {
    invariant at > 0 and places.size <= count
    invariant @start + @runs.items()[..at].sum() == end <= @values.size
    invariant identical(
      @items(),
      spread(@values[@start..end], @runs.items()[..at]) + places.reversed(),
    )

    proof spread_splits_at_last_run(@values[@start..end], @runs.items()[..at + 1])
    spec later = places.reversed()
    run = @runs[at]
    wanted = @values[end - min(run, count - places.size)..end]
    for from, value in reverse wanted {
      invariant identical(places.reversed(), unbroken(wanted[from..]) + later)

      places.push(some(value))
    }

    if places.size == count { break }
    places.push(none)
    end -= run
  }

  places
}

// The places from the earliest to the latest, with none for each gap.
pub spec fn Places.items(self) -> [T?] { spread(@values[@start..], @runs.items()) }

// Puts a gap after each run of some readings but the last.
spec fn spread<T: Exact>(values: [T], runs: [Size]) -> [T?] {
  decreases runs.size

  if runs.size <= 1 or runs[0] > values.size { return unbroken(values) }
  unbroken(values[..runs[0]]) + [none] + spread(values[runs[0]..], runs[1..])
}
