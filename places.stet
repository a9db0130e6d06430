// A queue of places, each of which is a reading or a gap.

// The readings are kept side by side, so that a tally can read a group where it lies.
pub type Places<T: Copy + Owned> {
  // The readings, from the earliest to the latest. Those before `start` have left.
  values: List<T>,
  start: Size,
  // How many readings there are before the first gap, between each gap and the next, and after the
  // last. So there's one more run than there are gaps.
  runs: Deque<Size>,
}

pub fn Places.new() -> Places<T> { Places { values: [], start: 0, runs: Deque.of([0]) } }

// Adds a reading, or a gap for none.
pub fn Places.push(edit self, take place: T?) {
  match take place {
    some(value) => {
      @values.push(value)
      @runs[@runs.size - 1] += 1
    }
    none => @runs.push_back(0)
  }
}

// Drops the earliest place, which there has to be.
pub fn Places.drop_first(edit self) {
  if @runs[0] == 0 {
    @runs.pop_front()
    return
  }

  @runs[0] -= 1
  @start += 1

  // Waiting until half of the readings have left keeps the average cost the same at any size.
  if 2 * @start >= @values.size {
    @values.remove_range(0, @start)
    @start = 0
  }
}

// The readings before the first gap.
pub fn Places.first_run(self) -> [T] { @values[@start..@start + @runs[0]] }

// The readings after the last gap.
pub fn Places.last_run(self) -> [T] { @values[@values.size - @runs[@runs.size - 1]..] }

// Lists the places from the earliest to the latest, with none for each gap.
pub fn Places.list(self) -> List<T?> {
  var places = List<T?>(), from = @start
  for at, run in @runs {
    if at > 0 { places.push(none) }
    for value in @values[from..from + run] { places.push(some(value)) }
    from += run
  }

  places
}
