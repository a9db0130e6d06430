type Step = push(Int) | gap | drop

test "a queue of places matches a plain list" (steps: [Step]) {
  var places = Places<Int>.new(), expected = List<Int?>()
  for step in steps {
    match step {
      :push(value) => {
        places.push(value)
        expected.push(value)
      }
      :gap => {
        places.push(none)
        expected.push(none)
      }
      :drop => if not expected.is_empty() {
        places.drop_first()
        expected.remove(0)
      }
    }

    runs = expected.split_where(place => place is none).map(run => run.filter_map(place => place))
    for count in 0..=expected.size {
      expect places.latest_first(count) == expected.last_items(count).reversed()
    }

    expect places.first_run() == runs[0] and places.last_run() == runs[runs.size - 1]
  }
}

test "places that have left take no more memory than those that are held" {
  gap_every = each(1, 2, 7, 1000)
  var places = Places<Int>.new()
  for at in 1..1000 {
    places.push(if at % gap_every == 0 { none } else { some(at) })
    if at > 10 { places.drop_first() }
    expect places.values.size <= 20 and places.runs.size <= 11
  }
}
