test "a long series needs no more memory than a short one" {
  var summary = Summary<Int>.new(3, [1, 5])
  for value in 0..1000 {
    summary.push(value)
    expect summary.tail.size <= 20
  }
}

test "many joins need no more memory than one" {
  var summary = Summary<Int>.new(3, [1, 5])
  for value in 0..1000 {
    summary.join(Summary.of([value], 3, [1, 5]))
    expect summary.head.size <= 10 and summary.tail.size <= 20
  }
}
