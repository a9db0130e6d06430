test "a long series needs no more memory than a short one" {
  var summary = Summary<Int>.new(3, [1, 5])
  for value in 0..1000 {
    summary.push(value)
    expect summary.tail.size <= 20
  }
}
