expect Pattern.like([1, 9, 5])?.ranks() == [0, 2, 1]
expect Pattern.like(["pear", "apple", "quince", "fig"])?.ranks() == [2, 0, 3, 1]
expect "{Pattern.all(3)}" == "[012, 021, 102, 120, 201, 210]"
expect "{Pattern.all(3).map(pattern => pattern.reversed())}" == "[210, 120, 201, 021, 102, 012]"
expect Pattern.all(3).map(pattern => pattern.rises()) == [2, 1, 1, 1, 1, 0]

test "an example with no strict order has no pattern" {
  expect Pattern.like([4, 7, 4]) is none
  expect Pattern.like([0.0, -0.0]) is none
  expect Pattern.like([1.0, 0.0 / 0.0]) is none
  expect Pattern.like([(1, 1.0), (2, 0.0 / 0.0)]) is none
}

test "an example needs from 2 to 10 values" {
  size = each(0..=11)
  expect (Pattern.like(List.filled_by(size, i => i)) is not none) == (2 <= size <= 10)
}

test "the falling pattern is the last of length! patterns" {
  length = each(2..=10)
  var factorial = 1
  for n in 1..=length { factorial *= n }
  expect pattern_count(length) == factorial

  falling = List.filled_by(length, i => length - 1 - i)
  last = Pattern { length, index: factorial - 1 }
  expect Pattern.like(falling) == last and last.ranks() == falling
}

test "each order of a group has exactly one pattern" {
  length = each(2..=7)
  for pattern in Pattern.all(length) {
    expect pattern.ranks().sorted() == List.filled_by(length, rank => rank)
    expect Pattern.like(pattern.ranks()) == pattern
  }
}

test "a reading's rank is the number of readings below it" (values: [Int; 10], length: Length) {
  // The positions settle any ties.
  group = List.filled_by(length, i => (values[i], i))
  ranks = group.map(value => group.count(other => other < value))
  expect Pattern.like(group)?.ranks() == ranks
  expect Pattern.like(group) is some(pattern)
    and "{pattern}".bytes.map(digit => Int(digit - '0')) == ranks
  expect Pattern.like(group)?.reversed() == Pattern.like(group.reversed())
}

test "patterns are listed in dictionary order" {
  expect Pattern.all(each(2..=7)).map(pattern => "{pattern}").is_sorted()
}
