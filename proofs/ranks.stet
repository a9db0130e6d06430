// Lemmas that tie a pattern's index to the ranks of its readings.

part of groups

// Taking the unused rank that has `digit` others below it adds that digit to the code.
pub proof fn take_rank(ranks: [Int], unused: [Int], digit: Int) {
  spec length = ranks.size + unused.size
  spec rest = [unused[digit]] + unused.without(digit)

  require 0 <= digit < unused.size
  require every j in 0..unused.size {
    every i in 0..j { unused[i] < unused[j] }
  }

  claim is_permutation(ranks + rest, ranks + unused)
  claim lehmer_code(unbroken(ranks + rest), length, 1, ranks.size + 1)
    == lehmer_code(unbroken(ranks + unused), length, 1, ranks.size) * unused.size + digit

  later_order_is_ignored(ranks, rest, unused, ranks.size)
  count_below_sorted(unused, digit)
  prove unused.without(digit).count(rank => rank < unused[digit]) == digit
}

proof fn count_below_sorted(values: [Int], at: Int) {
  require 0 <= at < values.size
  require every j in 0..values.size {
    every i in 0..j { values[i] < values[j] }
  }

  claim values.count(value => value < values[at]) == at
}

// The digits for the first readings don't depend on the order of the rest.
proof fn later_order_is_ignored(first: [Int], a: [Int], b: [Int], digits: Int) {
  require is_permutation(a, b), digits <= first.size
  claim lehmer_code(unbroken(first + a), first.size + a.size, 1, digits)
    == lehmer_code(unbroken(first + b), first.size + a.size, 1, digits)

  if digits > 0 {
    later_order_is_ignored(first, a, b, digits - 1)
    digit_is_count(first + a, digits - 1, digits)
    digit_is_count(first + b, digits - 1, digits)
    prove (first + a)[digits..] == first[digits..] + a
    prove (first + b)[digits..] == first[digits..] + b
    prove a.count(x => x < first[digits - 1]) == b.count(x => x < first[digits - 1])
  }
}

proof fn digit_is_count(values: [Int], i: Int, from: Int) {
  require 0 <= i < values.size, 0 <= from <= values.size
  decreases values.size - from
  claim range_list(from, values.size).count(j => is_below(unbroken(values), j, i))
    == values[from..].count(value => value < values[i])

  if from < values.size { digit_is_count(values, i, from + 1) }
}

// The numbers from 0, in any order, are their own ranks.
pub proof fn ranks_rank_themselves(ranks: [Int]) {
  require is_permutation(ranks, range_list(0, ranks.size))
  claim ranks_of(unbroken(ranks)) == ranks

  prove every j in 0..ranks.size {
    every i in 0..j { ranks[i] != ranks[j] }
  }

  prove every i in 0..ranks.size { ranks_of(unbroken(ranks))[i] == ranks[i] } by {
    count_below_sorted(range_list(0, ranks.size), ranks[i])
    prove ranks.count(rank => rank < ranks[i]) == ranks[i]
  }
}

// A group has a pattern's index exactly when it has that pattern's ranks.
pub proof fn index_stands_for_ranks<T: Ordered + Exact>(group: [T?], ranks: [Int]) {
  require is_rankable(group), is_permutation(ranks, range_list(0, group.size))
  claim (index_of(group) == index_of(unbroken(ranks))) == (ranks_of(group) == ranks)

  ranks_rank_themselves(ranks)
  readings_are_in_order(group)
  readings_are_in_order(unbroken(ranks))
  if index_of(group) == index_of(unbroken(ranks)) {
    code_settles_order(group, unbroken(ranks), group.size)
    prove every i in 0..group.size { ranks_of(group)[i] == ranks_of(unbroken(ranks))[i] } by {
      count_same(
        range_list(0, group.size),
        j => is_lower(group, j, i),
        j => is_lower(unbroken(ranks), j, i),
      )
    }
  }

  if ranks_of(group) == ranks {
    ranks_keep_order(group)
    order_settles_code(group, unbroken(ranks), group.size)
  }
}

// Whether `is_lower` puts all of a group's readings in one line.
spec fn is_in_order<T: Ordered + Exact>(group: [T?]) -> Bool {
  (every i in 0..group.size {
    every j in 0..group.size {
      is_lower(group, i, j) == (i != j and not is_lower(group, j, i))
    }
  })
    and every i in 0..group.size {
      every j in 0..group.size {
        every k in 0..group.size {
          if is_lower(group, i, j) and is_lower(group, j, k) { is_lower(group, i, k) }
        }
      }
    }
}

proof fn readings_are_in_order<T: Ordered + Exact>(group: [T?]) {
  require is_rankable(group)
  claim is_in_order(group)
}

// Whether two groups agree on which is the lower of each two readings from `start` on.
spec fn agree_from<T: Ordered + Exact, U: Ordered + Exact>(a: [T?], b: [U?], start: Int) -> Bool {
  every i in start..a.size {
    every j in start..a.size { is_lower(a, i, j) == is_lower(b, i, j) }
  }
}

proof fn ranks_keep_order<T: Ordered + Exact>(group: [T?]) {
  spec ranks = ranks_of(group)

  require is_in_order(group)

  claim agree_from(group, unbroken(ranks), 0)

  prove every i in 0..group.size {
    every j in 0..group.size {
      if is_lower(group, i, j) { ranks[i] < ranks[j] }
    }
  } by {
    fewer_are_lower(group, group, 0, i, j)
  }
}

// If all that's lower than a[i] is lower than b[j], and something else is too, b[j] has more.
proof fn fewer_are_lower<T: Ordered + Exact, U: Ordered + Exact>(
  a: [T?],
  b: [U?],
  start: Int,
  i: Int,
  j: Int,
) {
  spec below_a = range_list(start, a.size).count(k => is_lower(a, k, i))
  spec below_b = range_list(start, a.size).count(k => is_lower(b, k, j))

  require start <= a.size
  decreases a.size - start

  claim if every k in start..a.size {
    if is_lower(a, k, i) { is_lower(b, k, j) }
  } {
    below_a <= below_b
      and if any k in start..a.size { is_lower(b, k, j) and not is_lower(a, k, i) } {
        below_a < below_b
      }
  }

  if start < a.size { fewer_are_lower(a, b, start + 1, i, j) }
}

proof fn order_settles_code<T: Ordered + Exact, U: Ordered + Exact>(a: [T?], b: [U?], digits: Int) {
  require a.size == b.size, digits <= a.size, agree_from(a, b, 0)
  claim lehmer_code(a, a.size, 1, digits) == lehmer_code(b, a.size, 1, digits)

  if digits > 0 {
    order_settles_code(a, b, digits - 1)
    prove every j in digits..a.size { is_lower(a, j, digits - 1) == is_lower(b, j, digits - 1) }
    count_same(
      range_list(digits, a.size),
      j => is_below(a, j, digits - 1),
      j => is_below(b, j, digits - 1),
    )
  }
}

// Read from the last, each digit says where one more reading goes among the later ones.
proof fn code_settles_order<T: Ordered + Exact, U: Ordered + Exact>(a: [T?], b: [U?], digits: Int) {
  require a.size == b.size, 0 <= digits <= a.size, is_in_order(a), is_in_order(b)
  require lehmer_code(a, a.size, 1, digits) == lehmer_code(b, a.size, 1, digits)
  require agree_from(a, b, digits)
  decreases digits
  claim agree_from(a, b, 0)

  if digits > 0 {
    i = digits - 1
    later = range_list(digits, a.size)
    digit_a = later.count(j => is_below(a, j, i))
    digit_b = later.count(j => is_below(b, j, i))
    last_digits_match(
      lehmer_code(a, a.size, 1, i),
      digit_a,
      lehmer_code(b, a.size, 1, i),
      digit_b,
      a.size - i,
    )
    prove digit_a == later.count(j => is_lower(a, j, i))
    prove digit_b == later.count(j => is_lower(b, j, i))
    prove every j in digits..a.size { is_lower(a, j, i) == is_lower(b, j, i) } by {
      fewer_are_lower(a, b, digits, i, i)
      fewer_are_lower(b, a, digits, i, i)
    }

    code_settles_order(a, b, i)
  }
}

proof fn last_digits_match(a: Int, digit_a: Int, b: Int, digit_b: Int, base: Int) {
  require 0 <= digit_a < base, 0 <= digit_b < base, a * base + digit_a == b * base + digit_b
  claim a == b and digit_a == digit_b
}

// The number of steps that go up if the earlier of two equal readings is the lower.
pub spec fn ranked_rises_in<T: Ordered + Exact>(group: [T?]) -> Int {
  range_list(1, group.size).count(i => is_lower(group, i - 1, i))
}

proof fn rises_are_ranked<T: Ordered + Exact>(group: [T?], pattern: Pattern) {
  require is_rankable(group), group.size == pattern.length, index_of(group) == pattern.index
  claim ranked_rises_in(group) == pattern.rises()

  ranks = pattern.ranks()
  index_stands_for_ranks(group, ranks)
  readings_are_in_order(group)
  ranks_keep_order(group)
  prove every i in 1..group.size {
    is_lower(group, i - 1, i) == is_lower(unbroken(ranks), i - 1, i)
  }

  prove every i in 1..group.size { is_lower(group, i - 1, i) == (ranks[i - 1] < ranks[i]) }
}
