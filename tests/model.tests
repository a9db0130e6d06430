// A slow, plain way to count and score patterns, which ranks a group by sorting it. It never calls
// the package, so that the two can't share a mistake.

import updown { Ties }

// How many groups had each list of ranks. Those that never occur aren't in it.
pub type Counts = Map<List<Int>, Int>

pub fn model_counts(places: [Int?], length: Int, spacing: Int, ties: Ties) -> Counts {
  var counts = Counts()
  for group in model_groups(places, length, spacing) {
    if ties is :earlier_is_lower or Set.of(group).size == length {
      counts.increment(ranks_by_sorting(group))
    }
  }

  counts
}

pub fn model_balance(places: [Int?], length: Int, spacing: Int) -> F64? {
  var rises = 0, falls = 0
  for group in model_groups(places, length, spacing) {
    for i in 1..length {
      if group[i] > group[i - 1] { rises += 1 }
      if group[i] < group[i - 1] { falls += 1 }
    }
  }

  if rises + falls == 0 { none } else { F64(rises - falls) / F64(rises + falls) }
}

fn model_groups(places: [Int?], length: Int, spacing: Int) -> List<List<Int>> {
  var groups = List<List<Int>>()
  for run in places.split_where(place => place is none) {
    values = run.filter_map(place => place)
    for start in 0..values.size - (length - 1) * spacing {
      groups.push(List.filled_by(length, i => values[start + i * spacing]))
    }
  }

  groups
}

fn ranks_by_sorting(group: [Int]) -> List<Int> {
  var ranks = List.filled(group.size, 0)
  for rank, position in List.filled_by(group.size, i => i).sorted_by(i => group[i]) {
    ranks[position] = rank
  }

  ranks
}

// There's nothing to score if more than half of the groups would be left out.
pub fn counts_to_score(places: [Int?], length: Int, spacing: Int, ties: Ties) -> Counts {
  counts = model_counts(places, length, spacing, ties)
  groups = total(model_counts(places, length, spacing, :earlier_is_lower))
  if 2 * total(counts) < groups { Counts() } else { counts }
}

pub fn total(counts: Counts) -> Int { counts.values().sum() }

fn share_of(counts: Counts, ranks: [Int]) -> F64 {
  F64(counts.get(ranks) else 0) / F64(total(counts))
}

pub fn entropy_in_base(base: F64, counts: Counts) -> F64? {
  if counts.is_empty() { return none }
  shares = counts.keys().map(ranks => share_of(counts, ranks))
  -shares.sum(share => share * share.ln()) / base.ln()
}

pub fn distance(a: Counts, b: Counts) -> F64? {
  if a.is_empty() or b.is_empty() { return none }
  in_either = Set.of(a.keys() + b.keys()).keys()
  in_either.sum(ranks => (share_of(a, ranks) - share_of(b, ranks)).abs()) / 2.0
}

pub fn factorial(n: Int) -> Int {
  if n <= 1 { 1 } else { n * factorial(n - 1) }
}
