// Decides whether the patterns that haven't occurred say anything about the series.

part of tally

// A risk, as in "one in 100".
pub type Odds = Int where it >= 2

pub type Missing =
  // Every pattern has occurred.
  | all_seen
  // Some haven't, which may be chance. This many more groups without ties are needed to tell.
  | too_early(Int)
  // These haven't occurred, though noise would almost surely have shown every pattern by now.
  | meaningful(List<Pattern>)

// Reports the patterns that no group without a tie has had. For readings that are drawn
// independently from one distribution, the risk of `meaningful` is at most one in `one_in`, however
// often a summary's tally is asked as it grows. For a window's, that's the risk of one look, and it
// adds up as the window slides.
pub fn Tally.missing(self, one_in: Odds = 100) -> Missing {
  // Nothing is called meaningful until noise would be expected to show each pattern five times.
  claim if result is :meaningful(_) { @untied.sum() >= 5 * factorial(@length) }
  claim if result is :meaningful(_) { meets_risk(@untied.sum(), @length, one_in) }

  claim (result is :all_seen) == every count in @untied { count > 0 }
  claim if result is :too_early(more) {
    more > 0 and @untied.sum() + more == @groups_needed(one_in)
  }

  claim if result is :meaningful(patterns) {
    @untied.sum() >= @groups_needed(one_in) and every pattern: Pattern {
      patterns.has(pattern) == (pattern.length == @length and @untied[pattern.index] == 0)
    }
  }

  if @unseen_patterns == 0 { return :all_seen }

  shortfall = @groups_needed(one_in) - @untied_groups()
  if shortfall > 0 { return :too_early(shortfall) }

  :meaningful(Pattern.all(@length).filter(pattern => @count(pattern) == 0))
}

// Returns how many groups without ties it takes for a missing pattern to be meaningful.
//
// Groups that overlap aren't independent, but they can be dealt into n = length sets, within which
// none do. Of g groups, some set gets at least g/n. With k patterns, the chance that the first g/n
// groups of any set miss any pattern is at most n * k * exp(-g / (n * k)). That's within the risk
// once g >= n * k * ln(n * k * one_in).
pub fn Tally.groups_needed(self, one_in: Odds = 100) -> Int {
  claim meets_risk(result, @length, one_in)

  // It doesn't wait much longer than it has to.
  claim not meets_risk(result - 3 * @length * factorial(@length), @length, one_in)

  ways_to_miss = @length * pattern_count(@length)

  // A number's natural logarithm is less than 0.7 for each of its bits.
  bits = ways_to_miss.bit_width() + one_in.bit_width()
  (ways_to_miss * bits * 7).ceil_div(10)
}

// A test in whole numbers that's enough for n * k * exp(-g / (n * k)) <= 1 / one_in. Since
// exp(-0.7) < 1/2, every 0.7 * n * k groups at least halve the left side.
pub spec fn meets_risk(groups: Int, length: Length, one_in: Int) -> Bool {
  ways_to_miss = length * factorial(length)
  halvings = groups * 10 / (7 * ways_to_miss)
  halvings >= 0 and 1 << halvings >= ways_to_miss * one_in
}
