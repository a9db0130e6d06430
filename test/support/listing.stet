// The tests, the scripts and the programs that they release all print a tally's counts this way.

import updown { Tally }

// The patterns that occur in groups without ties, each with its count, as in "012: 2, 120: 1".
pub fn listed(tally: Tally) -> Text {
  tally.seen().map(pattern => "{pattern}: {tally.count(pattern)}").join(", ")
}
