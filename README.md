# updown

A Stet package that counts the rank patterns of a few consecutive readings, such as low, high,
middle. A signal can change character without changing its average or its size, and these counts
show it. They give its permutation entropy, the patterns that never occur, and the differences
between rising and falling. Readings are only compared, so they can be of any type that has `<` and
owns its data. Pass a Str as a Text, and a variant's case as `Int(case)`.

Add it to a program with `stet add PATH_TO_THIS_FOLDER local/updown`.

```stet
import local/updown { Pattern, Summary }

fn main() {
  // Count groups of three readings: neighbors, and every other one.
  var summary = Summary.of([4, 7, 9, 10], length: 3, spacings: [1, 2])

  // The groups that cross into the next chunk are counted too.
  summary.join(Summary.of([6, 11, 3], length: 3, spacings: [1, 2]))

  // The sensor was off for a while, so no group reaches from 3 to 8.
  summary.push_gap()
  summary.push(8)

  tally = summary.tallies[0]
  peak = Pattern.like([5, 9, 1]) else panic("these values all differ")
  Console.print("{peak} occurs {tally.count(peak)} times")  // 120 occurs 2 times
  if tally.entropy() is some(entropy) { Console.print(entropy.to_fixed(2)) }  // 0.59

  match tally.missing() {
    :all_seen => Console.print("every pattern occurs")
    :too_early(more) => Console.print("{more} more groups needed")  // 147 more groups needed
    :meaningful(patterns) => Console.print("these never occur: {patterns}")
  }
}
```

[demo/main.stet](demo/main.stet) tells noise, chaos and a sawtooth apart, though all three have the
same values. It joins chunks of 1,000 readings, which is fine at length 3, but very slow at 9 or 10.
Before you copy that, see [Extending or joining](#extending-or-joining).

## Watching for a change
A summary never forgets, so a late change hardly moves it. A window counts only the latest readings.

```stet
import local/updown { Summary, Window }
import random

fn main() {
  var rng = random.new(1)
  baseline = Summary.of(List.filled_by(50_000, _ => rng.float()), length: 4, spacings: [1])

  var window = Window<F64>.new(length: 4, spacings: [1], width: 2_000)
  for at in 0..200_000 {
    // After 100,000 healthy readings, a fault adds a sawtooth to the noise.
    window.push(rng.float() + if at < 100_000 { 0.0 } else { F64(at % 4) / 4.0 })

    // A score goes through every pattern, so only look at every hundredth reading.
    if not window.is_full() or at % 100 != 0 { continue }

    // Healthy windows stay below 0.1. A stuck or dead sensor has no distance, and is reported too.
    distance = window.tallies[0].distance(baseline.tallies[0])
    if distance is some(near) and near < 0.1 { continue }

    Console.print("changed in {window.departed} to {at}")  // changed in 99301 to 101300
    return
  }
}
```

**To choose a width,** weigh noise against delay.
- Chance alone puts a window of noise about `0.4 * sqrt(length! / width)` from its baseline. That's
  0.04 in the example, and some looks give twice as much. Four times the width halves it. Set your
  limit above the most that a long healthy stretch gives, and use a baseline that's much longer than
  the window.
- A change shows in full only once it fills the window, and a brief one is diluted. So keep the width
  within the shortest change that you want to see.
- A full window has at most `width - (length - 1) * spacing` groups, and fewer with gaps. `missing()`
  needs `groups_needed()` without ties, so at length 3 a width below 154 never gives `meaningful`.

**For a window, the risk of a false alarm from `missing()` is for one look, and adds up as it
slides.** To keep it within one in 100 over 1,000 looks, pass `one_in: 100_000`.

## Looking at the newest places
Join a wide window onto an empty, narrower one. That keeps its own width, and the wide one stays as
it was. A look only goes through the places that it keeps, however many the wide one holds.

```stet
import local/updown { Window }

fn main() {
  wide = Window.of([4, 7, 9, 10, 6, 11, 3], length: 3, spacings: [1], width: 6)

  var newest = Window<Int>.new(length: 3, spacings: [1], width: 4)
  newest.join(wide)

  // It holds 10, 6, 11, 3, and `departed` says where those start in the whole stream.
  Console.print("{newest.tallies[0].seen()} from {newest.departed}")  // [102, 120] from 3
}
```

**To watch a stream at several widths,** build one window of each chunk, as wide as the widest, and
join it onto them all. A narrower one will do if it holds its whole chunk. But once it has let places
go, joining it onto a wider window fails with `WindowMismatch`, since that would need those places.

## Types of reading
Your program's release proves this package's claims again, for the type of reading that you use. The
first time, that takes 10 to 40 seconds for each type. These types are known to release, in a summary
or a window:

| Kind | Known to release |
|-|-|
| Numbers | `Int`, `u8`, `i128`, `F32`, `F64`, `Decimal(2)`, `Int where 0 <= it <= 15` |
| Other simple values | `Text`, `Char`, `Bool`, `Duration`, `Moment` |
| Tuples and arrays | `(Int, F64)`, `(Text, List<F64>)`, `[F64; 3]` |
| Lists | `List<Int>`, `List<Text>`, `List<F32>`, `List<F64>`, `List<(Int, F64)>`, `List<List<F64>>` |
| Shared and boxed values | `Frozen<Text>`, `Frozen<F64>`, `Frozen<List<Int>>`, `Frozen<List<F64>>`, `Box<Text>` |

Records that say `is Ordered` released too, including one with a `where` and one that holds a list of
itself. No ordered type is known to fail, but the others haven't been tried.

**If a release stops at a claim in `deps/local.updown`,** pass a type from the table in place of
yours. Any stand-in with the same order gives the same counts. That also suits a type with no `<`.
Wrapping yours in a record isn't likely to help, since the package already does that.

```stet
import local/updown { Summary }

data Sample { gear: Int, speed: F64 }

fn main() {
  samples = [
    Sample { gear: 1, speed: 9.0 },
    Sample { gear: 2, speed: 4.0 },
    Sample { gear: 2, speed: 3.0 },
  ]

  // These rank by gear, and then by speed.
  stand_ins = samples.map(sample => (sample.gear, sample.speed))
  Console.print("{Summary.of(stand_ins, length: 3, spacings: [1]).tallies[0].seen()}")  // [021]
}
```

## Calls
A `Summary<T>` takes readings. `length` is from 2 to 10, and 3 to 6 is usual.

| Summary | What it does |
|-|-|
| `new(length, spacings)`, `of(values, length, spacings)` | Starts a summary, empty or from a list |
| `push(value)`, `extend(values)` | Adds the next readings. A NaN is a gap |
| `push_gap()` | Marks missing readings |
| `join(later)` | Adds the next chunk. Fails with `Mismatch` unless its tallies have the same length and spacings, in order |
| `tallies`, `at_spacing(spacing)` | The `Tally` for each spacing |
| `readings`, `gaps` | How many of each there were |

A `Window<T>` takes the same readings. Each reading, NaN and marked gap takes one place, and it holds
the latest places, up to a `width` of 1 or more. It counts the groups that lie wholly inside it.

| Window | What it does |
|-|-|
| `new(length, spacings, width)`, `of(values, length, spacings, width)` | Starts a window, empty or from a list |
| `push(value)`, `extend(values)`, `push_gap()` | Adds the next places. Once it's full, each pushes out the oldest |
| `join(later)` | Adds the window of the next chunk, and keeps its own width. Fails with `WindowMismatch` if the length or spacings differ, or if `later` is narrower and has let places go |
| `summary()` | A separate `Summary` of just what it holds, to keep, extend or join |
| `tallies`, `at_spacing(spacing)` | The `Tally` for each spacing |
| `readings`, `gaps`, `width`, `is_full()` | How many of each it holds, and whether they add up to its width |
| `departed` | How many places have left. That's the position of the oldest that it holds, counting from 0 |

A `Tally` has the counts at one spacing. One from a window can be compared with one from a summary.

| Tally | What it gives |
|-|-|
| `count(pattern)`, `counts()`, `shares()` | How often patterns occurred, in the order of `Pattern.all(length)` |
| `seen()` | The patterns that occurred |
| `untied_groups()`, `tied_groups()` | How many groups had no equal readings, and how many had some |
| `entropy()`, `entropy_bits()` | Permutation entropy, from 0 (orderly) to 1 (random), or in bits |
| `time_asymmetry()` | From 0 (the same patterns when played backward) to 1 (none the same) |
| `rise_balance()` | From -1 (every step that moves falls) to 1 (every one rises), in all groups, tied or not |
| `distance(other)` | From 0 (the same mix of patterns as another tally) to 1 (none in common) |
| `missing(one_in: 100)` | The patterns that never occur, once noise would be that unlikely to lack any |
| `groups_needed(one_in: 100)` | When that is: 152 groups at length 3, 941 at 4, 7,140 at 5, 60,480 at 6 |

A `Pattern` prints as its ranks, so low, high, middle is `021`. It has `ranks()`, `rises()` and
`reversed()`. Passing `count` or `distance` something of another length panics.

## Why a score is `none`
Each tally is judged as it stands, so its scores come back once enough untied groups arrive, or
enough tied ones leave its window.

| If | Then |
|-|-|
| `untied_groups() + tied_groups() == 0` | There are no groups, so there's no score at all |
| `tied_groups() > untied_groups()` | Most groups are tied, and nobody can know how they'd have ranked. So `entropy()`, `entropy_bits()`, `time_asymmetry()` and `distance()` are withheld |

For `distance()`, ask that of both tallies. Nothing is withheld under `ties: :earlier_is_lower`, which
`time_asymmetry()` doesn't take. Once there are groups, `rise_balance()` is `none` only if all their
steps are flat, and `shares()` only if all of them are left out.

## Before you trust a score
- **Ties below the limit can still shift a score.** Groups with equal readings are left out of all
  but the rise balance, and they may be as many as half. A noisy sensor that's stuck for 45% of its
  readings still has an entropy of 1. So look at `tied_groups()` if your readings are coarse.
- **Most other packages rank the earlier of two equal readings lower.** For their numbers, pass
  `ties: :earlier_is_lower` to `count`, `counts`, `shares`, `distance` or either entropy.
- **A gap drops every group that reaches across it,** even one that has all its own readings. So
  scattered gaps can leave a wide spacing with few groups, or none.
- **A join believes that its chunks are adjacent.** If they aren't, call `push_gap()` first.
- **Short series mislead.** Until there are many more groups than the `length!` patterns, entropy
  reads low, and asymmetry and distance read high. The next section says how high for asymmetry.
- **"Meaningful" means unlike independent noise,** and not deterministic. A smooth random signal can
  lack patterns too. The risk is for each tally, so raise `one_in` if you look at many spacings.

## How asymmetric noise looks
The true time asymmetry of independent noise is 0, but chance alone gives it, on average, about

`0.56 * sqrt(length! / untied_groups())`

That's 0.06 at length 4 and 0.14 at length 5 on 2,048 readings, 0.11 at length 6 on 20,000, and 0.34
at length 10 on ten million. It takes four times the groups to halve it, and about 3,000 for each
pattern to bring it down to 0.01.

The rule is within a tenth of the mean at lengths 3 to 10, so long as there are at least as many
untied groups as patterns. It stops being good in these cases:
- **With fewer than `length!` untied groups,** it's too high, and soon passes 1, which no score does.
  Noise already scores over 0.5 there, so the score says little. Use a shorter length.
- **At length 2,** it's about 1.7 times too high.
- **One series isn't the mean.** About one in 100 scores over 2.5 times the rule at length 3, 1.7
  times at length 4, 1.3 at length 5 and 1.1 at length 6. So a score a little above it shows nothing.
- **Smooth or filtered noise isn't independent,** and the rule wasn't made for it.

## What it costs
Each spacing takes `16 * length!` bytes, and a summary keeps up to `3 * (length - 1)` readings for
each unit of its widest spacing. On ten million floats, a reading took about 8 ns for each spacing at
length 3, 26 ns at length 7 and 200 ns at length 10. A tied group takes a little extra, to count its
flat steps.

A window has the same tallies, and also keeps what it holds: up to two readings' worth of room for
each reading, since it clears out those that have left in batches, and 8 bytes for each gap. Its
lists may have as much again to spare. Width that's yet to be filled takes nothing. Once it's full,
each reading adds a group and removes one, which on average takes the same work at any width: about
25 ns at length 3, 60 ns at length 7 and 250 ns at length 10. `summary()` copies and recounts all the
places that it holds, and `join` just those that it keeps of the later window's, at 20 to 40 ms a
million at length 4. A look at the newest 100 places takes about 5 µs at length 3. At a great length,
most of a look's cost is in making the empty window's tallies.

It's cheap to call `count`, `untied_groups`, `tied_groups` or `groups_needed` after every reading,
and so is `missing` unless it has patterns to list. A score, a list or a join of summaries goes
through all the `length!` patterns, which takes from 5 ms to most of a second at length 10.

## Extending or joining
**Joining small chunks is very slow at lengths 9 and 10.** Each chunk's summary has to be made and
joined, and both go through all the `length!` patterns at each spacing, however few readings it has.
These are rough times for ten million floats at one spacing, and the counts are the same every way.

| Length | One pass | `extend` by 1,000 at a time | `join` of 1,000 at a time | `join` of `length!` at a time |
|-|-|-|-|-|
| 6 | 0.8 s | 0.8 s | 0.8 s | 0.8 s |
| 8 | 1 s | 1.1 s | 1.8 s | 1.1 s |
| 9 | 1.7 s | 1.5 s | 15 s | 1.9 s |
| 10 | 2.8 s | 3 s | 2 to 5 minutes | 3.1 s |

- **If the chunks arrive in order, `extend` one summary.** That costs the same as one pass, however
  small they are.
- **Join when the chunks have to be counted apart,** as by several tasks. Give each summary at least
  `length!` readings, and it costs little more than one pass. That's 40,320 at length 8, 362,880 at 9
  and 3,628,800 at 10. A tenth of that takes about 1.3 times as long, and a hundredth 3 or 4 times.
  To get there with small chunks, have each task `extend` its summary by a long run of them.

## What's proved
These are proved for readings of Int, F64 and Text, at every length and spacing. The laws are in
[proved.stet](proved.stet), and [groups.stet](groups.stet) says what they mean by a group and its
ranks.
- After any pushes, gaps and joins, a pattern's count is the number of groups in the whole series
  that really have its ranks and have no gap along them. Groups with equal readings are left out,
  unless you ask for them.
- Each group is counted once, in `untied_groups()` or in `tied_groups()`, and `counts()` adds up to
  match. `seen()` has just the patterns that a group without ties has had.
- `Pattern.like` gives the pattern that has its example's ranks, `reversed()` reverses the ranks,
  and `rises()` counts their upward steps.
- Joined summaries give exactly the counts of one pass. Their join fails only if the tallies' lengths
  or spacings differ, and then changes nothing.
- A strictly increasing transformation changes no count. That's proved within each type, and from
  Int to F64, F64 to Text and Text to Int. Rounding that merges two values isn't one.
- The counts of a series with a gap are just those of its two sides.
- A pattern is reported as meaningfully missing exactly when there are at least `groups_needed()`
  groups without ties, and none of them has it. That's five or more groups for each pattern, and
  enough to meet the formula in [missing.stet](missing.stet) for your `one_in`. The chance of a false
  alarm isn't proved. That file argues by hand that the formula limits it.
- `rise_balance()` is the real rises less the real falls, over their sum, in all the groups, after
  any pushes, gaps and joins. A flat step is neither, and the balance is `none` just when no step
  rises or falls.
- Each of the `shares()` is its count over the total.
- Entropy, distance and time asymmetry are `none` just when a tally has no groups, or most of its
  groups are tied. For distance, that's either tally. If you ask to rank ties, entropy and distance
  are `none` just when there are no groups.
- Unless you ask to rank ties, the shares, entropy, distance and time asymmetry are worked out from
  the untied groups alone. Finer readings, with fewer ties, might have scored differently.
- After any pushes, gaps and joins, a window's tallies equal those of a summary of just the latest
  places that it was given, up to its width. So they answer alike, and what's proved above of a tally
  holds of those places. Its `readings`, `gaps`, `departed` and `is_full()` are right too.
- After a join, a window is just as if you had pushed the later window's whole chunk into it. Neither
  window's width changes.
- A join of windows fails just when the length or spacings differ, or the later one is narrower and
  has let places go. It then changes nothing.
- A window's `summary()` is of just the places that it holds, at the same length and spacings.

These are only tested:
- The values of `entropy()`, `entropy_bits()`, `distance()` and `time_asymmetry()`, and that they
  stay within their ranges. They're compared at every length with a model that ranks groups by
  sorting, and with Bandt and Pompe's example, cases worked by hand and their symmetries.
- That noise raises a false alarm no more than once in 100 times, by trials at lengths 2 to 4.
- The rule for the asymmetry of noise, by trials at lengths 2 to 7.
- That lists of patterns are in dictionary order with no repeats, and how a pattern prints.
- Readings of other types, and that the types under "Types of reading" release. Run
  [slow/release_types.sh](slow/release_types.sh) to try them all.
- Which calls are cheap after every reading, and that a window's work for a reading doesn't grow with
  its width, nor its memory with the places that have left. Nor does a join's work grow with width
  that's yet to be filled, or with the later window's places that it doesn't keep.

The proofs are about calls that return, so they don't rule out a panic. Indexes and overflow are
checked at run time where they aren't proved. So is the length of what you pass to `count` or
`distance`.
