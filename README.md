# updown

A signal, such as a bearing's vibration, can change character without changing its average or its
size. This Stet package shows such a change by counting the patterns that small groups of readings
make, such as low, high, middle. The counts give a score from orderly to random (permutation
entropy), the patterns that never occur, and the differences between rising and falling.

Add it to a program with `stet add PATH_TO_THIS_FOLDER local/updown`. Then put this in
src/main.stet, and run it with `stet run`.

```stet
import local/updown { Pattern, Summary }

fn main() {
  // Count groups of three readings: neighbors, and every other one.
  var summary = Summary.of([4, 7, 9, 10], length: 3, spacings: [1, 2])

  // The groups that cross into the next chunk are counted too.
  summary.join(Summary.of([6, 11, 3], length: 3, spacings: [1, 2]))

  // The sensor was off for a while, so no group reaches from 3 to 8.
  summary.push_gap()
  summary.push(8)

  tally = summary.tallies[0]
  peak = Pattern.like([5, 9, 1]) else panic("these values all differ")
  Console.print("{peak} occurs {tally.count(peak)} times")  // 120 occurs 2 times
  if tally.entropy() is some(entropy) { Console.print(entropy.to_fixed(2)) }  // 0.59

  match tally.missing() {
    :all_seen => Console.print("every pattern occurs")
    :too_early(more) => Console.print("{more} more groups needed")  // 147 more groups needed
    :meaningful(patterns) => Console.print("these never occur: {patterns}")
  }
}
```

A group is `length` readings that are `spacing` apart. Its pattern prints as their ranks, so low,
high, middle is `021`. A group in which any two readings are equal is *tied*, and is counted apart
from the patterns. A *gap* marks missing readings, and a *place* is either a reading or a gap.

## Calls
A `Summary<T>` counts all the readings that it's given. A `Window<T>` counts only the groups that lie
wholly inside its latest places, up to a `width` of 1 or more. `length` is from 2 to 10, and 3 to 6
is usual. Readings are only compared, so they can be of [any ordered type](#types-of-reading).

| Summary or Window | What it does |
|-|-|
| `new(length, spacings)`, `of(values, length, spacings)` | Starts one, empty or from a list. A window takes its `width` last |
| `push(value)`, `extend(values)` | Adds the next readings. A NaN is a gap |
| `push_gap()` | Adds one gap |
| `join(later)` | Adds the summary or window of the next chunk. Fails with `Mismatch` or `WindowMismatch` if the length or the list of spacings differs. A [narrower window](#watching-for-a-change) may be refused too |
| `tallies`, `at_spacing(spacing)` | Gives the `Tally` for each spacing |
| `readings`, `gaps` | Says how many of each a summary was given, or a window holds |
| `width`, `is_full()` | Says how many places fit in a window, and whether the next will push out the oldest |
| `departed` | Says how many places have left a window. That's the position of the oldest that it holds, counting from 0 |
| `summary()` | Makes a separate `Summary` of just what a window holds, to keep, extend or join |

A `Tally` has the counts at one spacing. One from a window can be compared with one from a summary.

| Tally | What it gives |
|-|-|
| `count(pattern)`, `counts()`, `shares()` | How often patterns occurred, in the order of `Pattern.all(length)` |
| `seen()` | The patterns that occurred |
| `untied_groups()`, `tied_groups()` | How many groups had no equal readings, and how many had some |
| `entropy()`, `entropy_bits()` | Permutation entropy, from 0 (orderly) to 1 (random), or in bits |
| `time_asymmetry()` | From 0 (the same patterns when played backward) to 1 (none the same) |
| `rise_balance()` | From -1 (every step that moves falls) to 1 (every one rises), in all groups, tied or not |
| `distance(other)` | From 0 (the same mix of patterns as another tally) to 1 (none in common) |
| `missing(one_in: 100)` | The patterns that never occur, once noise would lack any at most once in `one_in` times |
| `groups_needed(one_in: 100)` | When that is: 152 groups at length 3, 941 at 4, 7,140 at 5, 60,480 at 6 |

`Pattern.like(example)` gives a pattern, which has `ranks()`, `rises()` and `reversed()`. Passing
`count` or `distance` something of another length panics.

## Before you trust a score
- **A score is `none` if there are no groups, or while most are tied.** Nobody can know how tied
  groups would have ranked, so both entropies, the asymmetry and the distance are withheld while
  `tied_groups() > untied_groups()`. For a distance, that's in either tally. Ties only make
  `rise_balance()` `none` if every step is flat, and `shares()` if every group is left out.
- **Ties below that limit can still shift a score,** since they're left out of all but the rise
  balance. A noisy sensor that's stuck for 45% of its readings still has an entropy of 1. So look at
  `tied_groups()` if your readings are coarse.
- **Ties can make a pattern meaningfully missing.** If 0, 1, 2, 3, 4, 3, 2, 1 repeats, every peak and
  trough is a tied group, such as 3, 4, 3. So `missing()` reports that those patterns never occur.
- **Most other packages rank the earlier of two equal readings lower.** For their numbers, pass
  `ties: :earlier_is_lower` to `count`, `counts`, `shares`, `distance` or either entropy. Nothing is
  then withheld for its ties.
- **A gap leaves out every group that reaches across it,** even one that has all its own readings. So
  scattered gaps can leave a wide spacing with few groups, or none.
- **A join believes that its chunks are adjacent and in order.** If readings are missing between
  them, call `push_gap()` first.
- **A chunk that's joined twice counts twice,** which can make noise look meaningful. So a program
  that retries has to keep track of what it has joined.
- **"Meaningful" means unlike independent noise,** and not deterministic. A smooth random signal can
  lack patterns too. The risk is for each tally, so raise `one_in` if you look at many spacings.
- **For a window, that risk is for one look, and adds up as it slides.** To keep it within one in 100
  over 1,000 looks, pass `one_in: 100_000`.
- **Short series mislead.** Until there are many more groups than the `length!` patterns, entropy
  reads low, and asymmetry and distance read high.

### How asymmetric noise looks
The true time asymmetry of independent noise is 0, but chance alone gives it, on average, about
`0.56 * sqrt(length! / untied_groups())`. That's 0.06 at length 4 and 0.14 at length 5 on 2,048
readings, 0.11 at length 6 on 20,000, and 0.34 at length 10 on ten million. It takes four times the
groups to halve it, and about 3,000 for each pattern to bring it down to 0.01.

The rule is within a tenth of the mean at lengths 3 to 10, but it stops being good in these cases:
- **With fewer than `length!` untied groups,** it's too high, and soon passes 1, which no score does.
  Noise already scores over 0.5 there, so the score says little. Use a shorter length.
- **At length 2,** it's about 1.7 times too high.
- **One series isn't the mean.** About one in 100 scores over 2.5 times the rule at length 3, 1.7
  times at length 4, 1.3 at length 5 and 1.1 at length 6. So a score a little above it shows nothing.
- **Smooth or filtered noise isn't independent,** and the rule wasn't made for it.

## Watching for a change
A summary never forgets, so a late change hardly moves it. To see one, compare a window with a
baseline.

```stet
import local/updown { Summary, Window }
import random

fn main() {
  var rng = random.new(1)
  baseline = Summary.of(List.filled_by(50_000, _ => rng.float()), length: 4, spacings: [1])

  var window = Window<F64>.new(length: 4, spacings: [1], width: 2_000)
  for at in 0..200_000 {
    // After 100,000 healthy readings, a fault adds a sawtooth to the noise.
    window.push(rng.float() + if at < 100_000 { 0.0 } else { F64(at % 4) / 4.0 })

    // A score goes through every pattern, so only look at every hundredth reading.
    if not window.is_full() or at % 100 != 0 { continue }

    // Healthy windows stay below 0.1. A stuck or dead sensor has no distance, and is reported too.
    distance = window.tallies[0].distance(baseline.tallies[0])
    if distance is some(near) and near < 0.1 { continue }

    Console.print("changed in {window.departed} to {at}")  // changed in 99301 to 101300
    return
  }
}
```

**To choose a width,** weigh noise against delay.
- Chance alone puts a window of noise about `0.4 * sqrt(length! / width)` from its baseline. That's
  0.04 in the example, and some looks give twice as much. Four times the width halves it. Set your
  limit above the most that a long healthy period gives, and use a baseline that's much longer than
  the window.
- A change shows in full only once it fills the window, and a brief one is diluted. So keep the width
  within the shortest change that you want to see.
- A full window has at most `width - (length - 1) * spacing` groups, and fewer with gaps. `missing()`
  needs `groups_needed()` without ties, so at length 3 a width below 154 never gives `meaningful`.

**To look at just the newest places,** join a wide window onto an empty, narrower one. Each keeps
its own width, and the wide one stays as it was.

```stet
import local/updown { Window }

fn main() {
  wide = Window.of([4, 7, 9, 10, 6, 11, 3], length: 3, spacings: [1], width: 6)

  var newest = Window<Int>.new(length: 3, spacings: [1], width: 4)
  newest.join(wide)

  // It holds 10, 6, 11, 3, and `departed` says where those start in the whole stream.
  Console.print("{newest.tallies[0].seen()} from {newest.departed}")  // [102, 120] from 3
}
```

**To watch a stream at several widths,** build one window of each chunk, as wide as the widest, and
join it onto them all. A narrower one will do if it holds its whole chunk. But once it has let places
go, joining it onto a wider window fails with `WindowMismatch`, since that would need those places.

## Types of reading
A reading can be of any type that has `<` and owns its data. Pass a Str as a Text, and a variant's
case as `Int(case)`. Your program's release proves this package's claims again for the type that you
use. These types are known to release, in a summary or a window:

| Kind | Known to release |
|-|-|
| Numbers | `Int`, `u8`, `i128`, `F32`, `F64`, `Decimal(2)`, `Int where 0 <= it <= 15` |
| Other simple values | `Text`, `Char`, `Bool`, `Duration`, `Moment` |
| Tuples and arrays | `(Int, F64)`, `(Text, List<F64>)`, `[F64; 3]` |
| Lists | `List<Int>`, `List<Text>`, `List<F32>`, `List<F64>`, `List<(Int, F64)>`, `List<List<F64>>` |
| Shared and boxed values | `Frozen<Text>`, `Frozen<F64>`, `Frozen<List<Int>>`, `Frozen<List<F64>>`, `Box<Text>` |

Records that say `is Ordered` released too, including one with a `where` and one that holds a list of
itself. No ordered type is known to fail, but the others haven't been tried.

**If your type has no `<`, or a release stops at a claim in `deps/local.updown`,** pass a stand-in
from the table, such as a tuple of a record's fields. Any with the same order gives the same counts.
A `compare` method alone, as `big.Integer` has, isn't enough. Wrapping your type in a record isn't
likely to help a release, since the package already does that.

## Speed and memory
These are rough times for one float at one spacing. A tied group takes a little longer, and a
window's width makes no difference on average.

| Adding a reading to | Length 3 | Length 7 | Length 10 |
|-|-|-|-|
| A summary | 8 ns | 26 ns | 200 ns |
| A full window | 25 ns | 60 ns | 250 ns |

- **It's cheap to ask after every reading** for `count`, `untied_groups`, `tied_groups` or
  `groups_needed`, or for `missing` unless it has patterns to list. A score or a list goes through
  all the `length!` patterns, which takes from 5 ms to most of a second at length 10.
- **Joining small summaries is very slow at lengths 9 and 10,** since making and joining each one goes
  through all the patterns too. Chunks of 1,000 readings, which the demo uses, take as long as one
  pass at length 6, twice as long at 8, nine times at 9, and 40 to 100 times at 10.
- **If the chunks arrive in order, `extend` one summary.** That costs the same as one pass, however
  small they are.
- **Join when the chunks have to be counted apart,** as by several tasks. Give each summary at least
  `length!` readings, and it costs little more than one pass. That's 40,320 at length 8, 362,880 at 9
  and 3,628,800 at 10. A tenth of that takes about 1.3 times as long, and a hundredth 3 or 4 times.
  To get there with small chunks, have each task `extend` its summary by a long run of them.
- **A window's `join` only recounts the later window's places that it keeps,** and `summary()` all
  that it holds, at 20 to 40 ms a million at length 4. A look at the newest 100 places takes about
  5 µs at length 3. At a great length, most of a look's cost is in making the empty window's tallies.
- **Each spacing takes `16 * length!` bytes.** A summary also keeps up to `3 * (length - 1)` readings
  for each unit of its widest spacing. A window keeps up to two readings' worth of room for each
  reading that it holds, and 8 bytes for each gap, and its lists may have as much again to spare.
  Width that's yet to be filled takes nothing.
- **A program's first release takes 10 to 40 seconds** to prove the claims for each type of reading.

## What's proved, and what's only tested
These are proved for readings of Int, F64 and Text, at every length and spacing, and after any
pushes, gaps and joins. The laws are in [proved.stet](proved.stet), and [groups.stet](groups.stet)
says what they mean by a group and its ranks.
- Each group with no gap along it is counted once, as tied or untied, under the pattern that has its
  real ranks. `count`, `counts()` and `seen()` agree with that, and each of the `shares()` is its
  count over the total. The counts of a series with a gap are just those of its two sides.
- `Pattern.like` gives the pattern that has its example's ranks, `reversed()` reverses the ranks,
  and `rises()` counts their upward steps.
- Joining gives exactly the tallies of one pass, and changes neither window's width. It fails just
  when the tallies' lengths or spacings differ, or two windows' lengths do, or the later window is
  narrower and has let places go. It then changes nothing.
- A window's tallies equal those of a summary of just its latest places, and `summary()` gives such a
  summary. Its `readings`, `gaps`, `departed` and `is_full()` are right too.
- A strictly increasing transformation changes no count. That's proved within each type, and from
  Int to F64, F64 to Text and Text to Int. Rounding that merges two values isn't one.
- A pattern is reported as meaningfully missing exactly when there are at least `groups_needed()`
  groups without ties, and none of them has it. That's five or more groups for each pattern, and
  enough to meet the formula in [missing.stet](missing.stet) for your `one_in`. The chance of a false
  alarm isn't proved. That file argues by hand that the formula limits it.
- `rise_balance()` is the real rises less the real falls, over their sum, in all the groups.
- The scores and shares are `none` just when "Before you trust a score" says. Unless you ask to rank
  ties, all but the rise balance are worked out from the untied groups alone.

These are only tested:
- The values of `entropy()`, `entropy_bits()`, `distance()` and `time_asymmetry()`, and that they
  stay within their ranges. They're compared at every length with a model that ranks groups by
  sorting, and with Bandt and Pompe's example, cases worked by hand and their symmetries.
- That noise raises a false alarm no more than once in 100 times, by trials at lengths 2 to 4.
- The rule for the asymmetry of noise, by trials at lengths 2 to 7.
- That lists of patterns are in dictionary order with no repeats, and how a pattern prints.
- Readings of other types, and that those in the table release.
- Which calls are cheap after every reading, and that a window's work for a reading doesn't grow with
  its width, nor its memory with the places that have left. Nor does a join's work grow with width
  that's yet to be filled, or with the later window's places that it doesn't keep.

The proofs are about calls that return, so they don't rule out a panic. Indexes and overflow are
checked at run time where they aren't proved. So is the length of what you pass to `count` or
`distance`.

## Working on the package
Start reading at [updown.stet](updown.stet), and run these commands from this folder.

| Command | What it does |
|-|-|
| `stet run demo/main.stet` | Runs the demo, which tells noise, chaos and a sawtooth apart, though all three have the same values |
| `stet test` | Runs the tests |
| `stet test --thorough --scripts` | Runs them on more inputs, and runs the scripts in test/ too |
| `stet prove --thorough` | Proves the claims. Its line "Not proved, since this program doesn't build their code" isn't a hole, as the top of [proved.stet](proved.stet) explains |
| `sh slow/release_types.sh` | Releases a program for every type in the table. Run it after a change to a claim or a proof |

- **tests/** is for tests of the public calls, with a file for each subject. They share the
  independent model in model.tests, and the helpers in helpers.tests. A test of a module's private
  parts goes beside that module.
- **test/** is for scripts, which check what only a whole program shows: its speed, its release,
  misuse that mustn't compile, and the examples on this page. What they share is in test/support/.
- **slow/** is for scripts that take over a minute, which you have to run yourself.
- **proofs/** is for lemmas. The prover keeps its long searches in proofs/found/, so commit that too.
