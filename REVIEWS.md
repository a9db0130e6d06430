# Reviews

## 2027-01-09, at 0a89af7
No wrong count or score turned up. There's one bug, which only affects an uncommon type of reading.

### Bug: a program whose readings are lists of floats can't be released
In a new project, after `stet add PATH_TO_THIS_FOLDER local/updown`:

```stet
import local/updown { Summary }

fn main() {
  values: List<List<F64>> = [[1.0], [3.0], [2.0]]
  Console.print("{Summary.of(values, 3, [1]).tallies[0].seen()}")
}
```

- **Right answer:** `stet release` builds it. SPEC.md promises "values of any ordered type", and
  README.md "any type that has `<` and owns its data".
- **What it did:** `stet run` prints `[021]`, as it should. But `stet release` builds nothing, and
  ends with `release: FAILED: the claim at deps/local.updown/tally.stet:36 isn't proved.` It's the
  same after `stet prove --thorough`. With a `Window`, the claims at tally.stet:86 and 93 fail too,
  and so they do for `List<F32>`. The caller has no claim of its own to mend.
- Lists of Int, u8 or Text release, and so do tuples, arrays and records of floats.

### For the owner to decide
README.md or NOTES.md names each of these, so they aren't counted as bugs.
1. **Some joins still fail for their widths.** Take a window of 4, 7, 9 at width 5, and join one of
   10, 6, 11, 3 at width 3. It fails with `WindowMismatch`, where the ticket says that widths alone
   are no mismatch. Without the 3 it succeeds, so a program can work until its first long chunk.
   This is the open question in NOTES.md, and refusing seems the safer answer.
2. **A look at the newest places costs as much as the whole wide window.** A hundred looks at the
   newest 100 places of a million took 5 s. The ticket allows that, but a monitor that looks after
   every reading would fall far behind.
3. **Ties can hide a fault, or a shape.** Noise that sticks for its last 45,000 of 100,000 readings
   has an entropy of 0.999998. The wave 0, 1, 2, 3, 4, 3, 2, 1, repeated, has every peak and trough
   reported as meaningfully missing, since those groups are tied. Only `tied_groups()` shows either.
4. **Too few groups give a score with no warning.** Ten million readings of pure noise have a time
   asymmetry of 0.33 at length 10, where the true value is 0.
5. **Rare gaps can empty a wide spacing.** At length 3, with every hundredth of 100,000 readings a
   NaN, spacing 49 has 1,000 groups and spacing 50 has none.

### What was tried
- 60,000 random steps of readings, gaps, joins and `summary()`, against a separate model in Python.
  They had lengths 2 to 6, spacings up to 2^48, mixed widths from 1 to 2^63 - 1, many ties, NaNs,
  infinities, both zeros, joins with itself and refused joins. Every count, score and verdict agreed.
- One known series as some 20 types of reading, including NaNs inside lists and boxes, from a project
  that adds the package. README.md's three examples release there, and print what they say.
- Ten million readings at lengths 3, 7 and 10, widths from 10 to a million, a spacing of a million,
  30% gaps, and a million joins of tiny chunks. No time grew in a way that README.md rules out.
- 200 windows of noise at width 154, each asked `missing()` 100,000 times, raised no false alarm.

## 2027-01-09, a second review, at 0a4308f
Again no wrong count or score turned up. The bug above is still there, and more types of reading
can't be released than it says, including some with no floats in them.

### Bug: a program whose readings are shared texts or lists can't be released
In a new project, after `stet add PATH_TO_THIS_FOLDER local/updown`:

```stet
import local/updown { Summary }

fn main() {
  values: List<Frozen<Text>> = [Frozen.of("a"), Frozen.of("c"), Frozen.of("b")]
  Console.print("{Summary.of(values, 3, [1]).tallies[0].seen()}")
}
```

- **Right answer:** `stet release` builds it. SPEC.md promises "values of any ordered type", and
  `Frozen` is Stet's usual way to keep large values without copying them.
- **What it did:** `stet run` prints `[021]`, as it should. But `stet release` builds nothing, and
  ends with `release: FAILED: the claim at deps/local.updown/summary.stet:28 isn't proved.` It's the
  same with `--fresh`, and `stet prove --thorough` fails there too.
- Two more types run correctly and can't be released. They fail at other claims than `List<F64>`
  does, so try each of them after a fix:

  | Readings | Claims that aren't proved |
  |-|-|
  | `Frozen<List<Int>>` | summary.stet:28 and proofs/definition.stet:93 |
  | `List<(Int, F64)>` | pattern.stet:144 and 158 |

- `Frozen<F64>`, `Box<Text>`, `List<(Int, Int)>` and a `Frozen` of a record with a Text all release.
  So does a record that holds a `List<F64>`, which is a way around the first review's bug.

### For the owner to decide
README.md or NOTES.md names each of these, so they aren't counted as bugs. The five above still stand.
1. **A chunk that's joined again counts as new evidence.** One chunk of 50 readings of pure noise,
   joined 20 times at length 4, gave `meaningful` in 935 of 1,000 trials. A program that retries has
   to keep track of what it has joined.
2. **Small chunks are slow at length 10.** Ten million readings took 1.9 s in one pass, and 65 s as
   joined summaries of 1,000 each, which is how the demo cuts them. At length 8 it's 0.4 s and 0.6 s.
3. **Smoothed noise has "meaningful" missing patterns.** After two passes of `y = 0.9 * y + x`,
   100,000 readings of noise lacked 27 patterns at length 6. Many sensors filter their readings so.
4. **A type that only has a `compare` method can't be a reading,** though SPEC.md asks for "only a
   way to compare values". A list of `big.Integer` is refused at compile time.

### What was tried
- 29 types of reading in a project that adds the package, by `stet release`. They included decimals,
  times, refined types, records with rules, boxes and `Frozen` values. All gave the right counts.
- Int, F64 and Text in one released program, a caller's own claim about a join, and `stet prove deps`.
- Chunks with gaps and ties, counted by several tasks and then joined, matched one pass. Several
  tasks also pushed into one shared window.
- The tests as JavaScript and as Wasm pass, and the demo prints the same in both as it does natively.
- A length, spacing, width, `one_in` or pattern index that's out of range at run time stops the
  caller at its own line.
- README.md's monitor on 300 seeds raised no false alarm, and always caught the fault within one
  width. It also reports a sensor that sticks or dies. Its rule for choosing a width is within 5% of
  the mean distance at lengths 5 and 6, and errs high at lengths 2 to 4.
- Memory and time: a window of ten million floats took 154 MB, and long runs of gaps or of texts
  didn't make one grow. Every score at length 10 took under 0.7 s with nearly all patterns seen.
  Joins with 5,000 spacings, and joins from the last chunk back to the first, matched one pass.
