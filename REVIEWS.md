# Reviews

## 2027-01-09, at 0a89af7
No wrong count or score turned up. There's one bug, which only affects an uncommon type of reading.

### Bug: a program whose readings are lists of floats can't be released
In a new project, after `stet add PATH_TO_THIS_FOLDER local/updown`:

```stet
import local/updown { Summary }

fn main() {
  values: List<List<F64>> = [[1.0], [3.0], [2.0]]
  Console.print("{Summary.of(values, 3, [1]).tallies[0].seen()}")
}
```

- **Right answer:** `stet release` builds it. SPEC.md promises "values of any ordered type", and
  README.md "any type that has `<` and owns its data".
- **What it did:** `stet run` prints `[021]`, as it should. But `stet release` builds nothing, and
  ends with `release: FAILED: the claim at deps/local.updown/tally.stet:36 isn't proved.` It's the
  same after `stet prove --thorough`. With a `Window`, the claims at tally.stet:86 and 93 fail too,
  and so they do for `List<F32>`. The caller has no claim of its own to mend.
- Lists of Int, u8 or Text release, and so do tuples, arrays and records of floats.

### For the owner to decide
README.md or NOTES.md names each of these, so they aren't counted as bugs.
1. **Some joins still fail for their widths.** Take a window of 4, 7, 9 at width 5, and join one of
   10, 6, 11, 3 at width 3. It fails with `WindowMismatch`, where the ticket says that widths alone
   are no mismatch. Without the 3 it succeeds, so a program can work until its first long chunk.
   This is the open question in NOTES.md, and refusing seems the safer answer.
2. **A look at the newest places costs as much as the whole wide window.** A hundred looks at the
   newest 100 places of a million took 5 s. The ticket allows that, but a monitor that looks after
   every reading would fall far behind.
3. **Ties can hide a fault, or a shape.** Noise that sticks for its last 45,000 of 100,000 readings
   has an entropy of 0.999998. The wave 0, 1, 2, 3, 4, 3, 2, 1, repeated, has every peak and trough
   reported as meaningfully missing, since those groups are tied. Only `tied_groups()` shows either.
4. **Too few groups give a score with no warning.** Ten million readings of pure noise have a time
   asymmetry of 0.33 at length 10, where the true value is 0.
5. **Rare gaps can empty a wide spacing.** At length 3, with every hundredth of 100,000 readings a
   NaN, spacing 49 has 1,000 groups and spacing 50 has none.

### What was tried
- 60,000 random steps of readings, gaps, joins and `summary()`, against a separate model in Python.
  They had lengths 2 to 6, spacings up to 2^48, mixed widths from 1 to 2^63 - 1, many ties, NaNs,
  infinities, both zeros, joins with itself and refused joins. Every count, score and verdict agreed.
- One known series as some 20 types of reading, including NaNs inside lists and boxes, from a project
  that adds the package. README.md's three examples release there, and print what they say.
- Ten million readings at lengths 3, 7 and 10, widths from 10 to a million, a spacing of a million,
  30% gaps, and a million joins of tiny chunks. No time grew in a way that README.md rules out.
- 200 windows of noise at width 154, each asked `missing()` 100,000 times, raised no false alarm.
