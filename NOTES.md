# Notes

## Rules that must always hold
1. Every group of my readings is counted once, under the pattern that it really has. A window counts
   it for just as long as it lies wholly inside.
2. Changing my units or scale, in any way that keeps the values in order, changes no count.
3. However I cut my readings into chunks, joining them gives exactly the counts of one pass.
4. No pattern is made of readings from both sides of a gap.
5. I'm not told that a missing pattern means something until I have enough readings to expect it.
6. Equal readings never pass for a rise or a fall, unless I ask for that.
7. The rise balance is that of the real steps in all my groups, however I cut and join them, and a
   flat step never passes for a rise or a fall.
8. Unless I ask to rank ties, I get no entropy, asymmetry or distance from a tally in which most
   groups are tied.
9. After any readings, gaps and joins, a window's tallies answer exactly as those of a new summary
   of the latest places that I gave it, up to its width. What has left leaves no trace, however long
   it runs.
10. Joined windows are exactly the window of one pass, at the width of the one that I join onto.
11. A join never changes the width of either window.
12. A join that fails changes nothing.
13. If README.md says that a type of reading releases, a program that adds the package and uses that
    type does release, with a summary or a window.
14. Looking at the newest few places takes no longer when the window that I look into holds more. A
    join's work may grow with the places that it takes from the later window and keeps, but not with
    that window's older readings or gaps, nor with width that's yet to be filled.

## Other rules
- A tied group is counted apart, and is never shared among the patterns that it could have had.
- "Enough" readings means that pure noise would be called meaningful at most once in 100 times, or
  at a rate that the caller chooses. The bound allows for overlapping groups, ties and gaps, so it
  waits several times longer than clean data strictly needs. A window needs the same number of
  groups, and its risk is for one look.
- A wide spacing never steps over a gap, even if none of the group's own readings is missing.
- `<` is the only way to compare readings, so a type that only has a `compare` method, such as
  `big.Integer`, can't be a reading.
- In a caller's claims, `series` holds each value inside a `Reading`, as its field `value`.
- A join takes the caller's word that its chunks are adjacent and in order.
- Gaps in a row each add one to `gaps`, as do gaps at either end.
- An infinity is an ordinary reading, and 0.0 ties with -0.0.
- A tie is any two equal readings in a group, even if they aren't neighbors.
- A step goes from one of a group's readings to its next, and counts once for each group that it's in.
- The list of spacings may be empty or have repeats. It gets one tally for each entry.
- Two summaries with no spacings can be joined even if their lengths differ, since they have no counts.
  Two such windows can't.
- Windows of any widths can be joined, unless the later one is narrower and has let places go. That
  fails even if the earlier one is empty or ends with a gap, or if only gaps have left.
- A summary counts up to 2^56 readings, and panics beyond that.
- A window counts up to 2^63 - 1 places that have left it, and panics beyond that.
