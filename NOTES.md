# Notes

## Rules that must always hold
1. Every group of my readings is counted once, under the pattern that it really has.
2. A window counts a group for just as long as it lies wholly inside. After any readings, gaps and
   joins, its tallies answer exactly as those of a new summary of the latest places that I gave it,
   up to its width. What has left leaves no trace, however long it runs.
3. Changing my units or scale, in any way that keeps the values in order, changes no count.
4. However I cut my readings into chunks, joining them gives exactly the summary or the window of one
   pass. Each window keeps its own width, and a join that fails changes nothing.
5. No pattern is made of readings from both sides of a gap.
6. I'm not told that a missing pattern means something until I have enough readings to expect it.
7. Equal readings never pass for a rise or a fall in a pattern, unless I ask for that. In the rise
   balance they never do, since it's that of the real steps in all my groups.
8. Unless I ask to rank ties, I get no entropy, asymmetry or distance from a tally in which most
   groups are tied.
9. If README.md says that a type of reading releases, a program that adds the package and uses that
   type does release, with a summary or a window.
10. Looking at the newest few places takes no longer when the window that I look into holds more. A
    join's work may grow with the places that it takes from the later window and keeps, but not with
    that window's older readings or gaps, nor with width that's yet to be filled.

## Other rules
- The number of groups that `missing()` needs allows for overlapping groups, ties and gaps, so it
  waits several times longer than clean data strictly needs.
- In a caller's claims, `series` holds each value inside a `Reading`, as its field `value`.
- Gaps in a row each add one to `gaps`, as do gaps at either end.
- An infinity is an ordinary reading, and 0.0 ties with -0.0.
- A step goes from one of a group's readings to its next, and counts once for each group that it's in.
- The list of spacings may be empty or have repeats. It gets one tally for each entry.
- Two summaries with no spacings can be joined even if their lengths differ, since they have no counts.
  Two such windows can't.
- A summary counts up to 2^56 readings, and panics beyond that.
- A window counts up to 2^63 - 1 places that have left it, and panics beyond that.
