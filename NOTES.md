# Notes

## Open questions
None.

## Rules that must always hold
1. Every row that I logged is in exactly one sweep, or is listed as unused, by `curves` and by `transitions`.
2. Two readings are only paired if their currents are opposite, they're in the same sweep, and they're no further apart than my longest wait. Each of a sweep's rows is in one pair or is listed as unpaired.
3. A temperature wobble smaller than my tolerance never starts a new sweep.
4. The new reader gives me the rows that the old one did. If it doesn't, I'm told, and I get no curves, unless I've turned the comparison off.
5. A steady stray voltage doesn't change my resistances.
6. Every pair is on exactly one curve. The temperature that I'm given lies between two neighboring points that were taken with the same size of current, one at or above my threshold and one below it.
7. A crossing in a hole is always marked, and no other is.
8. Every sweep is in the table of transitions, and every curve has exactly one line, or two if it's halved.
9. Each onset, midpoint and foot lies between two neighboring points of its curve, the first at or above its level and the second below it.
10. Along the curve, however noisy, the onset never comes after the midpoint, nor the midpoint after the foot.
11. No point is ever made from a skipped row.
12. Every row that isn't skipped keeps its line number and its values, even those that it inherits from a skipped row.
13. Every temperature curve is read from its own warm end, whichever way its sweep went.
14. A curve that reaches minus my threshold is never called "always below" without the mark to check the leads, and no other curve gets that mark.

## Other rules

### Sweeps
- A move of exactly the tolerance isn't a wobble. Time plays no part in finding sweeps.
- A sweep sets off from the last row before it has moved by its tolerance. Drift is measured from there, so settling in the pause before doesn't count. Within one pause or one sweep, settling and a wobble add up.
- After a gradual turn, the next sweep begins after the farthest row. After a jump of at least the tolerance, backward or in the held quantity, it begins at the jump. A pause belongs to a sweep beside it.
- A jump onward starts no new sweep, since it looks like a large step. If you warm to 6 K and next log a cooling from 12 K, the warming keeps the first readings at 12 K.
- If both quantities ramp too slowly to move by their tolerances in the same row, they give short sweeps, which `--min-rows` can set aside.
- A heading gives the first and last lines of the sweep's own rows, and the median of the held quantity. Comments and skipped rows may lie between those lines, and aren't in its count.

### Pairs
- Readings are paired earliest first, and one that's kept from one partner may still pair with another. A rest's own voltage and time play no part.
- The longest wait counts either way, in case the clock was set back. It also counts across skipped rows.

### Curves
- If a temperature curve's ends are equally warm, its normal end is its first point in a cooling and its last in a warming. If a magnet curve's ends have equally strong fields, it's the first.
- A point that's exactly at the threshold, or at 90%, 50% or 10% of the normal resistance, isn't below it. One that's exactly 10% from the median is within 10% of it.
- A crossing is in a hole if the two points that it's interpolated between have one, even if it lies right on one of them. A hole with no crossing isn't mentioned.
- The median that decides holes is of all the curve's distances, including those under the tolerance. So a curve of two points has no hole, and a stepped sweep's steps are usually holes if it takes two or more pairs of one current at each.

### Transitions
- "Along the curve", in rule 10, means in the order of its points, from the normal end. If the swept quantity wobbles between them, an onset may be colder than its midpoint, or at a weaker field.
- A half is judged from its own points, counting the one that the halves share. That goes for the tenth that gives its normal resistance, and for the note `negative`.
- A half of just one point keeps its line. A magnet curve that barely passes zero, such as one at -0.1, 0.4 and 0.9 T, is weakest at one of its ends, and is halved there. That half's note is `no normal end`, or with `--normal`, `above half`, `below half` or `negative`.

### Skipped, unfinished and damaged lines
- Skipped rows are listed after the sweeps, in order, and those with no other row between them are listed as one. An unfinished line comes last. `transitions` prints its warnings before its table.
- Skipping the header, a comment, an empty line, an unfinished last line or a line past the end does nothing. A skipped row is still read, and compared with the old reader's.
- A line number for `--skip` is 1 to 12 digits, counting any leading zeros, and at least 1. A range may have equal ends, but may not run backward.
- A last row with no line ending isn't read, since it may be cut short. `curves` lists it as unused, and `rows` and `transitions` warn of it. Any other damage stops the run, since every later row could inherit a wrong value.
