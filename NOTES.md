# Notes

## Open questions
None.

## Rules that must always hold
1. Every row that I logged is in exactly one sweep, or is listed as unused, by `curves` and by `transitions`.
2. Two readings are only paired if their currents are opposite, they're in the same sweep, and they're no further apart than my longest wait. Each of a sweep's rows is in one pair or is listed as unpaired.
3. A temperature wobble smaller than my tolerance never starts a new sweep.
4. The new reader gives me the rows that the old one did. If it doesn't, I'm told, and I get no curves, unless I've turned the comparison off.
5. A steady stray voltage doesn't change my resistances.
6. Every pair is on exactly one curve. The temperature that I'm given lies between two neighboring points that were taken with the same size of current, one at or above my threshold and one below it.
7. A crossing in a hole is always marked, and no other is.
8. Every sweep is in the table of transitions, and every curve has exactly one line, or two if it's halved.
9. Each onset, midpoint and foot lies between two neighboring points of its curve, the first at or above its level and the second below it.
10. Along the curve, however noisy, the onset never comes after the midpoint, nor the midpoint after the foot.
11. No point is ever made from a skipped row.
12. Every row that isn't skipped keeps its line number and its values, even those that it inherits from a skipped row.
13. Every temperature curve is read from its own warm end, whichever way its sweep went.
14. A curve that reaches minus my threshold is never called "always below" without the mark to check the leads, and no other curve gets that mark.

## Other rules
- A wobble is measured from peak to trough, so noise of ±0.02 K is a wobble of 0.04 K. One of exactly the tolerance counts as a real move.
- A sweep is named for the first quantity to move by its tolerance. It ends when that one turns back by its tolerance, or the other moves by its own. So a magnet sweep is cut in two if the temperature drifts that far, and a transition at the cut is then in neither half.
- A sweep sets off from the last row before it has moved by its tolerance. Drift is measured from there, so settling in the pause before doesn't count.
- Settling and a wobble add up within one pause, or within one sweep, since the log can't tell them apart.
- After a gradual turn, the next sweep begins after the farthest row. After a jump of at least the tolerance, backward or in the held quantity, it begins at the jump.
- A jump onward starts no new sweep, since it looks like a large step. If you warm to 6 K and next log a cooling from 12 K, the warming keeps the first readings at 12 K.
- When the held quantity starts to ramp, the old sweep may keep the ramp's first rows, up to the tolerance.
- A pause belongs to a sweep beside it. Time plays no part in finding sweeps.
- Rows in which both quantities move by their tolerances at once are unused. If both ramp more slowly, they give short sweeps, which `--min-rows` can set aside.
- Opposite means exactly opposite: +1 mA pairs only with -1 mA. The log holds the current that the source was set to.
- A reading with no partner isn't unused. It still belongs to its sweep, which lists it as unpaired.
- Neighboring rows are paired first, earliest first. Then so are two that are both still unpaired and have just one row between them, if its current is 0. That row is listed as unpaired, and its voltage and time play no part.
- An overloaded reading is never paired. Nor are two readings with a step in either gap between them. A step is a gap in the swept quantity of at least its tolerance, and more than twice the next gap. A sweep's last gap is compared with the one before. A slow reversal in a fast ramp counts as a step too.
- The longest wait counts either way, in case the clock was set back. A reading that it keeps from one partner may still pair with another.
- A point is at the mean temperature and field of its pair. A heading gives the median of the held quantity.
- A temperature curve's warm end is the warmer of its own first and last points. If they're equally warm, it's the first in a cooling and the last in a warming.
- A magnet sweep gives the field at which it falls below, beside the temperature that was held. It's read from the end with the stronger field, or from its start if they're equally strong.
- Each curve is judged from its own points alone, including which of its ends has the stronger field. A current with no pairs in a sweep has no curve there, and doesn't count as one of the sweep's sizes.
- A crossing is interpolated on a straight line. A resistance equal to the threshold isn't below it, and a negative one is. A curve that crosses several times has them all listed.
- A crossing is in a hole if the two points that it's interpolated between have one, even if it lies right on one of them. The median is of all the curve's distances, including those under the tolerance.
- A stepped sweep's steps are usually holes if it takes two or more pairs of one current at each step, since most of its distances are then only a wobble, and so is their median.
- A hole with no crossing isn't mentioned. A curve of two points has no hole, however far apart they are, since their distance is the median.
- A curve with no crossing is said to be always or never below the threshold from its first point to its last. That says nothing about unpaired rows.
- One point is enough for the mark to check the leads, or for the note `negative`, even if it's just noise. The point that two halves share counts for both.
- A point at exactly 90%, 50% or 10% of the normal resistance isn't below that level, and one that's exactly 10% from the median is within 10% of it.
- "Along the curve" means in the order of its points, from the normal end. If the swept quantity wobbles between them, an onset may be colder than its midpoint, or at a weaker field.
- A half's normal resistance comes from a tenth of that half's points, counting the one that the halves share.
- A half of just one point keeps its line. A magnet curve that barely passes zero, such as one at -0.1, 0.4 and 0.9 T, is weakest at one of its ends, and is halved there. That half's note is `no normal end`, or with `--normal`, `above half` or `below half`.
- Sweeps, pairs, curves, holes and transitions are found from the rows that `--skip` leaves, as if those had been logged one after another. They keep their times, so the longest wait still counts across skipped rows.
- A skipped row is in no sweep, so by rule 1 it's listed as unused, and `curves` counts it in the totals. Skipped rows come after the sweeps, in order, and those with no other row between them are listed as one.
- A heading gives the first and last lines of its own rows. Skipped rows may lie between those, as comments may, and aren't in its count.
- Skipping the header, a comment, an empty line, an unfinished last line or a line past the end does nothing. A skipped row is still read, and compared with the old reader's.
- A line number for `--skip` is 1 to 12 digits, counting any leading zeros, and at least 1. A range may have equal ends, but may not run backward.
- A last row with no line ending isn't read, since it may be cut short. `curves` lists it as unused, and `rows` and `transitions` warn of it.
- `transitions` prints its warnings before its table, with an unfinished line last, as in `curves`.
- Any other damage stops the run, even on a skipped line, since every later row could inherit a wrong value.
