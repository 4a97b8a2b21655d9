# Reviews

## 2027-01-08, after `--skip` was added
No bug found.

### What I tried
- 6,000 random logs against a model in exact fractions, written for this review. They had ties, rests, overloads, comments, clocks set back, numbers near the format's limits and overlapping `--skip` lists. Every row was listed once. Within the sweeps that the program found, the points, unpaired lines, crossings, holes and the table's values and notes all matched.
- 1,200 simulated measurements with known sweeps and transitions, with pauses, steps, eight orders of current and wobbles of up to 0.049 K. All had the right sweeps. Two had a midpoint more than 0.08 K or T out, both where the points were further apart than the transition is wide.
- Wrong and extreme values for `--skip`, `--threshold`, `--normal`, `--max-wait` and the tolerances.
- Logs that were empty, cut short, joined to themselves, in CR LF, or reached by a link or a pipe. Also comments that look like rows or aren't UTF-8, the program's own output as input, and a full disk.
- A million rows as 500,000 sweeps, crossings or currents, and with 150,000 items to skip: at most 1.5 s with `--no-compare`. Twelve million rows took 3 s, or 111 s with the old reader.

### For the owner to decide
Each of these follows a rule in README.md, NOTES.md or a ticket, so it isn't a bug, but it could mislead. The sample has 2 ohms when it's normal and half of that at 7.2 K, less 1 K for each tesla. Every run exits with 0.

1. **A flat end that isn't the normal state gives a wrong midpoint, with no note.** A warming that stops at 7.2 K and stays there for 200 of its 520 rows gives 7.117 K, which looks plausible. A cooling from 300 K, with the resistance multiplied by 1 + T/30, gives 127.6 K. `--normal` gets round it, but has one value for the whole log. Should such a line have a note?
2. **`transitions` doesn't say that rows went unused.** If the field's reading flickers between 0 and 0.001 T during a 600-row cooling, it prints just its header, and no warning. `curves` lists all 600 rows as unused, and `--field-tolerance 0.002` brings the cooling back. In a longer table, a missing sweep would be easy to overlook. Should it warn?
3. **A transition at a cut is lost.** A 200-row magnet sweep to 5 T that drifts from 4 K to 4.08 K is cut at 3.15 T. One part is "always below" 1 ohm and the next "never below", and the table has no midpoint. `--tolerance 0.1` brings it back. Should the program point out a change of side at a cut?
4. **Swapped voltage leads look like a superconductor.** A negative resistance is below any threshold, so a cooling from -2 ohms to 0 "is always below 1 ohm". With `--summary` nothing shows the sign. Should it warn?
5. **A curve of two points never has a hole.** One pair at 4 K and one at 12 K give "falls below 1 ohm at 8 K", unmarked. The owner has already settled this one.
6. **A long pause marks an even ramp as a hole.** 2,000 rows at 10 K and then an even 200-row cooling give the right 7.2 K, but noted `hole`, since the median distance is 0. Anyone who drops such lines loses a good point. Should a pause count toward the median?
