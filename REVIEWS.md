# Reviews

## 2027-01-08, after `--skip` was added
No bug found.

### What I tried
- 6,000 random logs against a model in exact fractions, written for this review. They had ties, rests, overloads, comments, clocks set back, numbers near the format's limits and overlapping `--skip` lists. Every row was listed once. Within the sweeps that the program found, the points, unpaired lines, crossings, holes and the table's values and notes all matched.
- 1,200 simulated measurements with known sweeps and transitions, with pauses, steps, eight orders of current and wobbles of up to 0.049 K. All had the right sweeps. Two had a midpoint more than 0.08 K or T out, both where the points were further apart than the transition is wide.
- Wrong and extreme values for `--skip`, `--threshold`, `--normal`, `--max-wait` and the tolerances.
- Logs that were empty, cut short, joined to themselves, in CR LF, or reached by a link or a pipe. Also comments that look like rows or aren't UTF-8, the program's own output as input, and a full disk.
- A million rows as 500,000 sweeps, crossings or currents, and with 150,000 items to skip: at most 1.5 s with `--no-compare`. Twelve million rows took 3 s, or 111 s with the old reader.

### For the owner to decide
Each of these follows a rule in README.md, NOTES.md or a ticket, so it isn't a bug, but it could mislead. The sample has 2 ohms when it's normal and half of that at 7.2 K, less 1 K for each tesla. Every run exits with 0.

1. **A flat end that isn't the normal state gives a wrong midpoint, with no note.** A warming that stops at 7.2 K and stays there for 200 of its 520 rows gives 7.117 K, which looks plausible. A cooling from 300 K, with the resistance multiplied by 1 + T/30, gives 127.6 K. `--normal` gets round it, but has one value for the whole log. Should such a line have a note?
2. **`transitions` doesn't say that rows went unused.** If the field's reading flickers between 0 and 0.001 T during a 600-row cooling, it prints just its header, and no warning. `curves` lists all 600 rows as unused, and `--field-tolerance 0.002` brings the cooling back. In a longer table, a missing sweep would be easy to overlook. Should it warn?
3. **A transition at a cut is lost.** A 200-row magnet sweep to 5 T that drifts from 4 K to 4.08 K is cut at 3.15 T. One part is "always below" 1 ohm and the next "never below", and the table has no midpoint. `--tolerance 0.1` brings it back. Should the program point out a change of side at a cut?
4. **Swapped voltage leads look like a superconductor.** A negative resistance is below any threshold, so a cooling from -2 ohms to 0 "is always below 1 ohm". With `--summary` nothing shows the sign. Should it warn?
5. **A curve of two points never has a hole.** One pair at 4 K and one at 12 K give "falls below 1 ohm at 8 K", unmarked. The owner has already settled this one.
6. **A long pause marks an even ramp as a hole.** 2,000 rows at 10 K and then an even 200-row cooling give the right 7.2 K, but noted `hole`, since the median distance is 0. Anyone who drops such lines loses a good point. Should a pause count toward the median?

## 2027-01-08, a second review
One bug found. It needs a whole curve to lie within the temperature tolerance, so it takes a sharp transition or a raised `--tolerance`.

### Bug: a temperature curve can be read from its cold end
This log cools through a transition at 1 mA, and then goes back across it by 0.04 K at 2 mA. That's under the tolerance, so it's rightly one sweep.

    CRYOLOG 1
    t=0 T=8 B=0 I=0.001 V=0.002
    t=1 I=-0.001 V=-0.002
    t=2 T=7.18 I=0.001 V=0
    t=3 I=-0.001
    t=4 I=0.002
    t=5 I=-0.002
    t=6 T=7.22 I=0.002 V=0.004
    t=7 I=-0.002 V=-0.004

The 2 mA curve has 0 ohms at 7.18 K and 2 ohms at 7.22 K. NOTES.md says "A temperature curve is read from its warm end" and "Each curve is judged from its own points alone". README.md lists reading from the warm end as proved, under "Crossings". Both runs exit with 0.

| Command | The right answer at 2 mA | What it printed |
|-|-|-|
| `curves LOG --threshold 1` | `falls below 1 ohm at 7.2 K` | `rises to 1 ohm at 7.2 K` |
| `transitions LOG --normal 2` | `1,cooling,0.002,2.000000e+00,7.2,0,7.216,7.184,0.032,K,` | `1,cooling,0.002,2.000000e+00,,,,,,K,below half` |

A full-sized log does the same: a transition 0.007 K wide at 7.2 K, 820 rows from 8 K to 7.18 K at 10 µA, and then 80 rows up to 7.22 K at 100 µA. Without `--normal`, the second curve gets `no normal end` and no transition, though its warm end is flat at 2 ohms. So does the mirror image, a warming that ends in a short dip. `--tolerance 0.01` makes two sweeps of the cooling's log, and gives 7.2 K for both.

### What I tried
- Where sweeps end, which the last review's model took from the program. In 2,000 random logs, 5,479 ends met the rules in NOTES.md for jumps, turns and drift. Mirroring the temperature and the field kept the same sweeps and unpaired lines. Reversing every current and voltage, adding a stray voltage and running the clock backward changed no output.
- 5,000 logs with changed bytes, such as NULs, lone CRs and other scripts' digits, and one log cut at every byte. `rows` matched the old reader's values or its refused line, mostly with `--no-compare`.
- The call to Python: the program moved, linked and found on the PATH, an empty or misleading environment, another cryolog.py in the folder, 24 runs at once, and a log overwritten during a run. All gave the right table. An interrupt stops it at once, and killing the old reader gives exit 101 and no answer. Without main.foreign it exits with 2 and says why, even with `--no-compare`.
- About twenty measurements made by hand, with field loops, a ringing controller, blocks of one current, current scans, overloads and sharp transitions.
- A million rows of pauses, slow turns or slow drift, meant to make it scan rows again: at most 0.4 s with `--no-compare`.

### For the owner to decide
Each of these follows the written rules, so it isn't a bug, but it could mislead. The sample is the last review's, and every run exits with 0.

1. **The first rows of a warming can give a magnet sweep a transition that it never had.** Take a transition 0.007 K wide, and a thermometer with ±0.001 K of noise. Sweep to 1 T at 6.18 K, superconducting throughout, and then warm by 0.0005 K a row through 6.2 K. The magnet sweep keeps 99 of the warming's rows, and "falls below 1 ohm at 1 T" under a heading of 6.18 K. The table gives it a width of 0 T and no note, and the warming is `above half`. `--tolerance 0.005` puts it right. Should such a line have a note?
2. **A stray voltage that changes with temperature doesn't cancel.** With 2 µV/K, ±10 µA and 200 rows from 10 K to 4 K, the superconductor reads +0.003 ohm on cooling and -0.003 ohm on warming. With `--threshold 0.002`, the cooling is "never below", while the warming falls below at 6.74 K. Should README.md give this as a limit?
3. **Rests that repeat the field lose every pair.** A magnet sweep that goes +, 0, -, 0 and moves by 0.025 T at each reading, but not at a rest, has `no pairs` in 400 rows, since each move counts as a step. `--field-tolerance 0.03` brings them back. README.md gives this limit only for +, -, -, +. Should it name this case too?
4. **A width can be just the spacing of the points.** A transition 0.007 K wide, measured in steps of 0.5 K, gets a width of 0.4 K and no note. Should a line say when its onset and foot lie between the same two points?
