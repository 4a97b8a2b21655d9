# Resistance Sweep Untangler
`untangle` is for researchers who log a superconductor's voltage in a cryostat while they change its temperature or the magnetic field. The log doesn't say where one sweep ends and the next begins, so the program works that out. It then pairs readings that were taken with opposite currents, which cancels stray voltage. It prints each resistance curve, and the temperature or field at which the curve falls below a threshold that you choose.

It replaces the reader in legacy/cryolog.py, the old Python module. Each run also calls that reader, in a sandbox, and stops if the two read different rows.

## A first run
Here is a short log, demo/cooling.cryo:

    CRYOLOG 1
    t=0 T=9 B=0 I=0.001 V=0.002003
    t=1 I=-0.001 V=-0.001997
    t=2 T=8 I=0.001 V=0.002003
    t=3 I=-0.001 V=-0.001997
    t=4 T=7 I=0.001 V=0.000003
    t=5 I=-0.001

Each line after the first is a row. It has the time `t` in seconds, the temperature `T` in kelvins, the field `B` in teslas, the current `I` in amperes and the voltage `V` in volts, which is `OVER` if the meter was overloaded. A row may omit the columns that haven't changed. legacy/cryolog.py describes the whole format.

Build the program with `stet build`, which needs Python 3.11 and a C compiler. That writes it to tmp/main, and it needs the folder main.foreign beside it. Then ask where the sample falls below 1 ohm:

    $ tmp/main curves demo/cooling.cryo --threshold 1
    # Sweep 1, lines 2-7 (6 rows): cooling from 9 K to 7 K at 0 T
    #   falls below 1 ohm at 7.5 K
    # temperature_K       field_T       current_A  resistance_ohm
           9.000000      0.000000           0.001    2.000000e+00
           8.000000      0.000000           0.001    2.000000e+00
           7.000000      0.000000           0.001    0.000000e+00

    # 6 rows: 6 in 1 sweep, 0 unused

The six rows make one sweep and three points, and the stray 3 µV in every reading has cancelled. The headings and remarks all begin with `#`, so a plotting program can read the output as it is.

A longer, simulated log has four sweeps. `--summary` leaves out their points:

    $ python3 demo/simulate.py > tmp/sample.cryo
    $ tmp/main curves tmp/sample.cryo --threshold 1 --summary
    # Sweep 1, lines 2-201 (200 rows): cooling from 9.975275 K to 4.001208 K at 0 T
    #   falls below 1 ohm at 7.208563 K
    # Sweep 2, lines 202-401 (200 rows): field up from 0.025 T to 5 T at 4.000464 K
    #   falls below 1 ohm at 3.20016 T
    # Sweep 3, lines 402-601 (200 rows): field down from 4.985 T to 2 T at 4.000276 K
    #   falls below 1 ohm at 3.199961 T
    # Sweep 4, lines 602-801 (200 rows): warming from 4.023494 K to 10.003925 K at 2 T
    #   falls below 1 ohm at 5.205342 K
    # 800 rows: 800 in 4 sweeps, 0 unused

There are two other commands. `transitions` prints a line of CSV for each curve, with the midpoint and the width of its transition:

    $ tmp/main transitions tmp/sample.cryo
    sweep,direction,current_A,normal_ohm,temperature_K,field_T,onset,foot,width,unit,note
    1,cooling,0.00001,1.999950e+00,7.208559,0,7.369516,7.027714,0.341802,K,
    2,field up,0.00001,1.999971e+00,3.999719,3.200158,3.368842,3.033472,0.33537,T,
    3,field down,0.00001,2.000025e+00,4.000104,3.199963,3.366082,3.034063,0.332019,T,
    4,warming,0.00001,2.000013e+00,5.205343,2,5.361714,5.029908,0.331806,K,

`tmp/main rows tmp/sample.cryo` prints the log's rows as CSV, with the omitted columns filled in.

## Options
| Option | Default | Meaning |
|-|-|-|
| `--threshold OHMS` | required | For `curves`, the resistance to fall below |
| `--normal OHMS` | | For `transitions`, every curve's normal resistance |
| `--tolerance KELVINS` | 0.05 | A smaller temperature wobble, from peak to trough, starts no sweep |
| `--field-tolerance TESLAS` | 0.001 | The same for the field |
| `--min-rows N` | 4 | A shorter sweep is listed as unused |
| `--max-wait SECONDS` | 300 | Readings that are further apart in time aren't paired. It's more than 0, with up to three decimals |
| `--skip LINES` | | The rows on these lines aren't measured, as in `--skip 282,400-450`. If it's given again, the lists add up |
| `--summary` | | For `curves`, leaves out the points |
| `--no-compare` | | Skips the old reader, for any command. Two million rows then take about 1.5 seconds, and not 20 |

The exit code is 1 for a damaged log, 2 for a wrong option or a file that can't be read, and 3 if the readers disagree.

## How a log is measured
### Sweeps
A **sweep** is a run of rows in which the temperature or the field goes one way while the other is held. It's a cooling, a warming, a field up or a field down. Each quantity has a **tolerance**, and any smaller change is only a wobble. A sweep is named for the first quantity to move by its tolerance. It ends when that one turns back by its tolerance, or when the held one moves by its own.

Rows that are in no sweep are listed as **unused**. That happens if the log ends before anything moves by its tolerance, if both quantities move by theirs at once, or if a sweep has fewer rows than `--min-rows`.

### Pairs and curves
A **pair** is two readings from one sweep with exactly opposite currents, no further apart in time than `--max-wait`, and neither overloaded. They're neighbors, or have one **rest** between them, which is a row with the source off. So a log may go +, 0, -, 0. Neighbors are paired first. Rests, and readings with no partner, stay in their sweep and are listed as unpaired.

No pair spans a **step**. That's a gap in the swept quantity of at least its tolerance, and more than twice the next gap. A sweep's last gap is compared with the one before.

Each pair gives a **point** at its mean temperature and field. The point's resistance is the pair's change in voltage over its change in current. A **curve** is a sweep's points for one size of current, in the log's order. If a sweep has several curves, they're listed smallest current first, and their points follow in the same order:

    #   at 0.001 A: falls below 1 ohm at 6.5 K
    #   at 0.002 A: falls below 1 ohm at 7.5 K

### Crossings
A curve is read from its **normal end**, which is the warmer of its own first and last points, or for a magnet sweep the one with the stronger field. Wherever two neighboring points are on opposite sides of the threshold, `curves` lists a **crossing**, on a straight line between them. A curve with no crossing is said to be always or never below the threshold where it has pairs.

A crossing is marked if it lies in a **hole**. Two neighboring points of a curve have a hole between them if their distance in the swept quantity is at least its tolerance, and more than five times the median of that curve's distances. Of two middle distances, the smaller is taken.

    #   falls below 1 ohm at 9 K (no points from 6 K to 12 K)

Resistances keep their signs, so with the voltage leads swapped, a normal sample is below any threshold. A curve that's always below it is marked if any of its points is at or below minus the threshold:

    #   is always below 1 ohm where it has pairs, from 8 K to 6 K (but reaches -1 ohm, so check the leads)

### Transitions
`transitions` finds the same sweeps and curves, and gives each curve one transition, however noisy it is.

- **A magnet curve is halved** at its first point of weakest field if its ends have opposite fields, each at least the field tolerance from zero. That point is in both halves. Each half gets a line, in the log's order, and its outer end is its normal end.
- **The normal resistance** comes from the tenth of the points nearest the normal end, rounded up, but at least five. It's their median (of two middle ones, the smaller), if that's more than 0 and at least three quarters of them are within 10% of it. `--normal` gives it instead, for a curve of any length.
- **The onset, midpoint and foot** are at 90%, 50% and 10% of it. For each level, the curve is read from its normal end, and cut at the earliest place that leaves the fewest points on the wrong side. A cut between two points is interpolated as a crossing is, and one at either end gives no value.

`temperature_K` and `field_T` are at the midpoint. `onset`, `foot` and the `width` between them are in the swept quantity, whose `unit` is K or T. A cell with no value is empty, and with no midpoint all five are. The note is the first of these that applies:

| Note | Meaning |
|-|-|
| `no pairs` | The sweep has no curve, so it gets just this line |
| `no normal end` | There's no normal resistance |
| `negative` | It would be `below half`, but a point of this curve or half is at or below minus half of the normal resistance, so check the leads |
| `above half`, `below half` | The midpoint's cut is after the last point, or before the first |
| `hole` | The onset, midpoint or foot is in a hole, as found on the whole curve |

Rows that are in no sweep get no line in the table. Instead, each "Unused" entry that `curves` would list goes to standard error, in the same order, and the exit code is still 0. An unfinished last line has a warning of its own.

    untangle: unused, lines 2-601 (600 rows): too few rows for a sweep
    untangle: unused, line 95: skipped with --skip

## Skipping bad readings
One bad reading can cut a sweep in two and lose its transition. `--skip` leaves lines out of the measurement, for `curves` and `transitions`, so that the log needn't be edited. Here line 95 reads 9 K in a cooling that has reached 7.2 K, and the last two sweeps aren't wanted:

    $ sed '95s/T=[0-9.]*/T=9/' tmp/sample.cryo > tmp/bad.cryo
    $ tmp/main curves tmp/bad.cryo --threshold 1 --summary --skip 95,402-999999999999
    # Sweep 1, lines 2-201 (199 rows): cooling from 9.975275 K to 4.001208 K at 0 T
    #   falls below 1 ohm at 7.202447 K
    #   unpaired lines: 94
    # Sweep 2, lines 202-401 (200 rows): field up from 0.025 T to 5 T at 4.000464 K
    #   falls below 1 ohm at 3.20016 T
    # Unused, line 95: skipped with --skip
    # Unused, lines 402-801 (400 rows): skipped with --skip
    # 800 rows: 399 in 2 sweeps, 401 unused

An item is a line number or a range that includes both its ends, and the header is line 1. Items have commas and no spaces between them, and may come in any order, repeat or overlap. A damaged line stops the run even if it's named.

The other rows are measured as if they had been logged one after another. They keep their line numbers and their values, so if the next row omits the bad column, it inherits the bad value and needs skipping too. `rows` shows each line's values.

## Limits
- **A real drift cuts a sweep,** once the held quantity has moved by its tolerance. A transition right at the cut is then in neither half. To keep the sweep whole, raise `--tolerance` above the drift for a magnet sweep, or `--field-tolerance` for a temperature sweep.
- **Settling and a wobble can add up to a short sweep.** So 0.04 K of settling and then a dip of 0.01 K, both before the magnet starts, are listed as a short cooling. Raise `--tolerance` above their sum, or `--field-tolerance` if it's the field that settles. A larger `--min-rows` lists those rows as unused instead.
- **A magnet sweep can get the next warming's transition,** since it keeps the warming's first rows until the temperature has moved by its tolerance. Sweep to 1 T at 6.18 K and then warm slowly through a sharp transition at 6.2 K, and the magnet sweep "falls below 1 ohm at 1 T", with a width of 0 T, while the warming has no transition. Lower `--tolerance` below the distance to the transition, but keep it above the thermometer's wobble. Here `--tolerance 0.005` puts it right.
- **A slow reversal in a fast ramp looks like a step.** If the current goes +, -, -, + and a reversal takes more than twice as long as a repeat, nothing is paired. To get the pairs back, raise `--tolerance` above the ramp's largest gap, or `--field-tolerance` for a magnet sweep.
- **Rests can make every move look like a step.** If the current goes +, 0, -, 0 and the field moves only at the readings, each move can count as a step, and nothing is paired. A `--field-tolerance` above the gap brings the pairs back.
- **A stray voltage that drifts doesn't wholly cancel.** Its change between a pair's two readings, over twice the current, is left in the resistance, with either sign. With 2 µV/K, ±10 µA and 200 rows from 10 K to 4 K, a superconductor reads 0.003 ohm, and is "never below 0.002 ohm". If what's left is negative, a curve can be marked to check the leads although they're right. Choose a `--threshold` well above what's left. To leave less, measure with a larger current, ramp more slowly, or take both readings of each pair at one temperature.
- **Any flat end is taken for the normal state,** even if it's far above the transition or partway through it. To get round that, give the normal resistance with `--normal`.
- **A long pause can make an even ramp look like a hole.** If the pause has more points than the ramp, the median distance is one of the pause's, so the ramp's crossing counts as in a hole. Leave the pause out with `--skip` to clear that.
- **A width can be just the spacing of the points.** A sharp transition that's measured in steps of 0.5 K gets a width of 0.4 K, with no note. Only closer points can show its real width.
- **Without `--normal`, swapped leads give `no normal end`, and not `negative`,** since a normal resistance has to be more than 0. Give `--normal`, or look for the mark that `curves` prints.

## What's proved
The compiler has proved that you can rely on these, for every log that the program accepts:

- **No row is lost.** Each row is read once, with its own line number. It's then skipped, unused or in exactly one sweep, and each of a sweep's rows is in one pair or is unpaired. A last row with no line ending is set aside as unfinished.
- **A wobble never starts a sweep.** Every sweep really moves by its tolerance. Once it has set off, it keeps every row that goes farther, until it turns back by its tolerance or the held quantity moves by its own.
- **Every point comes from a true pair.** Its two readings are from the same sweep, have exactly opposite currents and are within the longest wait. Neither was skipped.
- **A steady stray voltage doesn't change a resistance.**
- **No crossing is missed or made up.** There's one between any two neighboring points on opposite sides of the threshold, and there are no others.
- **A transition stays in order, however noisy it is.** Its onset, midpoint and foot each lie between two neighboring points that fall through that level. In the order of the curve's points, the onset never comes after the midpoint, nor the midpoint after the foot.
- **You only get an answer if the old reader gave the same rows,** unless you pass `--no-compare`. That they are the same is checked on each run.

These are proved of the answers that the program works out. **Printing those answers is only tested,** and so is handing your options and your file to the proved code.

These finer rules are proved too, as "How a log is measured" gives them:

- Rows that aren't skipped keep their order and their values, and are only unused for the three reasons given.
- No pair spans a step, and a reading is only left unpaired if the rules give it no free partner.
- Every pair is on exactly one curve, at its mean temperature and field. If its readings follow Ohm's law exactly, for a whole number of micro-ohms up to a gigaohm, that resistance is found to 14 digits.
- A curve is read from its normal end, and is halved just when and where the rule says.
- A crossing or a curve is marked just when the rules say, for a hole or for swapped leads. The notes `negative` and `below half` appear just when they should.
- Without `--normal`, a curve or half has a normal resistance just if its end is flat, and its three levels are right to 14 digits. The onset, midpoint and foot are each at the cut that the rule chooses.
- The report and the table both take every sweep once, in order, and work from its own rows alone. The table has a line for each curve or half, or one for a sweep with no pairs, and a warning for each stretch of unused or skipped rows.

Finding sweeps, pairs, crossings and transitions is also proved not to crash or hang, short of running out of memory. That doesn't cover reading the log or the options, skipping rows, or printing.

## What's only tested
- **In reading,** tests cover the values in the rows, which logs are refused, and rounding a row to compare it with the old reader's. They also cover the old Python module, the options, the text of `--skip` and the exit codes.
- **In measuring,** they cover the exact row at which the next sweep begins, and just where a crossing, onset, midpoint or foot lies between its two points. They check that rounding doesn't put a point below a level that it's exactly on. With `--normal`, the three levels are only tested, and that they're in order is checked on each run.
- **In the report,** they cover the headings, the totals, and whether a curve is "always below" or "never below", and over what span.
- **In the table,** they cover the width, the notes `no normal end`, `above half` and `hole`, and the order and wording of the warnings.
- **In printing,** they check that every unused row, point, crossing and table line comes out.

The readers are compared on generated and damaged logs, and the pairing is compared with a slow version that makes two passes. The table is compared with a slow model in exact fractions, on 300 noisy sweeps, and on the same with the leads swapped. Its warnings are compared with the unused rows that `curves` lists, on generated logs. With `--skip`, both commands are compared with their answers for a log that's written without those rows, on 100 logs with bad readings and on one with 40,000 items to skip. The built program is run on simulated measurements of up to 500,000 rows, and on a sweep with 100,000 sizes of current. Smaller ones have negative fields, currents of several orders and sizes, steps, rests, overloads and missed readings, and each of their printed points is checked against the two lines that it comes from.

The program hasn't been tried on a real cryostat's log.

## Finding your way in the code
src/main.stet reads the options and runs a command. The log passes through these modules in src/, in this order:

| Job | Modules |
|-|-|
| Reading the log, and comparing it with the old reader's | `logs`, `comparison`, `old_reader` |
| Setting aside the lines that `--skip` names | `line_lists`, `skips` |
| Finding the sweeps, and listing them with the unused rows | `settings`, `sweeps`, `outline` |
| Making a sweep's curves | `pairs`, `curves` |
| Judging a curve | `crossings`, `holes`, `normal_state`, `transitions`, `medians` |
| Writing each command's answer | `sweep_report`, `transition_table`, `row_table`, `wording`, `number_formats` |

The claims stand at the top of their functions, and most of the terms that they use are in src/*_rules.stet. A module's tests are beside it, those of whole commands are in src/main.tests and src/end_to_end/, and the scripts in test/ run the built program. `stet prove` proves the claims, and `stet test --scripts` runs all the tests. NOTES.md has the rules that must always hold, and the finer ones that aren't given here.
