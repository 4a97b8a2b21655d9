# Resistance Sweep Untangler
`untangle` reads a cryostat log, separates its unmarked temperature and magnet sweeps, and pairs forward and reversed currents to cancel stray voltage. It prints each resistance curve, and where it falls below your threshold, or a table of the curves' transitions.

It replaces the reader in legacy/cryolog.py, the old Python module, which also describes the log's format. Each run calls that reader too, in a sandbox, and stops if their expanded rows differ.

## Running it
Build it with `stet build`, which needs Python 3.11 and a C compiler. That writes the program to tmp/main, and it needs the folder main.foreign beside it.

    $ python3 demo/simulate.py > tmp/sample.cryo
    $ tmp/main curves tmp/sample.cryo --threshold 1 --summary
    # Sweep 1, lines 2-201 (200 rows): cooling from 9.975275 K to 4.001208 K at 0 T
    #   falls below 1 ohm at 7.208563 K
    # Sweep 2, lines 202-401 (200 rows): field up from 0.025 T to 5 T at 4.000464 K
    #   falls below 1 ohm at 3.20016 T
    # Sweep 3, lines 402-601 (200 rows): field down from 4.985 T to 2 T at 4.000276 K
    #   falls below 1 ohm at 3.199961 T
    # Sweep 4, lines 602-801 (200 rows): warming from 4.023494 K to 10.003925 K at 2 T
    #   falls below 1 ohm at 5.205342 K
    # 800 rows: 800 in 4 sweeps, 0 unused

Without `--summary`, each sweep's points follow its heading, in columns that a plotting program can read. `tmp/main rows tmp/sample.cryo` prints the expanded rows as CSV.

The two readings of a pair are neighbors, or have one row with the source off between them, so a log may go +, 0, -, 0. That row, a rest, is listed as unpaired.

Each size of current among a sweep's pairs has its own curve. If there are several, they're listed smallest first, and their tables follow in the same order:

    #   at 0.001 A: falls below 1 ohm at 6.5 K
    #   at 0.002 A: falls below 1 ohm at 7.5 K

A crossing is marked if it lies in a hole. Two neighboring points of a curve have a hole between them if their distance in the swept quantity is at least its tolerance, and more than five times the median of that curve's distances. Of two middle distances, the smaller is taken.

    #   falls below 1 ohm at 9 K (no points from 6 K to 12 K)

Resistances keep their signs, so with the voltage leads swapped, a normal sample is below any threshold. A curve that's always below it is marked if any of its points is at or below minus the threshold:

    #   is always below 1 ohm where it has pairs, from 8 K to 6 K (but reaches -1 ohm, so check the leads)

## The table of transitions
`transitions` finds the same sweeps and curves, and prints a line of CSV for each curve, however noisy it is.

    $ tmp/main transitions tmp/sample.cryo
    sweep,direction,current_A,normal_ohm,temperature_K,field_T,onset,foot,width,unit,note
    1,cooling,0.00001,1.999950e+00,7.208559,0,7.369516,7.027714,0.341802,K,
    2,field up,0.00001,1.999971e+00,3.999719,3.200158,3.368842,3.033472,0.33537,T,
    3,field down,0.00001,2.000025e+00,4.000104,3.199963,3.366082,3.034063,0.332019,T,
    4,warming,0.00001,2.000013e+00,5.205343,2,5.361714,5.029908,0.331806,K,

- **The normal end** is the warmer of a curve's own first and last points, or the one with the stronger field. If a magnet curve's ends have opposite fields, each at least the field tolerance from zero, it's halved at its first point of weakest field. That point is in both halves. Each half gets a line, in the log's order, and its outer end is its normal end.
- **The normal resistance** comes from the tenth of the points nearest that end, rounded up, but at least five. It's their median (of two middle ones, the smaller), if that's more than 0 and at least three quarters of them are within 10% of it. `--normal` gives it instead, for a curve of any length.
- **The onset, midpoint and foot** are at 90%, 50% and 10% of it. For each level, the curve is read from its normal end, and cut at the earliest place that leaves the fewest points on the wrong side. A cut between two points is interpolated as a crossing is, and one at either end gives no value.

`temperature_K` and `field_T` are at the midpoint. `onset`, `foot` and the `width` between them are in the swept quantity, whose `unit` is K or T. A cell with no value is empty, and with no midpoint all five are. The note is the first of these that applies:

| Note | Meaning |
|-|-|
| `no pairs` | The sweep has no curve, so it gets just this line |
| `no normal end` | There's no normal resistance |
| `negative` | It would be `below half`, but a point of this curve or half is at or below minus half of the normal resistance, so check the leads |
| `above half`, `below half` | The midpoint's cut is after the last point, or before the first |
| `hole` | The onset, midpoint or foot is in a hole, as found on the whole curve |

Rows that are in no sweep get no line in the table. Instead, each "Unused" entry that `curves` would list goes to standard error, in the same order, and the exit code is still 0. An unfinished last line has a warning of its own.

    untangle: unused, lines 2-601 (600 rows): too few rows for a sweep
    untangle: unused, line 95: skipped with --skip

## Skipping bad readings
One bad reading can cut a sweep in two and lose its transition. `--skip` leaves lines out of the measurement, for `curves` and `transitions`, so that the log needn't be edited. Here line 95 reads 9 K in a cooling that has reached 7.2 K, and the last two sweeps aren't wanted:

    $ sed '95s/T=[0-9.]*/T=9/' tmp/sample.cryo > tmp/bad.cryo
    $ tmp/main curves tmp/bad.cryo --threshold 1 --summary --skip 95,402-999999999999
    # Sweep 1, lines 2-201 (199 rows): cooling from 9.975275 K to 4.001208 K at 0 T
    #   falls below 1 ohm at 7.202447 K
    #   unpaired lines: 94
    # Sweep 2, lines 202-401 (200 rows): field up from 0.025 T to 5 T at 4.000464 K
    #   falls below 1 ohm at 3.20016 T
    # Unused, line 95: skipped with --skip
    # Unused, lines 402-801 (400 rows): skipped with --skip
    # 800 rows: 399 in 2 sweeps, 401 unused

An item is a line number or a range that includes both its ends, and the header is line 1. Items have commas and no spaces between them, and may come in any order, repeat or overlap. A damaged line stops the run even if it's named.

The other rows are measured as if they had been logged one after another. They keep their line numbers and their values, so if the next row omits the bad column, it inherits the bad value and needs skipping too. `rows` shows each line's values.

## Options
| Option | Default | Meaning |
|-|-|-|
| `--threshold OHMS` | required | For `curves`, the resistance to fall below |
| `--normal OHMS` | | For `transitions`, every curve's normal resistance |
| `--tolerance KELVINS` | 0.05 | A smaller temperature wobble, from peak to trough, starts no sweep |
| `--field-tolerance TESLAS` | 0.001 | The same for the field |
| `--min-rows N` | 4 | A shorter sweep is listed as unused |
| `--max-wait SECONDS` | 300 | Readings that are further apart in time aren't paired. It's more than 0, with up to three decimals |
| `--skip LINES` | | The rows on these lines aren't measured, as in `--skip 282,400-450`. If it's given again, the lists add up |
| `--summary` | | For `curves`, leaves out the points |
| `--no-compare` | | Skips the old reader, for any command. Two million rows then take about 1.5 seconds, and not 20 |

The exit code is 1 for a damaged log, 2 for a wrong option or a file that can't be read, and 3 if the readers disagree.

## Limits
- **A real drift cuts a sweep,** once the held quantity has moved by its tolerance. A transition right at the cut is then in neither half. To keep the sweep whole, raise `--tolerance` above the drift for a magnet sweep, or `--field-tolerance` for a temperature sweep.
- **A slow reversal in a fast ramp looks like a step.** If the current goes +, -, -, + and a reversal takes more than twice as long as a repeat, nothing is paired. To get the pairs back, raise `--tolerance` above the ramp's largest gap, or `--field-tolerance` for a magnet sweep.
- **Settling and a wobble can add up to a short sweep.** So 0.04 K of settling and then a dip of 0.01 K, both before the magnet starts, are listed as a short cooling. Raise `--tolerance` above their sum, or `--field-tolerance` if it's the field that settles. A larger `--min-rows` lists those rows as unused instead.
- **Any flat end is taken for the normal state,** even if it's far above the transition or partway through it. To get round that, give the normal resistance with `--normal`.
- **A magnet sweep can get the next warming's transition,** since it keeps the warming's first rows until the temperature has moved by its tolerance. Sweep to 1 T at 6.18 K and then warm slowly through a sharp transition at 6.2 K, and the magnet sweep "falls below 1 ohm at 1 T", with a width of 0 T, while the warming has no transition. Lower `--tolerance` below the distance to the transition, but keep it above the thermometer's wobble. Here `--tolerance 0.005` puts it right.
- **A stray voltage that drifts doesn't wholly cancel.** Its change between a pair's two readings, over twice the current, is left in the resistance, with either sign. With 2 µV/K, ±10 µA and 200 rows from 10 K to 4 K, a superconductor reads 0.003 ohm, and is "never below 0.002 ohm". If what's left is negative, a curve can be marked to check the leads although they're right. Choose a `--threshold` well above what's left. To leave less, measure with a larger current, ramp more slowly, or take both readings of each pair at one temperature.

## What's proved
These rules are proved of the answers that the program works out. **Printing those answers is only tested,** including that every unused row, point, crossing and table line gets printed. So is handing your options and your file to the proved code.

- **Reading.** If a log is accepted, each of its rows is read once, in order and with its own line number. A last row with no line ending is marked as unfinished. The values in the rows, and which logs are refused, are only tested.
- **The old reader.** Unless you pass `--no-compare`, you only get an answer if the old reader gave the same rows, and the comparison never refuses rows that are the same. That they are the same is checked on each run. Rounding a row to the old reader's floats is only tested.
- **Skipping.** `curves` and `transitions` measure just the rows that `--skip` doesn't name, so no point is made from a skipped row. The measured rows keep their order, their line numbers and their values. Each skipped row is set aside once.
- **Rows.** Every row that isn't skipped is either in exactly one sweep or unused. Rows are unused for just three reasons: the log ends before anything moves by its tolerance, temperature and field both move by theirs at once, or the sweep has too few rows.
- **Wobbles.** Every sweep really moves by its tolerance. Once it has set off, it keeps every row that goes farther, until it turns back by its tolerance or the held quantity moves by its own. It never includes such a move, and nothing smaller starts a new sweep. The exact row at which the next one begins is only tested.
- **Pairs.** Each of a sweep's rows is either in one pair or unpaired. A pair's two readings are from the same sweep, have exactly opposite currents, and are no further apart than the longest wait. They're neighbors or have one rest between them, and neither is overloaded. Their point is at their mean temperature and field.
- **Steps.** No pair spans a step. That's a gap in the swept quantity of at least its tolerance, and more than twice the next gap. A sweep's last gap is compared with the one before.
- **Unpaired readings.** A reading is only left unpaired if those rules give it no free partner, with neighbors paired first. A clean ramp leaves at most one reading over, with or without a rest after each. Clean means that the current alternates, with no overload, no long wait and no gap more than twice the one beside it.
- **Curves.** Every pair is on exactly one curve, which has just the sweep's pairs with that size of current, in the log's order. The curves come smallest current first.
- **Resistances.** A resistance is its pair's change in voltage over their change in current, so a steady stray voltage doesn't change it. If the readings follow Ohm's law exactly, for a whole number of micro-ohms up to a gigaohm, that resistance is found to 14 digits.
- **Crossings.** A curve is read from the warmer of its own two ends, whichever way its sweep went, or from the end with the stronger field. Whenever two neighboring points are on opposite sides of the threshold, there's one crossing between them, and there are no others. The crossings are in order, and each says rightly whether the curve falls or rises. One is marked just if it's in a hole, and the mark has that hole's ends.
- **Swapped leads.** A curve gets the mark to check the leads just if all its points are below the threshold, and one is at or below minus it. A line whose midpoint's cut is before the first point is noted `negative` if a point of its own curve or half is at or below minus the midpoint's level, and `below half` if none is. No other line gets either note.
- **Normal resistance.** Without `--normal`, a curve or half has one just if its end is flat, by the rule under "The table of transitions". It's then that end's median, and the three levels are 90%, 50% and 10% of it, to 14 digits. With `--normal`, the levels are only tested, and that they're in order is checked on each run.
- **Transitions.** A curve is halved just when and where the rule says, and is read from its normal end. Each onset, midpoint and foot is at the earliest cut that leaves the fewest points on the wrong side. It lies between two neighboring points, the first at or above its level and the second below it, and counts as in a hole just if they have one. In the order of the curve's points, the onset never comes after the midpoint, nor the midpoint after the foot.
- **The report and the table.** Both take every sweep once, in order, and work from its own rows alone. The table has one line for each curve, or two if it's halved, and one noted `no pairs` for a sweep with no curve. It comes with one warning for each stretch of unused rows and each run of skipped ones. Their order and their wording are only tested.
- **No crash or hang** while finding sweeps, pairs, crossings or transitions, short of running out of memory. That doesn't cover reading the log or the options, skipping rows, or printing.

The claims stand at the top of their functions, and most of the terms that they use are in src/*_rules.stet.

## What's only tested
Besides the parts named above, these are only tested:
- Just where a crossing, onset, midpoint or foot lies between its two points, and that rounding doesn't put a point below a level that it's exactly on.
- In the report, the headings, the totals, and whether a curve is "always below" or "never below", and over what span.
- In the table, the width, and the notes `no normal end`, `above half` and `hole`.
- The exit codes, the old Python module, and reading the options, including the text of `--skip`.

The readers are compared on generated and damaged logs, and the pairing is compared with a slow version that makes two passes. The table is compared with a slow model in exact fractions, on 300 noisy sweeps, and on the same with the leads swapped. Its warnings are compared with the unused rows that `curves` lists, on generated logs. With `--skip`, both commands are compared with their answers for a log that's written without those rows, on 100 logs with bad readings and on one with 40,000 items to skip. The built program is run on simulated measurements of up to 500,000 rows, and on a sweep with 100,000 sizes of current. Smaller ones have negative fields, currents of several orders and sizes, steps, rests, overloads and missed readings, and each of their printed points is checked against the two lines that it comes from. It hasn't been tried on a real cryostat's log.
