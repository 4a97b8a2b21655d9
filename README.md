# Resistance Sweep Untangler
`untangle` reads a cryostat log, separates its unmarked temperature and magnet sweeps, and pairs forward and reversed currents to cancel stray voltage. It prints each resistance curve, and where it falls below your threshold.

It replaces the reader in legacy/cryolog.py, the old Python module, which also describes the log's format. Each run calls that reader too, in a sandbox, and stops if their expanded rows differ.

## Running it
Build it with `stet build`, which needs Python 3.11 and a C compiler. That writes the program to tmp/main, and it needs the folder main.foreign beside it.

    $ python3 demo/simulate.py > tmp/sample.cryo
    $ tmp/main curves tmp/sample.cryo --threshold 1 --summary
    # Sweep 1, lines 2-201 (200 rows): cooling from 9.975275 K to 4.001208 K at 0 T
    #   falls below 1 ohm at 7.208563 K
    # Sweep 2, lines 202-401 (200 rows): field up from 0.025 T to 5 T at 4.000464 K
    #   falls below 1 ohm at 3.20016 T
    # Sweep 3, lines 402-601 (200 rows): field down from 4.985 T to 2 T at 4.000276 K
    #   falls below 1 ohm at 3.199961 T
    # Sweep 4, lines 602-801 (200 rows): warming from 4.023494 K to 10.003925 K at 2 T
    #   falls below 1 ohm at 5.205342 K
    # 800 rows: 800 in 4 sweeps, 0 unused

Without `--summary`, each sweep's points follow its heading, in columns that a plotting program can read. `tmp/main rows tmp/sample.cryo` prints the expanded rows as CSV.

| Option | Default | Meaning |
|-|-|-|
| `--threshold OHMS` | required | The resistance to fall below |
| `--tolerance KELVINS` | 0.05 | A smaller temperature wobble, from peak to trough, starts no sweep |
| `--field-tolerance TESLAS` | 0.001 | The same for the field |
| `--min-rows N` | 4 | A shorter sweep is listed as unused |
| `--summary` | | Leaves out the points |
| `--no-compare` | | Skips the old reader, for either command. Two million rows then take about 1.5 seconds, and not 20 |

The exit code is 1 for a damaged log, 2 for a wrong option or a file that can't be read, and 3 if the readers disagree.

## What's proved
- **Rows.** Splitting a log puts every row in exactly one sweep or unused stretch. A stretch is only unused if nothing moves in it by a tolerance, and then the log ends or both quantities move at once, or if it's a sweep with too few rows.
- **Wobbles.** While the temperature and the field only stray by less than their tolerances, a sweep keeps every row that goes farther than those before it, and runs to the end of the log if that comes first. Each sweep really moves by its tolerance, and has no reversal or drift that reaches one.
- **Pairs.** The two readings of a pair are neighbors among the rows given to the pairing, with exactly opposite currents. Each of those rows is in one pair or is listed as unpaired.
- **Stray voltage.** Adding the same voltage to both readings of a pair doesn't change its resistance.
- **Crossings.** A curve has one crossing for each two neighboring points on opposite sides of the threshold. That the interpolated value lies between them is checked on every call.

## What's only tested
- Reading a log. The readers are compared on generated and damaged logs, as well as on each run.
- The exact row at which one sweep gives way to the next, giving the pairing the rows of just one sweep, and which neighbors it refuses to pair across a step.
- The values of resistances and crossings, and which end a curve is read from. These are also checked against simulated measurements of up to 500,000 rows.
- The printed report, including that it names every row once.
