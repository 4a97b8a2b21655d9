// Sweeps, and how both commands list the rows that are in none.
import server/scenarios { CommandResult, run_command }
import ../sample_rows { ramp }
import ../sample_rows { log_of, pairs_along }
import ./harness { both_move, table_of, table_of_two_sweeps, two_sweeps, with_log }

test "curves prints each sweep, and lists the unused rows" with scenarios {
  stdout = """
    # Sweep 1, lines 2-5 (4 rows): cooling from 9 K to 7 K at 0 T
    #   falls below 0.5 ohm at 7.5 K
    # temperature_K       field_T       current_A  resistance_ohm
           9.000000      0.000000           0.001    2.000000e+00
           7.000000      0.000000           0.001    0.000000e+00

    # Unused, lines 7-8 (2 rows): temperature and field move together
    # Sweep 2, lines 9-13 (5 rows): field up from 2 T to 3 T at 4 K
    #   falls below 0.5 ohm at 2.5 T
    #   unpaired lines: 11
    # temperature_K       field_T       current_A  resistance_ohm
           4.000000      2.000000           0.001    0.000000e+00
           4.000000      3.000000           0.001    1.000000e+00

    # Unused, line 14: it has no line ending, so it may be cut short
    # 12 rows: 9 in 2 sweeps, 3 unused

    """

  with_log(two_sweeps, () => {
    expect run_command("curves log --threshold 0.5") == CommandResult { stdout }
  })
}

test "a sweep with no pairs lists every line, and the median of what was held" with scenarios {
  stdout = """
    # Sweep 1, lines 2-7 (5 rows): field down from 0 T to -4 T at 4.02 K
    #   has no paired readings
    #   unpaired lines: 2, 3, 5, 6, 7
    # 5 rows: 5 in 1 sweep, 0 unused

    """

  with_log(
    "CRYOLOG 1\nt=0 T=4.03 B=0 I=1 V=1\nT=4.02 B=-1\n\nT=4.049 B=-2\nT=4 B=-3\nT=4.01 B=-4\n",
    () => {
      expect run_command("curves log --threshold 1") == CommandResult { stdout }
    },
  )
}

test "by default, a sweep needs 0.05 K or 0.001 T, and 4 rows" with scenarios {
  (later_rows, is_sweep) = each(
    ("=\n=\nT=4.05\n", true),
    ("=\n=\nT=4.049999\n", false),
    ("=\n=\nB=0.001\n", true),
    ("=\n=\nB=0.000999\n", false),
    ("=\nT=4.05\n", false),
  )

  with_log("CRYOLOG 1\nt=0 T=4 B=0 I=1 V=1\n{later_rows}", () => {
    stdout = run_command("curves log --threshold 1").stdout
    expect stdout.starts_with(if is_sweep { "# Sweep 1" } else { "# Unused" })
  })
}

test "a wobble just under the tolerance starts no sweep, and a turn of exactly it does"
    with scenarios {
  cooling = pairs_along(:temperature, [(9, 2), (8, 2), (8.199998, 2), (7, 0), (6, 0)])
  warming = pairs_along(:temperature, [(6.2, 0), (8.2, 2)])
  stdout = """
    # Sweep 1, lines 2-11 (10 rows): cooling from 9 K to 6 K at 0 T
    #   falls below 1 ohm at 7.599999 K
    # Sweep 2, lines 12-15 (4 rows): warming from 6.2 K to 8.2 K at 0 T
    #   falls below 1 ohm at 7.2 K
    # 14 rows: 14 in 2 sweeps, 0 unused

    """

  with_log(log_of(cooling + warming), () => {
    expect run_command("curves log --threshold 1 --summary --tolerance 0.2")
      == CommandResult { stdout }
  })
}

test "a log of one row lists it as unused" with scenarios {
  stdout = """
    # Unused, line 2: neither temperature nor field moves by its tolerance
    # 1 row: 0 in 0 sweeps, 1 unused

    """

  with_log("CRYOLOG 1\nt=0 T=4 B=0 I=1 V=1\n", () => {
    expect run_command("curves log --threshold 1") == CommandResult { stdout }
  })
}

test "curves gives each reason for unused rows, with the skipped and unfinished ones last"
    with scenarios {
  log = """
    CRYOLOG 1
    t=0 T=9 B=0 I=0.001 V=0.002
    t=1 I=-0.001 V=-0.002
    t=2 T=8 I=0.001 V=0.002
    t=3 T=30
    t=4 T=8 I=-0.001 V=-0.002
    t=5 T=7 I=0.001 V=0
    t=6 I=-0.001
    t=7 T=6 B=1
    t=8 T=5 B=2
    t=9 T=4 B=3
    t=10 B=4
    t=11 B=5
    t=12 B=6
    t=13 T=2
    t=14 T=2.01
    t=15 T=40
    t=16 T=2.
    """

  stdout = """
    # Sweep 1, lines 2-8 (6 rows): cooling from 9 K to 7 K at 0 T
    #   falls below 1 ohm at 7.5 K
    # Unused, lines 9-10 (2 rows): temperature and field move together
    # Unused, lines 11-14 (4 rows): too few rows for a sweep
    # Unused, lines 15-16 (2 rows): neither temperature nor field moves by its tolerance
    # Unused, line 5: skipped with --skip
    # Unused, line 17: skipped with --skip
    # Unused, line 18: it has no line ending, so it may be cut short
    # 17 rows: 6 in 1 sweep, 11 unused

    """

  with_log(log, () => {
    expect run_command("curves log --threshold 1 --summary --min-rows 5 --skip 17 --skip 5")
      == CommandResult { stdout }
  })
}

test "transitions warns of unused rows, and then of an unfinished line" with scenarios {
  lines = [
    "1,cooling,0.001,1.000000e+00,7.5,0,7.9,7.1,0.8,K,",
    "2,field up,0.001,1.000000e+00,4,2.5,2.9,2.1,0.8,T,",
  ]

  with_log(two_sweeps, () => {
    expect run_command("transitions log --normal 1") == table_of_two_sweeps(lines, [both_move])
  })
}

test "transitions warns of a cooling that a flickering field left unused" with scenarios {
  log = """
    CRYOLOG 1
    t=0 T=7.23 B=0 I=0.001 V=0.002
    t=1 T=7.22 B=0.001 I=-0.001 V=-0.002
    t=2 T=7.21 B=0 I=0.001 V=0.002
    t=3 T=7.2 B=0.001 I=-0.001 V=-0.002
    t=4 T=7.19 B=0 I=0.001 V=0
    t=5 T=7.18 B=0.001 I=-0.001
    t=6 T=7.17 B=0 I=0.001
    t=7 T=7.16 B=0.001 I=-0.001

    """

  with_log(log, () => {
    expect run_command("transitions log")
      == table_of([], unused: ["lines 2-9 (8 rows): too few rows for a sweep"])
  })
}

// What a row of a drawn log does, and whether --skip names it.
table Move | kelvins: Int | teslas: Int | is_skipped: Bool {
  hold     | 0            | 0           | false
  cool     | -1           | 0           | false
  warm     | 1            | 0           | false
  ramp     | 0            | 1           | false
  both     | 1            | 1           | false
  skipped  | 0            | 0           | true
  spike    | 5            | -5          | true
}

// Reads the number of rows in an entry such as "lines 2-9 (8 rows): ..." or "line 2: ...".
fn row_count_in(entry: Str) -> Int {
  (_, some(rest)) = entry.cut(':').0.cut('(') else return 1
  rest.cut(' ').0.to_int() else panic("a count comes first")
}

type Few = Int where 1 <= it <= 4

test "transitions has every row in one sweep, or lists it as unused just as curves does" (
  moves: List<Move>,
  min_rows: Few,
  is_cut_short: Bool,
) with scenarios {
  var log = "CRYOLOG 1\n", options = "--no-compare --min-rows {min_rows}", kelvins = 0, teslas = 0
  for at, move in moves {
    kelvins += move.kelvins
    teslas += move.teslas
    log.add("t=0 T={kelvins} B={teslas} I={if at % 2 == 0 { 1 } else { -1 }} V=0\n")
    if move.is_skipped { options.add(" --skip {at + 2}") }
  }

  if is_cut_short { log.add("t=1") }

  with_log(log, () => {
    printed = run_command("curves log --threshold 1 {options}").stdout
    found = run_command("transitions log {options}")
    expect found.exit_code == 0

    warnings = printed.lines().filter_map(line => {
      (place, some(reason)) =
        (try line.strip_prefix("# Unused, ")).cut(':') else panic("it has one")
      if reason.contains("no line ending") {
        "untangle: {place} is left out, since it has no line ending\n"
      } else {
        "untangle: unused, {place}:{reason}\n"
      }
    })

    expect found.stderr == warnings.join("")

    tabled = Set.of(found.stdout.lines().map(line => line.cut(',').0))
    headings = printed.lines().filter_map(line => line.strip_prefix("# Sweep "))
    in_table = headings.filter(heading => tabled.has(heading.cut(',').0))
    unused = found.stderr.lines().filter_map(line => line.strip_prefix("untangle: unused, "))
    expect (in_table + unused).sum(entry => row_count_in(entry)) == moves.size
  })
}
