// What --skip leaves out, and how the rest is measured.
import server/scenarios { CommandResult, run_command }
import ../sample_rows { log_of, pair, pairs_along, ramp }
import ./harness { table_of, table_of_two_sweeps, two_sweeps, with_log }

test "curves lists skipped rows as unused, and counts them" with scenarios {
  stdout = """
    # Sweep 1, lines 2-5 (4 rows): cooling from 9 K to 7 K at 0 T
    #   falls below 0.5 ohm at 7.5 K
    # Sweep 2, lines 9-13 (4 rows): field up from 2 T to 3 T at 4 K
    #   falls below 0.5 ohm at 2.5 T
    # Unused, lines 7-8 (2 rows): skipped with --skip
    # Unused, line 11: skipped with --skip
    # Unused, line 14: it has no line ending, so it may be cut short
    # 12 rows: 8 in 2 sweeps, 4 unused

    """

  skip = each("--skip 7-8,11", "--skip 11,14-99 --skip=6-7 --skip 8")
  with_log(two_sweeps, () => {
    expect run_command("curves log --threshold 0.5 --summary {skip}") == CommandResult { stdout }
  })
}

test "transitions warns of skipped rows" with scenarios {
  log = log_of(pairs_along(:temperature, [(8, 2), (7, 2), (9, 2), (6, 0)]))

  with_log(log, () => {
    expect run_command("transitions log --normal 2 --skip 6-7")
      == table_of(["1,cooling,0.001,2.000000e+00,6.5,0,6.9,6.1,0.8,K,"], unused: [
        "lines 6-7 (2 rows): skipped with --skip",
      ])
  })
}

test "every row may be skipped, and an unfinished line is still reported" with scenarios {
  stdout = """
    # Unused, lines 2-13 (11 rows): skipped with --skip
    # Unused, line 14: it has no line ending, so it may be cut short
    # 12 rows: 0 in 0 sweeps, 12 unused

    """

  with_log(two_sweeps, () => {
    expect run_command("curves log --threshold 1 --skip 1-999999999999") == CommandResult { stdout }
    expect run_command("transitions log --skip 1-999999999999")
      == table_of_two_sweeps([], ["lines 2-13 (11 rows): skipped with --skip"])
  })
}

test "items may be in any order, repeat, overlap or run past the end" with scenarios {
  points = ramp(16, -1, [5, 5, 5, 5, 2, 2, 2, 2, 2, 0, 0])
  log = log_of(pairs_along(:temperature, points), stray: 0.000003)

  with_log(log, () => {
    expect run_command("transitions log --skip 6-9,2-7,3,3,22-999999999999")
      == table_of(["1,cooling,0.001,2.000000e+00,7.5,0,7.9,7.1,0.8,K,"], unused: [
        "lines 2-9 (8 rows): skipped with --skip",
        "lines 22-23 (2 rows): skipped with --skip",
      ])
  })
}

test "skipping the header, a comment, an empty line or lines past the end does nothing"
    with scenarios {
  log = """
    CRYOLOG 1
    # Sample 7
    t=0 T=9 B=0 I=0.001 V=0.002003
    t=1 I=-0.001 V=-0.001997
    t=2 T=8 I=0.001 V=0.002003
    t=3 I=-0.001 V=-0.001997

    t=4 T=7 I=0.001 V=0.000003
    t=5 I=-0.001
    t=6 T=6 I=0.001
    t=7 I=-0.001

    """

  stdout = """
    # Sweep 1, lines 3-11 (8 rows): cooling from 9 K to 6 K at 0 T
    #   falls below 1 ohm at 7.5 K
    # temperature_K       field_T       current_A  resistance_ohm
           9.000000      0.000000           0.001    2.000000e+00
           8.000000      0.000000           0.001    2.000000e+00
           7.000000      0.000000           0.001    0.000000e+00
           6.000000      0.000000           0.001    0.000000e+00

    # 8 rows: 8 in 1 sweep, 0 unused

    """

  with_log(log, () => {
    expect run_command("curves log --threshold 1 --skip 1-2,7,12-999999999999")
      == CommandResult { stdout }
  })
}

test "skipping a bad temperature keeps the sweep whole, with its transition" with scenarios {
  var rows = pairs_along(:temperature, ramp(12, -1, [2, 2, 2, 2, 2, 0, 0, 0]))
  rows.insert(10, pair(11, 2)[0])  // On line 12, between 8 K and 7 K.
  log = log_of(rows, stray: 0.000003)

  with_log(log, () => {
    expect run_command("transitions log --skip 12")
      == table_of(["1,cooling,0.001,2.000000e+00,7.5,0,7.9,7.1,0.8,K,"], unused: [
        "line 12: skipped with --skip",
      ])
  })
}

test "two readings with only a skipped row between them pair" with scenarios {
  log = """
    CRYOLOG 1
    t=0 T=10 B=0 I=0.001 V=0.002003
    t=1 I=-0.001 V=-0.001997
    t=2 T=9 I=0.001 V=0.002003
    t=3 I=-0.001 V=-0.001997
    t=4 T=8 I=0.001 V=0.009
    t=5 I=-0.001 V=-0.001997
    t=6 I=0.001 V=0.002003
    t=7 T=7 V=0.000003
    t=8 I=-0.001
    t=9 T=6 I=0.001
    t=10 I=-0.001

    """

  with_log(log, () => {
    expect run_command("transitions log --normal 2 --skip 6")
      == table_of(["1,cooling,0.001,2.000000e+00,7.5,0,7.9,7.1,0.8,K,"], unused: [
        "line 6: skipped with --skip",
      ])
  })
}

test "a pair spans skipped rows, but not a long wait across them" with scenarios {
  log = """
    CRYOLOG 1
    t=0 T=10 B=0 I=0.001 V=0.002003
    t=1 I=-0.001 V=-0.001997
    t=2 T=9 I=0.001 V=0.002003
    t=3 I=-0.001 V=-0.001997
    t=4 T=8 I=0.001 V=0.001503
    t=5 T=30 I=0.002 V=0.01
    t=6 T=2
    t=7 T=8 I=-0.001 V=-0.001497
    t=8 T=7 I=0.001 V=0.001003
    t=200 T=30 I=0.002 V=0.01
    t=400 T=7 I=-0.001 V=-0.000997
    t=401 T=6 I=0 V=0.000003
    t=402 I=0.001
    t=403 I=-0.001
    t=404 T=5 I=0.001
    t=405 I=-0.001

    """

  with_log(log, () => {
    expect run_command("transitions log --normal 2 --skip 11,7-8")
      == table_of(["1,cooling,0.001,2.000000e+00,7.333333,0,8.6,6.266667,2.333333,K,"], unused: [
        "lines 7-8 (2 rows): skipped with --skip",
        "line 11: skipped with --skip",
      ])
  })
}

test "skipped rows can leave a hole" with scenarios {
  points = ramp(1, 1, [0, 0, 0, 0, 2, 2, 2, 2, 2, 2, 2, 2])
  log = log_of(pairs_along(:field, points, held: 4), stray: 0.000003)

  with_log(log, () => {
    expect run_command("transitions log --normal 2 --skip 8-19")
      == table_of(["1,field up,0.001,2.000000e+00,4,6.5,9.3,3.7,5.6,T,hole"], unused: [
        "lines 8-19 (12 rows): skipped with --skip",
      ])
  })
}
