// These tests run the real main on a simulated machine.
import server/scenarios { CommandResult, run_command }
import ./logs { Coordinate, Micro }
import ./old_reader { OldReader, OldRow }
import ./sample_rows { in_turn, log_of, overloaded, pair, pairs_along, ramp }
import ./end_to_end/harness { expect_refusal, table_of, table_of_two_sweeps, two_sweeps, with_log }

const short_log = "CRYOLOG 1\nt=0 T=10 B=0 I=0.001 V=0.002003\nt=1.5 I=-0.001 V=OVER\n"

const short_csv = """
  line,time_s,temperature_K,field_T,current_A,voltage_V
  2,0,10,0,0.001,0.002003
  3,1.5,10,0,-0.001,

  """

test "rows prints the expanded rows" with scenarios {
  with_log(short_log, () => {
    expect run_command("rows log") == CommandResult { stdout: short_csv }
  })
}

test "rows keeps the sign of every column" with scenarios {
  with_log(short_log + "t=-1 T=-2 B=-3 I=-4 V=-5\n", () => {
    expect run_command("rows log") == CommandResult { stdout: short_csv + "4,-1,-2,-3,-4,-5\n" }
  })
}

test "rows warns of an unfinished line" with scenarios {
  with_log(short_log + "t=2 T=9", () => {
    stderr = "untangle: line 4 is left out, since it has no line ending\n"
    expect run_command("rows log") == CommandResult { stdout: short_csv, stderr }
  })
}

test "a damaged or missing log gives no output" with scenarios {
  with_log(short_log + "T=1 T=2\n", () => {
    command = each("rows", "transitions")
    expect run_command("{command} log")
      == CommandResult { exit_code: 1, stderr: "untangle: line 4: a column is given twice\n" }
    expect run_command("{command} x")
      == CommandResult { exit_code: 2, stderr: "untangle: \"x\": no such file or folder\n" }
  })
}

test "nothing is printed if the readers disagree" with scenarios {
  command = each("rows log", "curves log --threshold 1", "transitions log")
  row = OldRow { time: 0.0, temperature: 10.5, field: 0.0, current: 0.001, voltage: none }
  OldReader.read.answer_next([row, row])
  with_log(short_log, () => {
    stderr = "untangle: the readers disagree: "
      + "the old one reads line 2 as t=0 T=10.5 B=0 I=0.001 V=OVER\n"
    expect run_command(command) == CommandResult { exit_code: 3, stderr }
  })
}

test "--no-compare leaves the old reader out" with scenarios {
  with_log(short_log, () => {
    expect run_command("rows log --no-compare") == CommandResult { stdout: short_csv }
    expect run_command("curves log --threshold 1 --no-compare").exit_code == 0
    expect run_command("transitions log --no-compare") == table_of([], unused: [
      "lines 2-3 (2 rows): neither temperature nor field moves by its tolerance",
    ])
  })

  expect OldReader.read never called
}

test "each size of current has its own curve, smallest first" with scenarios {
  strong = pairs_along(:temperature, ramp(8, -1, [2, 0, 0]), amperes: 0.002)
  weak = pairs_along(:temperature, ramp(8, -1, [2, 2, 0]))
  log = log_of(in_turn([strong, weak]), stray: 0.00005) + "t=12 I=0.002\n"

  stdout = """
    # Sweep 1, lines 2-14 (13 rows): cooling from 8 K to 6 K at 0 T
    #   at 0.001 A: falls below 1 ohm at 6.5 K
    #   at 0.002 A: falls below 1 ohm at 7.5 K
    #   unpaired lines: 14
    # temperature_K       field_T       current_A  resistance_ohm
           8.000000      0.000000           0.001    2.000000e+00
           7.000000      0.000000           0.001    2.000000e+00
           6.000000      0.000000           0.001    0.000000e+00

    # temperature_K       field_T       current_A  resistance_ohm
           8.000000      0.000000           0.002    2.000000e+00
           7.000000      0.000000           0.002    0.000000e+00
           6.000000      0.000000           0.002    0.000000e+00

    # 13 rows: 13 in 1 sweep, 0 unused

    """

  with_log(log, () => {
    expect run_command("curves log --threshold 1") == CommandResult { stdout }
  })
}

test "each curve is judged from its own points, and one alone names no current" with scenarios {
  weak = pairs_along(:field, [(0, 0), (1, 0), (2, 4), (1, 2), (0, 0)], held: 4, amperes: 0.0005)
  strong = pairs_along(:field, ramp(0, 1, [2, 2, 4]), held: 4, amperes: 0.01)
    + overloaded(pairs_along(:field, ramp(1, -1, [2, 2]), held: 4, amperes: 0.01))
  log = log_of(in_turn([weak, strong]), stray: 0.00005)

  stdout = """
    # Sweep 1, lines 2-13 (12 rows): field up from 0 T to 2 T at 4 K
    #   at 0.0005 A: falls below 1 ohm at 1.25 T
    #   at 0.01 A: is never below 1 ohm where it has pairs, from 0 T to 2 T
    # Sweep 2, lines 14-21 (8 rows): field down from 1 T to 0 T at 4 K
    #   falls below 1 ohm at 0.5 T
    #   unpaired lines: 16, 17, 20, 21
    # 20 rows: 20 in 2 sweeps, 0 unused

    """

  with_log(log, () => {
    expect run_command("curves log --threshold 1 --summary") == CommandResult { stdout }
  })
}

test "a crossing in a hole is marked" with scenarios {
  points = ramp(4, 1, [0, 0, 0]) + ramp(12, -2, [2, 2, 2, 0])
  log = log_of(pairs_along(:temperature, points), stray: 0.00005)

  stdout = """
    # Sweep 1, lines 2-9 (8 rows): warming from 4 K to 12 K at 0 T
    #   falls below 1 ohm at 9 K (no points from 6 K to 12 K)
    # Sweep 2, lines 10-15 (6 rows): cooling from 10 K to 6 K at 0 T
    #   falls below 1 ohm at 7 K
    # 14 rows: 14 in 2 sweeps, 0 unused

    """

  with_log(log, () => {
    expect run_command("curves log --threshold 1 --summary") == CommandResult { stdout }
  })
}

test "each crossing is marked separately, and five times the median is no hole" with scenarios {
  points = ramp(1.6, -0.1, [2, 2, 2, 2]) + [(0.8, 0), (0.2, 2), (0, 2)]
  log = log_of(pairs_along(:field, points, held: 4), stray: 0.00005)

  stdout = """
    # Sweep 1, lines 2-15 (14 rows): field down from 1.6 T to 0 T at 4 K
    #   falls below 1 ohm at 1.05 T, then rises to 1 ohm at 0.5 T (no points from 0.2 T to 0.8 T)
    # 14 rows: 14 in 1 sweep, 0 unused

    """

  with_log(log, () => {
    expect run_command("curves log --threshold 1 --summary") == CommandResult { stdout }
  })
}

test "a cooling and a warming each get a line" with scenarios {
  cooling = pairs_along(:temperature, ramp(12, -1, [2, 2, 2, 2, 2, 0, 0]))
  warming = pairs_along(:temperature, ramp(3, 1, [0, 0.5, 3, 4, 4.1, 3.9, 4, 4.2]), held: 2)
  log = log_of(cooling + warming, stray: 0.0001)

  with_log(log, () => {
    expect run_command("transitions log") == table_of([
      "1,cooling,0.001,2.000000e+00,7.5,0,7.9,7.1,0.8,K,",
      "2,warming,0.001,4.000000e+00,4.6,2,5.6,3.8,1.8,K,",
    ])
  })
}

test "a noisy cooling with seven crossings has one transition" with scenarios {
  milliohms = [
    2040, 1960, 2000, 2020, 2060, 1980, 2000, 2000, 2000, 2000, 0, 2000, 2000, 2000, 2000, 2000,
    2000, 2000, 2000, 2000, 2000, 2000, 2000, 2000, 2000, 1900, 1400, 900, 1100, 600, 100, 0, 0, 0,
    0, 0, 0, 0, 0, 0, 2000, 0, 0, 0, 0, 0, 0, 0, 0, 0, 0,
  ]

  points = ramp(10, -0.1, milliohms.map(value => Micro.units(1000 * value)))
  log = log_of(pairs_along(:temperature, points), stray: 0.0001)

  with_log(log, () => {
    expect run_command("transitions log")
      == table_of(["1,cooling,0.001,2.000000e+00,7.32,0,7.48,7.02,0.46,K,"])
  })
}

test "a magnet sweep through zero gets a line for each half" with scenarios {
  var rows = List<Row>(), kelvins: Coordinate = 4
  for (teslas, ohms) in ramp(-7, 1, [2, 2, 2, 2, 2, 0, 0, 0, 0, 4, 4, 4, 4, 4]) {
    rows += pair(kelvins, ohms, teslas)
    kelvins += 0.002
  }

  log = log_of(rows, stray: 0.0001)

  with_log(log, () => {
    expect run_command("transitions log") == table_of([
      "1,field up,0.001,2.000000e+00,4.009,-2.5,-2.9,-2.1,0.8,T,",
      "1,field up,0.001,4.000000e+00,4.017,1.5,1.9,1.1,0.8,T,",
    ])
  })
}

test "each current gets a line, with empty cells for what it doesn't reach" with scenarios {
  strong = pairs_along(:temperature, ramp(12, -1, [2, 2, 2, 2, 2, 2, 1.9, 1.5]), amperes: 0.002)
  weak = pairs_along(:temperature, ramp(12, -1, [2, 2, 2, 2, 2, 1.6, 0.6, 0.4]))
  log = log_of(in_turn([strong, weak]), stray: 0.0001)

  with_log(log, () => {
    expect run_command("transitions log") == table_of([
      "1,cooling,0.001,2.000000e+00,6.4,0,7.5,,,K,",
      "1,cooling,0.002,2.000000e+00,,,,,,K,above half",
    ])
  })
}

test "a curve with no flat end needs --normal, and a sweep with no pairs is listed" with scenarios {
  cooling = pairs_along(:temperature, ramp(9, -1, [1.6, 1.2, 0.4, 0, 0, 0]))
  magnet = pairs_along(:field, ramp(2, 1, [0, 0, 0]), held: 4)
  warming = overloaded(pairs_along(:temperature, ramp(10, 1, [2, 2, 2]), held: 6))
  log = log_of(cooling + pair(12, 2, teslas: 1) + magnet + warming, stray: 0.0001)

  with_log(log, () => {
    unused = ["lines 14-15 (2 rows): temperature and field move together"]
    expect run_command("transitions log") == table_of(
      [
        "1,cooling,0.001,,,,,,,K,no normal end",
        "2,field up,0.001,,,,,,,T,no normal end",
        "3,warming,,,,,,,,K,no pairs",
      ],
      unused,
    )

    expect run_command("transitions log --normal 2") == table_of(
      [
        "1,cooling,0.001,2.000000e+00,7.75,0,,6.5,,K,",
        "2,field up,0.001,2.000000e+00,,,,,,T,below half",
        "3,warming,,,,,,,,K,no pairs",
      ],
      unused,
    )
  })
}

test "a transition whose onset is in a hole is noted" with scenarios {
  points = ramp(12, -0.1, [2, 2, 2, 2, 2]) + ramp(7.6, -0.1, [1.5, 0, 0])
  log = log_of(pairs_along(:temperature, points), stray: 0.0001)

  with_log(log, () => {
    expect run_command("transitions log --no-compare")
      == table_of(["1,cooling,0.001,2.000000e+00,7.566667,0,10,7.513333,2.486667,K,hole"])
  })
}

test "a half of one point keeps its line" with scenarios {
  weakest = "t=0 T=4 B=-0.1 I=1 V=0\nI=-1\n"
  with_log("CRYOLOG 1\n{weakest}B=0.4 I=1\nI=-1\nB=0.9 I=1 V=2\nI=-1 V=-2\n", () => {
    expect run_command("transitions log")
      == table_of(["1,field up,1,,,,,,,T,no normal end", "1,field up,1,,,,,,,T,no normal end"])
    expect run_command("transitions log --normal 2") == table_of([
      "1,field up,1,2.000000e+00,,,,,,T,below half",
      "1,field up,1,2.000000e+00,4,0.65,0.85,0.45,0.4,T,",
    ])
  })
}

test "curves lists skipped rows as unused, and counts them" with scenarios {
  stdout = """
    # Sweep 1, lines 2-5 (4 rows): cooling from 9 K to 7 K at 0 T
    #   falls below 0.5 ohm at 7.5 K
    # Sweep 2, lines 9-13 (4 rows): field up from 2 T to 3 T at 4 K
    #   falls below 0.5 ohm at 2.5 T
    # Unused, lines 7-8 (2 rows): skipped with --skip
    # Unused, line 11: skipped with --skip
    # Unused, line 14: it has no line ending, so it may be cut short
    # 12 rows: 8 in 2 sweeps, 4 unused

    """

  skip = each("--skip 7-8,11", "--skip 11,14-99 --skip=6-7 --skip 8")
  with_log(two_sweeps, () => {
    expect run_command("curves log --threshold 0.5 --summary {skip}") == CommandResult { stdout }
  })
}

test "every row may be skipped, and an unfinished line is still reported" with scenarios {
  stdout = """
    # Unused, lines 2-13 (11 rows): skipped with --skip
    # Unused, line 14: it has no line ending, so it may be cut short
    # 12 rows: 0 in 0 sweeps, 12 unused

    """

  with_log(two_sweeps, () => {
    expect run_command("curves log --threshold 1 --skip 1-999999999999") == CommandResult { stdout }
    expect run_command("transitions log --skip 1-999999999999")
      == table_of_two_sweeps([], ["lines 2-13 (11 rows): skipped with --skip"])
  })
}

test "a skipped row is still compared with the old reader's" with scenarios {
  command = each("curves log --threshold 1", "transitions log")
  row = OldRow { time: 0.0, temperature: 10.5, field: 0.0, current: 0.001, voltage: none }
  OldReader.read.answer_next([row, row])
  with_log(short_log, () => { expect_refusal("{command} --skip 2-3", 3, "line 2") })
}

test "skipping a bad temperature keeps the sweep whole, with its transition" with scenarios {
  var rows = pairs_along(:temperature, ramp(12, -1, [2, 2, 2, 2, 2, 0, 0, 0]))
  rows.insert(10, pair(11, 2)[0])  // On line 12, between 8 K and 7 K.
  log = log_of(rows, stray: 0.000003)

  with_log(log, () => {
    expect run_command("transitions log --skip 12")
      == table_of(["1,cooling,0.001,2.000000e+00,7.5,0,7.9,7.1,0.8,K,"], unused: [
        "line 12: skipped with --skip",
      ])
  })
}

test "two readings with only a skipped row between them pair" with scenarios {
  log = """
    CRYOLOG 1
    t=0 T=10 B=0 I=0.001 V=0.002003
    t=1 I=-0.001 V=-0.001997
    t=2 T=9 I=0.001 V=0.002003
    t=3 I=-0.001 V=-0.001997
    t=4 T=8 I=0.001 V=0.009
    t=5 I=-0.001 V=-0.001997
    t=6 I=0.001 V=0.002003
    t=7 T=7 V=0.000003
    t=8 I=-0.001
    t=9 T=6 I=0.001
    t=10 I=-0.001

    """

  with_log(log, () => {
    expect run_command("transitions log --normal 2 --skip 6")
      == table_of(["1,cooling,0.001,2.000000e+00,7.5,0,7.9,7.1,0.8,K,"], unused: [
        "line 6: skipped with --skip",
      ])
  })
}

test "items may be in any order, repeat, overlap or run past the end" with scenarios {
  points = ramp(16, -1, [5, 5, 5, 5, 2, 2, 2, 2, 2, 0, 0])
  log = log_of(pairs_along(:temperature, points), stray: 0.000003)

  with_log(log, () => {
    expect run_command("transitions log --skip 6-9,2-7,3,3,22-999999999999")
      == table_of(["1,cooling,0.001,2.000000e+00,7.5,0,7.9,7.1,0.8,K,"], unused: [
        "lines 2-9 (8 rows): skipped with --skip",
        "lines 22-23 (2 rows): skipped with --skip",
      ])
  })
}

test "skipped rows can leave a hole" with scenarios {
  points = ramp(1, 1, [0, 0, 0, 0, 2, 2, 2, 2, 2, 2, 2, 2])
  log = log_of(pairs_along(:field, points, held: 4), stray: 0.000003)

  with_log(log, () => {
    expect run_command("transitions log --normal 2 --skip 8-19")
      == table_of(["1,field up,0.001,2.000000e+00,4,6.5,9.3,3.7,5.6,T,hole"], unused: [
        "lines 8-19 (12 rows): skipped with --skip",
      ])
  })
}

test "a pair spans skipped rows, but not a long wait across them" with scenarios {
  log = """
    CRYOLOG 1
    t=0 T=10 B=0 I=0.001 V=0.002003
    t=1 I=-0.001 V=-0.001997
    t=2 T=9 I=0.001 V=0.002003
    t=3 I=-0.001 V=-0.001997
    t=4 T=8 I=0.001 V=0.001503
    t=5 T=30 I=0.002 V=0.01
    t=6 T=2
    t=7 T=8 I=-0.001 V=-0.001497
    t=8 T=7 I=0.001 V=0.001003
    t=200 T=30 I=0.002 V=0.01
    t=400 T=7 I=-0.001 V=-0.000997
    t=401 T=6 I=0 V=0.000003
    t=402 I=0.001
    t=403 I=-0.001
    t=404 T=5 I=0.001
    t=405 I=-0.001

    """

  with_log(log, () => {
    expect run_command("transitions log --normal 2 --skip 11,7-8")
      == table_of(["1,cooling,0.001,2.000000e+00,7.333333,0,8.6,6.266667,2.333333,K,"], unused: [
        "lines 7-8 (2 rows): skipped with --skip",
        "line 11: skipped with --skip",
      ])
  })
}

test "skipping the header, a comment, an empty line or lines past the end does nothing"
    with scenarios {
  log = """
    CRYOLOG 1
    # Sample 7
    t=0 T=9 B=0 I=0.001 V=0.002003
    t=1 I=-0.001 V=-0.001997
    t=2 T=8 I=0.001 V=0.002003
    t=3 I=-0.001 V=-0.001997

    t=4 T=7 I=0.001 V=0.000003
    t=5 I=-0.001
    t=6 T=6 I=0.001
    t=7 I=-0.001

    """

  stdout = """
    # Sweep 1, lines 3-11 (8 rows): cooling from 9 K to 6 K at 0 T
    #   falls below 1 ohm at 7.5 K
    # temperature_K       field_T       current_A  resistance_ohm
           9.000000      0.000000           0.001    2.000000e+00
           8.000000      0.000000           0.001    2.000000e+00
           7.000000      0.000000           0.001    0.000000e+00
           6.000000      0.000000           0.001    0.000000e+00

    # 8 rows: 8 in 1 sweep, 0 unused

    """

  with_log(log, () => {
    expect run_command("curves log --threshold 1 --skip 1-2,7,12-999999999999")
      == CommandResult { stdout }
  })
}

test "a damaged line stops the run, even if it's skipped" with scenarios {
  log = """
    CRYOLOG 1
    t=0 T=9 B=0 I=0.001 V=0.002003
    t=1 I=-0.001 V=-0.001997
    t=2 T=8..1 I=0.001 V=0.002003
    t=3 I=-0.001 V=-0.001997
    t=4 T=7 I=0.001 V=0.000003
    t=5 I=-0.001

    """

  with_log(log, () => { expect_refusal("transitions log --skip 4", 1, "line 4") })
}

test "transitions warns of skipped rows" with scenarios {
  log = log_of(pairs_along(:temperature, [(8, 2), (7, 2), (9, 2), (6, 0)]))

  with_log(log, () => {
    expect run_command("transitions log --normal 2 --skip 6-7")
      == table_of(["1,cooling,0.001,2.000000e+00,6.5,0,6.9,6.1,0.8,K,"], unused: [
        "lines 6-7 (2 rows): skipped with --skip",
      ])
  })
}

test "a curve that goes back up within a cooling is read from its own warm end" with scenarios {
  down = pairs_along(:temperature, [(8, 2), (7.18, 0)])
  back_up = pairs_along(:temperature, [(7.18, 0), (7.22, 2)], amperes: 0.002)
  log = log_of(down + back_up)

  stdout = """
    # Sweep 1, lines 2-9 (8 rows): cooling from 8 K to 7.22 K at 0 T
    #   at 0.001 A: falls below 1 ohm at 7.59 K
    #   at 0.002 A: falls below 1 ohm at 7.2 K
    # 8 rows: 8 in 1 sweep, 0 unused

    """

  with_log(log, () => {
    expect run_command("curves log --threshold 1 --summary") == CommandResult { stdout }
    expect run_command("transitions log --normal 2") == table_of([
      "1,cooling,0.001,2.000000e+00,7.59,0,7.918,7.262,0.656,K,",
      "1,cooling,0.002,2.000000e+00,7.2,0,7.216,7.184,0.032,K,",
    ])
  })
}

test "a warming's curve is read from its start if it dips, and from its end if they're as warm"
    with scenarios {
  up = pairs_along(:temperature, [(6, 0), (7.22, 2)])
  dip = pairs_along(:temperature, [(7.22, 2), (7.18, 0)], amperes: 0.002)
  pause = pairs_along(:temperature, [(7.2, 0), (7.2, 2)], amperes: 0.003)
  log = log_of(up + dip + pause)

  stdout = """
    # Sweep 1, lines 2-13 (12 rows): warming from 6 K to 7.2 K at 0 T
    #   at 0.001 A: falls below 1 ohm at 6.61 K
    #   at 0.002 A: falls below 1 ohm at 7.2 K
    #   at 0.003 A: falls below 1 ohm at 7.2 K
    # 12 rows: 12 in 1 sweep, 0 unused

    """

  with_log(log, () => {
    expect run_command("curves log --threshold 1 --summary") == CommandResult { stdout }
  })
}

test "swapped leads aren't taken for a superconductor" with scenarios {
  log = log_of(pair(8, -2) + pair(6, 0))

  stdout = """
    # Sweep 1, lines 2-5 (4 rows): cooling from 8 K to 6 K at 0 T
    #   is always below 1 ohm where it has pairs, from 8 K to 6 K (but reaches -1 ohm, so check the leads)
    # 4 rows: 4 in 1 sweep, 0 unused

    """

  with_log(log, () => {
    expect run_command("curves log --threshold 1 --summary") == CommandResult { stdout }
    expect run_command("transitions log --normal 2")
      == table_of(["1,cooling,0.001,2.000000e+00,,,,,,K,negative"])
  })
}

test "a curve is marked if it reaches minus the threshold and has no crossing" with scenarios {
  log = log_of(in_turn([
    pairs_along(:temperature, [(8, -1), (6, 0)]),
    pairs_along(:temperature, [(8, -0.9), (6, 0)], amperes: 0.002),
    pairs_along(:temperature, [(8, 2), (6, -2)], amperes: 0.003),
  ]))

  stdout = """
    # Sweep 1, lines 2-13 (12 rows): cooling from 8 K to 6 K at 0 T
    #   at 0.001 A: is always below 1 ohm where it has pairs, from 8 K to 6 K (but reaches -1 ohm, so check the leads)
    #   at 0.002 A: is always below 1 ohm where it has pairs, from 8 K to 6 K
    #   at 0.003 A: falls below 1 ohm at 7.5 K
    # 12 rows: 12 in 1 sweep, 0 unused

    """

  with_log(log, () => {
    expect run_command("curves log --threshold 1 --summary") == CommandResult { stdout }
  })
}

test "a half is noted as negative for its own points alone" with scenarios {
  log = log_of(pairs_along(:field, ramp(-2, 1, [-1, 0, 0, 0, -0.9]), held: 4))

  with_log(log, () => {
    expect run_command("transitions log --normal 2") == table_of([
      "1,field up,0.001,2.000000e+00,,,,,,T,negative",
      "1,field up,0.001,2.000000e+00,,,,,,T,below half",
    ])
  })
}
