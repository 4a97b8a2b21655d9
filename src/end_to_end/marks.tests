// The marks and notes for holes and for swapped leads.
import server/scenarios { CommandResult, run_command }
import ../sample_rows { in_turn, log_of, pair, pairs_along, ramp }
import ./harness { table_of, with_log }

test "a crossing in a hole is marked" with scenarios {
  points = ramp(4, 1, [0, 0, 0]) + ramp(12, -2, [2, 2, 2, 0])
  log = log_of(pairs_along(:temperature, points), stray: 0.00005)

  stdout = """
    # Sweep 1, lines 2-9 (8 rows): warming from 4 K to 12 K at 0 T
    #   falls below 1 ohm at 9 K (no points from 6 K to 12 K)
    # Sweep 2, lines 10-15 (6 rows): cooling from 10 K to 6 K at 0 T
    #   falls below 1 ohm at 7 K
    # 14 rows: 14 in 2 sweeps, 0 unused

    """

  with_log(log, () => {
    expect run_command("curves log --threshold 1 --summary") == CommandResult { stdout }
  })
}

test "each crossing is marked separately, and five times the median is no hole" with scenarios {
  points = ramp(1.6, -0.1, [2, 2, 2, 2]) + [(0.8, 0), (0.2, 2), (0, 2)]
  log = log_of(pairs_along(:field, points, held: 4), stray: 0.00005)

  stdout = """
    # Sweep 1, lines 2-15 (14 rows): field down from 1.6 T to 0 T at 4 K
    #   falls below 1 ohm at 1.05 T, then rises to 1 ohm at 0.5 T (no points from 0.2 T to 0.8 T)
    # 14 rows: 14 in 1 sweep, 0 unused

    """

  with_log(log, () => {
    expect run_command("curves log --threshold 1 --summary") == CommandResult { stdout }
  })
}

test "a transition whose onset is in a hole is noted" with scenarios {
  points = ramp(12, -0.1, [2, 2, 2, 2, 2]) + ramp(7.6, -0.1, [1.5, 0, 0])
  log = log_of(pairs_along(:temperature, points), stray: 0.0001)

  with_log(log, () => {
    expect run_command("transitions log --no-compare")
      == table_of(["1,cooling,0.001,2.000000e+00,7.566667,0,10,7.513333,2.486667,K,hole"])
  })
}

test "swapped leads aren't taken for a superconductor" with scenarios {
  log = log_of(pair(8, -2) + pair(6, 0))

  stdout = """
    # Sweep 1, lines 2-5 (4 rows): cooling from 8 K to 6 K at 0 T
    #   is always below 1 ohm where it has pairs, from 8 K to 6 K (but reaches -1 ohm, so check the leads)
    # 4 rows: 4 in 1 sweep, 0 unused

    """

  with_log(log, () => {
    expect run_command("curves log --threshold 1 --summary") == CommandResult { stdout }
    expect run_command("transitions log --normal 2")
      == table_of(["1,cooling,0.001,2.000000e+00,,,,,,K,negative"])
  })
}

test "a curve is marked if it reaches minus the threshold and has no crossing" with scenarios {
  log = log_of(in_turn([
    pairs_along(:temperature, [(8, -1), (6, 0)]),
    pairs_along(:temperature, [(8, -0.9), (6, 0)], amperes: 0.002),
    pairs_along(:temperature, [(8, 2), (6, -2)], amperes: 0.003),
  ]))

  stdout = """
    # Sweep 1, lines 2-13 (12 rows): cooling from 8 K to 6 K at 0 T
    #   at 0.001 A: is always below 1 ohm where it has pairs, from 8 K to 6 K (but reaches -1 ohm, so check the leads)
    #   at 0.002 A: is always below 1 ohm where it has pairs, from 8 K to 6 K
    #   at 0.003 A: falls below 1 ohm at 7.5 K
    # 12 rows: 12 in 1 sweep, 0 unused

    """

  with_log(log, () => {
    expect run_command("curves log --threshold 1 --summary") == CommandResult { stdout }
  })
}

test "a half is noted as negative for its own points alone" with scenarios {
  log = log_of(pairs_along(:field, ramp(-2, 1, [-1, 0, 0, 0, -0.9]), held: 4))

  with_log(log, () => {
    expect run_command("transitions log --normal 2") == table_of([
      "1,field up,0.001,2.000000e+00,,,,,,T,negative",
      "1,field up,0.001,2.000000e+00,,,,,,T,below half",
    ])
  })
}
