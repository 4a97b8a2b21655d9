// A curve for each size of current, and which end it's read from.
import server/scenarios { CommandResult, run_command }
import ../sample_rows { in_turn, log_of, overloaded, pairs_along, ramp }
import ./harness { table_of, with_log }

test "each size of current has its own curve, smallest first" with scenarios {
  strong = pairs_along(:temperature, ramp(8, -1, [2, 0, 0]), amperes: 0.002)
  weak = pairs_along(:temperature, ramp(8, -1, [2, 2, 0]))
  log = log_of(in_turn([strong, weak]), stray: 0.00005) + "t=12 I=0.002\n"

  stdout = """
    # Sweep 1, lines 2-14 (13 rows): cooling from 8 K to 6 K at 0 T
    #   at 0.001 A: falls below 1 ohm at 6.5 K
    #   at 0.002 A: falls below 1 ohm at 7.5 K
    #   unpaired lines: 14
    # temperature_K       field_T       current_A  resistance_ohm
           8.000000      0.000000           0.001    2.000000e+00
           7.000000      0.000000           0.001    2.000000e+00
           6.000000      0.000000           0.001    0.000000e+00

    # temperature_K       field_T       current_A  resistance_ohm
           8.000000      0.000000           0.002    2.000000e+00
           7.000000      0.000000           0.002    0.000000e+00
           6.000000      0.000000           0.002    0.000000e+00

    # 13 rows: 13 in 1 sweep, 0 unused

    """

  with_log(log, () => {
    expect run_command("curves log --threshold 1") == CommandResult { stdout }
  })
}

test "each curve is judged from its own points, and one alone names no current" with scenarios {
  weak = pairs_along(:field, [(0, 0), (1, 0), (2, 4), (1, 2), (0, 0)], held: 4, amperes: 0.0005)
  strong = pairs_along(:field, ramp(0, 1, [2, 2, 4]), held: 4, amperes: 0.01)
    + overloaded(pairs_along(:field, ramp(1, -1, [2, 2]), held: 4, amperes: 0.01))
  log = log_of(in_turn([weak, strong]), stray: 0.00005)

  stdout = """
    # Sweep 1, lines 2-13 (12 rows): field up from 0 T to 2 T at 4 K
    #   at 0.0005 A: falls below 1 ohm at 1.25 T
    #   at 0.01 A: is never below 1 ohm where it has pairs, from 0 T to 2 T
    # Sweep 2, lines 14-21 (8 rows): field down from 1 T to 0 T at 4 K
    #   falls below 1 ohm at 0.5 T
    #   unpaired lines: 16, 17, 20, 21
    # 20 rows: 20 in 2 sweeps, 0 unused

    """

  with_log(log, () => {
    expect run_command("curves log --threshold 1 --summary") == CommandResult { stdout }
  })
}

test "a curve that goes back up within a cooling is read from its own warm end" with scenarios {
  down = pairs_along(:temperature, [(8, 2), (7.18, 0)])
  back_up = pairs_along(:temperature, [(7.18, 0), (7.22, 2)], amperes: 0.002)
  log = log_of(down + back_up)

  stdout = """
    # Sweep 1, lines 2-9 (8 rows): cooling from 8 K to 7.22 K at 0 T
    #   at 0.001 A: falls below 1 ohm at 7.59 K
    #   at 0.002 A: falls below 1 ohm at 7.2 K
    # 8 rows: 8 in 1 sweep, 0 unused

    """

  with_log(log, () => {
    expect run_command("curves log --threshold 1 --summary") == CommandResult { stdout }
    expect run_command("transitions log --normal 2") == table_of([
      "1,cooling,0.001,2.000000e+00,7.59,0,7.918,7.262,0.656,K,",
      "1,cooling,0.002,2.000000e+00,7.2,0,7.216,7.184,0.032,K,",
    ])
  })
}

test "a warming's curve is read from its start if it dips, and from its end if they're as warm"
    with scenarios {
  up = pairs_along(:temperature, [(6, 0), (7.22, 2)])
  dip = pairs_along(:temperature, [(7.22, 2), (7.18, 0)], amperes: 0.002)
  pause = pairs_along(:temperature, [(7.2, 0), (7.2, 2)], amperes: 0.003)
  log = log_of(up + dip + pause)

  stdout = """
    # Sweep 1, lines 2-13 (12 rows): warming from 6 K to 7.2 K at 0 T
    #   at 0.001 A: falls below 1 ohm at 6.61 K
    #   at 0.002 A: falls below 1 ohm at 7.2 K
    #   at 0.003 A: falls below 1 ohm at 7.2 K
    # 12 rows: 12 in 1 sweep, 0 unused

    """

  with_log(log, () => {
    expect run_command("curves log --threshold 1 --summary") == CommandResult { stdout }
  })
}
