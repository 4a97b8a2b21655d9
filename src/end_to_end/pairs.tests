// Which readings are paired: overloads, steps, long waits and rests.
import server/scenarios { CommandResult, run_command }
import ./harness { with_log }

test "overloaded readings aren't said to be below the threshold" with scenarios {
  normal = "t=0 T=9 B=0 I=1 V=OVER\nI=-1\nT=8 I=1\nI=-1\n"
  superconducting = "T=7 I=1 V=0\nI=-1\nT=6 I=1\nI=-1\n"
  with_log("CRYOLOG 1\n{normal}{superconducting}", () => {
    expect run_command("curves log --threshold 1 --summary").stdout == """
      # Sweep 1, lines 2-9 (8 rows): cooling from 9 K to 6 K at 0 T
      #   is always below 1 ohm where it has pairs, from 7 K to 6 K
      #   unpaired lines: 2, 3, 4, 5
      # 8 rows: 8 in 1 sweep, 0 unused

      """
  })
}

test "a jump at the end of a sweep makes up no point and no transition" with scenarios {
  warming = "t=0 T=5.8 B=0 I=1 V=0\nT=5.9 I=-1\nT=6 I=1\n"
  cooling = "T=12 I=-1 V=-2\nT=11.9 I=1 V=2\n"
  with_log("CRYOLOG 1\n{warming}{cooling}", () => {
    stdout = run_command("curves log --threshold 0.5").stdout
    expect stdout.contains("unpaired lines: 4, 5\n") and not stdout.contains("falls below")
  })
}

test "readings more than 300 seconds apart aren't paired, and may pair with others" with scenarios {
  log = """
    CRYOLOG 1
    t=0 T=8 B=0 I=0.001 V=0.00205
    t=300 T=7.9 I=-0.001 V=-0.00195
    t=301 T=7.8 I=0.001 V=0.00005
    t=302 T=7.7 I=-0.001
    t=303 T=7.6 I=0.001
    t=3903 T=7.5 I=-0.001 V=-0.00395
    t=3904 T=7.4 I=0.001
    t=3905 T=7.3 I=-0.001
    t=3906 T=7.2 I=0.001

    """

  stdout = """
    # Sweep 1, lines 2-10 (9 rows): cooling from 8 K to 7.2 K at 0 T
    #   falls below 1 ohm at 7.85 K
    #   unpaired lines: 6
    # 9 rows: 9 in 1 sweep, 0 unused

    """

  with_log(log, () => {
    expect run_command("curves log --threshold 1 --summary") == CommandResult { stdout }
    expect run_command("curves log --threshold 1 --summary --max-wait 299.5")
      == CommandResult { stdout: stdout.replace("lines: 6", "lines: 2") }
  })
}

test "by default, the longest wait is exactly 300 seconds" with scenarios {
  with_log("CRYOLOG 1\nt=0 T=9 B=0 I=1 V=1\nt=300.001 I=-1\nT=8 I=1 V=OVER\n=\n", () => {
    expect run_command("curves log --threshold 1").stdout.contains("unpaired lines: 2, 3, 4, 5\n")
    expect run_command("curves log --threshold 1 --max-wait 300.001").stdout
      .contains("unpaired lines: 4, 5\n")
  })
}

test "readings are paired across a row with the source off" with scenarios {
  log = """
    CRYOLOG 1
    t=0 T=8 B=0 I=0.001 V=0.00205
    t=1 T=7.9 I=0 V=0.00005
    t=2 T=7.8 I=-0.001 V=-0.00195
    t=3 T=7.7 I=0 V=0.00005
    t=4 T=7.6 I=0.001
    t=5 T=7.5 I=0
    t=6 T=7.4 I=-0.001
    t=7 T=7.3 I=0

    """

  stdout = """
    # Sweep 1, lines 2-9 (8 rows): cooling from 8 K to 7.3 K at 0 T
    #   falls below 1 ohm at 7.7 K
    #   unpaired lines: 3, 5, 7, 9
    # temperature_K       field_T       current_A  resistance_ohm
           7.900000      0.000000           0.001    2.000000e+00
           7.500000      0.000000           0.001    0.000000e+00

    # 8 rows: 8 in 1 sweep, 0 unused

    """

  with_log(log, () => {
    expect run_command("curves log --threshold 1") == CommandResult { stdout }
  })
}

test "neighbors come first, and no pair spans two rests or a step" with scenarios {
  log = """
    CRYOLOG 1
    t=0 T=8 B=0 I=-0.001 V=-0.00195
    t=1 T=7.9 I=0 V=0.00005
    t=2 T=7.8 I=0.001 V=0.00205
    t=3 T=7.7 I=-0.001 V=-0.00195
    t=4 T=7.6 I=0.001 V=0.00205
    t=5 T=7.5 I=0 V=0.00005
    t=6 T=7.4
    t=7 T=7.3 I=-0.001 V=-0.00195
    t=8 T=7.2 I=0 V=0.00005
    t=9 T=6.2 I=0.001
    t=10 T=6.1 I=0
    t=11 T=6 I=-0.001
    t=12 T=5.9 I=0.001 V=OVER

    """

  stdout = """
    # Sweep 1, lines 2-14 (13 rows): cooling from 8 K to 5.9 K at 0 T
    #   falls below 1 ohm at 6.925 K
    #   unpaired lines: 2, 3, 6, 7, 8, 9, 10, 12, 14
    # temperature_K       field_T       current_A  resistance_ohm
           7.750000      0.000000           0.001    2.000000e+00
           6.100000      0.000000           0.001    0.000000e+00

    # 13 rows: 13 in 1 sweep, 0 unused

    """

  with_log(log, () => {
    expect run_command("curves log --threshold 1") == CommandResult { stdout }
  })
}
