// The limits in README.md, and what gets round each.
import server/scenarios { run_command }
import ../logs { Micro, Milli, Pico }
import ../sample_rows { log_of, pairs_along, ramp }
import ./harness { table_of, with_log }

test "a wider tolerance keeps a drifting sweep whole, with its transition" with scenarios {
  superconducting = "t=0 T=4 B=0 I=1 V=0\nI=-1\nT=4.03 B=1 I=1\nI=-1\n"
  normal = "T=4.06 B=2 I=1 V=2\nI=-1 V=-2\nT=4.09 B=3 I=1 V=2\nI=-1 V=-2\n"
  with_log("CRYOLOG 1\n{superconducting}{normal}", () => {
    cut = run_command("curves log --threshold 1").stdout
    expect cut.contains("in 2 sweeps") and not cut.contains("falls below")
    whole = run_command("curves log --threshold 1 --tolerance 0.1").stdout
    expect whole.contains("in 1 sweep") and whole.contains("falls below 1 ohm at 1.5 T\n")
  })
}

test "a wider tolerance or more rows keep settling and a wobble from being a sweep" with scenarios {
  pause = "t=0 T=4.04 B=0 I=1 V=0\nT=4.02\nT=4\nT=3.99\n"
  with_log("CRYOLOG 1\n{pause}T=4 B=1\nB=2\nB=3\nB=4\nB=5\n", () => {
    expect run_command("curves log --threshold 1").stdout
      .starts_with("# Sweep 1, lines 2-5 (4 rows): cooling")
    expect run_command("curves log --threshold 1 --tolerance 0.06").stdout
      .starts_with("# Sweep 1, lines 2-10 (9 rows): field up")
    expect run_command("curves log --threshold 1 --min-rows 5").stdout
      .starts_with("# Unused, lines 2-5 (4 rows)")
  })
}

test "a narrower tolerance gives a warming back its transition from a magnet sweep" with scenarios {
  magnet = "t=0 T=6.18 B=0 I=1 V=0\nI=-1\nB=1 I=1\nI=-1\n"
  superconducting = "T=6.19 I=1\nT=6.192 I=-1\nT=6.194 I=1\nT=6.196 I=-1\n"
  var log = "CRYOLOG 1\n{magnet}{superconducting}"
  for millikelvins in 6205..6300 by 10 {
    log.add("T={Milli.units(millikelvins)} I=1 V=2\nI=-1 V=-2\n")
  }

  with_log(log, () => {
    expect run_command("transitions log --normal 2") == table_of([
      "1,field up,1,2.000000e+00,6.2,1,1,1,0,T,",
      "2,warming,1,2.000000e+00,,,,,,K,above half",
    ])

    expect run_command("transitions log --normal 2 --tolerance 0.005") == table_of([
      "1,field up,1,2.000000e+00,,,,,,T,below half",
      "2,warming,1,2.000000e+00,6.2,1,6.204,6.196,0.008,K,",
    ])
  })
}

test "a wider tolerance gets back the pairs of a fast ramp with slow reversals" with scenarios {
  with_log("CRYOLOG 1\nt=0 T=9 B=0 I=1 V=0\nT=8.7 I=-1\nT=8.6\nT=8.3 I=1\n", () => {
    expect run_command("curves log --threshold 1").stdout.contains("has no paired readings")
    expect run_command("curves log --threshold 1 --tolerance 0.31").stdout
      .contains("where it has pairs, from 8.85 K to 8.45 K\n")
  })
}

test "a wider tolerance gets back the pairs if the field stands still at each rest" with scenarios {
  log = """
    CRYOLOG 1
    t=0 T=4 B=3 I=0.001 V=0
    t=1 I=0
    t=2 B=3.025 I=-0.001
    t=3 I=0
    t=4 B=3.05 I=0.001 V=0.002
    t=5 I=0 V=0
    t=6 B=3.075 I=-0.001 V=-0.002
    t=7 I=0 V=0

    """

  with_log(log, () => {
    expect run_command("transitions log --normal 2") == table_of(["1,field up,,,,,,,,T,no pairs"])
    expect run_command("transitions log --normal 2 --field-tolerance 0.03")
      == table_of(["1,field up,0.001,2.000000e+00,4,3.0375,3.0575,3.0175,0.04,T,"])
  })
}

test "a drifting stray voltage leaves less with more current, a slower ramp or steps"
    with scenarios {
  (microamperes, row_count, rows_per_step, ohms, side) = each(
    (10, 200, 1, "3.000000e-03", "never"),
    (100, 200, 1, "3.000000e-04", "always"),
    (10, 2000, 1, "3.000000e-04", "always"),
    (10, 200, 2, "0.000000e+00", "always"),
  )

  // A superconductor is cooled from 10 K to 4 K, with a stray 2 microvolts for each kelvin.
  var log = "CRYOLOG 1\n"
  for at in 0..row_count {
    millikelvins = 10_000 - 6000 * (at - at % rows_per_step) / row_count
    (kelvins, volts) = (Milli.units(millikelvins), Pico.units(2000 * millikelvins))
    amperes = Micro.units(if at % 2 == 0 { microamperes } else { -microamperes })
    log.add("t=0 T={kelvins} B=0 I={amperes} V={volts}\n")
  }

  with_log(log, () => {
    printed = run_command("curves log --threshold 0.002 --no-compare").stdout
    expect printed.contains("is {side} below 0.002 ohm")
    expect printed.lines().count(line => line.ends_with(" {ohms}")) == row_count / 2
  })
}

test "a flat end partway through a transition is taken for normal, unless it's given"
    with scenarios {
  log = log_of(pairs_along(:temperature, ramp(9, -1, [1, 1, 1, 1, 1, 0]), amperes: 1))
  with_log(log, () => {
    expect run_command("transitions log")
      == table_of(["1,cooling,1,1.000000e+00,4.5,0,4.9,4.1,0.8,K,"])
    expect run_command("transitions log --normal 1.6")
      == table_of(["1,cooling,1,1.600000e+00,4.8,0,,4.16,,K,"])
  })
}

test "a long pause makes an even ramp's crossing a hole, unless it's skipped" with scenarios {
  points = ramp(9, 0, [2, 2, 2, 2]) + ramp(9, -1, [2, 2, 0, 0])
  with_log(log_of(pairs_along(:temperature, points)), () => {
    expect run_command("transitions log --normal 2")
      == table_of(["1,cooling,0.001,2.000000e+00,7.5,0,7.9,7.1,0.8,K,hole"])
    expect run_command("transitions log --normal 2 --skip 2-9")
      == table_of(["1,cooling,0.001,2.000000e+00,7.5,0,7.9,7.1,0.8,K,"], unused: [
        "lines 2-9 (8 rows): skipped with --skip",
      ])
  })
}

test "a sharp transition's width comes from the spacing of its points" with scenarios {
  points = ramp(9.5, -0.5, [2, 2, 2, 2, 2, 0, 0])
  with_log(log_of(pairs_along(:temperature, points)), () => {
    expect run_command("transitions log")
      == table_of(["1,cooling,0.001,2.000000e+00,7.25,0,7.45,7.05,0.4,K,"])
  })
}

test "swapped leads are only noted as negative if the normal resistance is given" with scenarios {
  points = ramp(9.5, -0.5, [-2, -2, -2, -2, -2, 0, 0])
  with_log(log_of(pairs_along(:temperature, points)), () => {
    expect run_command("transitions log") == table_of(["1,cooling,0.001,,,,,,,K,no normal end"])
    expect run_command("transitions log --normal 2")
      == table_of(["1,cooling,0.001,2.000000e+00,,,,,,K,negative"])
  })
}
