// The options, and the values that they refuse.
import server/scenarios { run_command }
import ./harness { both_move, expect_refusal, table_of_two_sweeps, two_sweeps, with_log }

test "each option has its effect" with scenarios {
  with_log(two_sweeps, () => {
    expect run_command("curves log --threshold 1e1 --summary --min-rows 5").stdout == """
      # Unused, lines 2-5 (4 rows): too few rows for a sweep
      # Unused, lines 7-8 (2 rows): temperature and field move together
      # Sweep 1, lines 9-13 (5 rows): field up from 2 T to 3 T at 4 K
      #   is always below 10 ohm where it has pairs, from 2 T to 3 T
      #   unpaired lines: 11
      # Unused, line 14: it has no line ending, so it may be cut short
      # 12 rows: 5 in 1 sweep, 7 unused

      """

    expect run_command("curves log --threshold 1 --tolerance 6").stdout
      .starts_with("# Sweep 1, lines 2-13 (11 rows): field up")
    expect run_command("curves log --threshold 1 --field-tolerance 4").stdout
      .starts_with("# Sweep 1, lines 2-13 (11 rows): cooling")
  })
}

test "transitions finds sweeps and pairs by the options of curves" with scenarios {
  too_short = "lines 2-5 (4 rows): too few rows for a sweep"
  (option, lines, unused) = each<(Str, Str, List<Str>)>(
    ("--min-rows 5", "1,field up,0.001,,,,,,,T,no normal end", [too_short, both_move]),
    ("--tolerance 6", "1,field up,0.001,,,,,,,T,no normal end", []),
    ("--field-tolerance 4", "1,cooling,0.001,,,,,,,K,no normal end", []),
    (
      "--max-wait 0.5 --normal 1",
      "1,cooling,,,,,,,,K,no pairs\n2,field up,,,,,,,,T,no pairs",
      [both_move],
    ),
  )

  with_log(two_sweeps, () => {
    expect run_command("transitions log {option}") == table_of_two_sweeps([lines], unused)
  })
}

test "a threshold, a tolerance or a wait that makes no sense is refused" with scenarios {
  with_log(two_sweeps, () => {
    for threshold in ["0", "-1", "nan", "inf", "1e999"] {
      expect run_command("curves log --threshold={threshold}").exit_code == 2
    }

    for option in ["--tolerance 0", "--field-tolerance=-1", "--tolerance 1e-7", "--min-rows 0"] {
      expect run_command("curves log --threshold 1 {option}").exit_code == 2
    }

    for seconds in ["0", "0.000", "-1", "0.0001", "1.2345", "5m", "nan", "inf", ""] {
      expect run_command("curves log --threshold 1 --max-wait={seconds}").exit_code == 2
    }

    expect run_command("curves log --threshold 1 --max-wait 0.001").exit_code == 0
    expect run_command("rows log --max-wait 300").exit_code == 2
  })
}

test "--normal accepts what --threshold does, and isn't for curves" with scenarios {
  with_log(two_sweeps, () => {
    for ohms in ["0", "-1", "nan", "inf", "1e999", ""] {
      expect_refusal("transitions log --normal={ohms}", 2, "--normal")
    }

    expect_refusal("transitions log --normal 0", 2, "--normal")
    expect run_command("transitions log --normal 5e-324").stdout
      .contains("1,cooling,0.001,4.940656e-324,7,0,7,7,0,K,\n")
    expect run_command("transitions log --normal 1.7e308").stdout
      .contains("1,cooling,0.001,1.700000e+308,,,,,,K,below half\n")
    expect run_command("transitions log --threshold 1").exit_code == 2
    expect run_command("transitions log --summary").exit_code == 2
    expect run_command("curves log --threshold 1 --normal 2").exit_code == 2
  })
}

test "a wrong list of lines is refused, and so is --skip for rows" with scenarios {
  with_log(two_sweeps, () => {
    var commands: List<Text> = ["rows log --skip 2"]
    for lines in [
      "", "''", "0", "-3", "-x", "2,", "'2, 3'", "2, 3", "1234567890123", "2,5-4", "2 --skip 5-4",
    ] {
      commands.push("curves log --threshold 1 --skip {lines}")
      commands.push("transitions log --skip {lines}")
    }

    for command in commands { expect_refusal(command, 2, "--skip") }
  })
}
