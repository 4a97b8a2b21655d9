// These tests run the real main on a simulated machine.
import server/scenarios { CommandResult, run_command }
import ./old_reader { OldReader, OldRow }

// Runs a test's commands on a machine that has this text in a file named "log".
fn with_log(log: Str, scene: fn()) {
  scenarios.run(main, autostart: false, files: [("log", log)], scene)
}

const short_log = "CRYOLOG 1\nt=0 T=10 B=0 I=0.001 V=0.002003\nt=1.5 I=-0.001 V=OVER\n"

const short_csv = """
  line,time_s,temperature_K,field_T,current_A,voltage_V
  2,0,10,0,0.001,0.002003
  3,1.5,10,0,-0.001,

  """

test "rows prints the expanded rows" with scenarios {
  with_log(short_log, () => {
    expect run_command("rows log") == CommandResult { stdout: short_csv }
  })
}

test "rows warns of an unfinished line" with scenarios {
  with_log(short_log + "t=2 T=9", () => {
    stderr = "untangle: line 4 is left out, since it has no line ending\n"
    expect run_command("rows log") == CommandResult { stdout: short_csv, stderr }
  })
}

test "a damaged or missing log gives no output" with scenarios {
  with_log(short_log + "T=1 T=2\n", () => {
    expect run_command("rows log")
      == CommandResult { exit_code: 1, stderr: "untangle: line 4: a column is given twice\n" }
    expect run_command("rows x")
      == CommandResult { exit_code: 2, stderr: "untangle: \"x\": no such file or folder\n" }
  })
}

test "nothing is printed if the readers disagree" with scenarios {
  row = OldRow { time: 0.0, temperature: 10.5, field: 0.0, current: 0.001, voltage: none }
  OldReader.read.answer_next([row, row])
  with_log(short_log, () => {
    stderr = "untangle: the readers disagree: "
      + "the old one reads line 2 as t=0 T=10.5 B=0 I=0.001 V=OVER\n"
    expect run_command("rows log") == CommandResult { exit_code: 3, stderr }
  })
}
