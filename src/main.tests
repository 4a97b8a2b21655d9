// Loading a log, and `rows`. The other tests of whole commands are in end_to_end/, by subject.
import server/scenarios { CommandResult, run_command }
import ./end_to_end/harness { expect_refusal, table_of, with_log }
import ./old_reader { OldReader, OldRow }

const short_log = "CRYOLOG 1\nt=0 T=10 B=0 I=0.001 V=0.002003\nt=1.5 I=-0.001 V=OVER\n"

const short_csv = """
  line,time_s,temperature_K,field_T,current_A,voltage_V
  2,0,10,0,0.001,0.002003
  3,1.5,10,0,-0.001,

  """

test "rows prints the expanded rows" with scenarios {
  with_log(short_log, () => {
    expect run_command("rows log") == CommandResult { stdout: short_csv }
  })
}

test "rows keeps the sign of every column" with scenarios {
  with_log(short_log + "t=-1 T=-2 B=-3 I=-4 V=-5\n", () => {
    expect run_command("rows log") == CommandResult { stdout: short_csv + "4,-1,-2,-3,-4,-5\n" }
  })
}

test "rows warns of an unfinished line" with scenarios {
  with_log(short_log + "t=2 T=9", () => {
    stderr = "untangle: line 4 is left out, since it has no line ending\n"
    expect run_command("rows log") == CommandResult { stdout: short_csv, stderr }
  })
}

test "rows reads CR LF, comments, empty lines, unchanged rows and columns in any order"
    with scenarios {
  log = "CRYOLOG 1\r\n# Sample 7\r\nt=0 T=4.200 B=-0.5 I=0.001 V=0.002003\r\n\r\n"
    + "I=-0.001 t=1.5 V=OVER\r\n=\r\nV=0 T=4.15\r\nt=3 T=4.1"

  stdout = """
    line,time_s,temperature_K,field_T,current_A,voltage_V
    3,0,4.2,-0.5,0.001,0.002003
    5,1.5,4.2,-0.5,-0.001,
    6,1.5,4.2,-0.5,-0.001,
    7,1.5,4.15,-0.5,-0.001,0

    """

  stderr = "untangle: line 8 is left out, since it has no line ending\n"
  with_log(log, () => {
    expect run_command("rows log") == CommandResult { stdout, stderr }
  })
}

test "a damaged or missing log gives no output" with scenarios {
  with_log(short_log + "T=1 T=2\n", () => {
    command = each("rows", "transitions")
    expect run_command("{command} log")
      == CommandResult { exit_code: 1, stderr: "untangle: line 4: a column is given twice\n" }
    expect run_command("{command} x")
      == CommandResult { exit_code: 2, stderr: "untangle: \"x\": no such file or folder\n" }
  })
}

test "nothing is printed if the readers disagree" with scenarios {
  command = each("rows log", "curves log --threshold 1", "transitions log")
  row = OldRow { time: 0.0, temperature: 10.5, field: 0.0, current: 0.001, voltage: none }
  OldReader.read.answer_next([row, row])
  with_log(short_log, () => {
    stderr = "untangle: the readers disagree: "
      + "the old one reads line 2 as t=0 T=10.5 B=0 I=0.001 V=OVER\n"
    expect run_command(command) == CommandResult { exit_code: 3, stderr }
  })
}

test "--no-compare leaves the old reader out" with scenarios {
  with_log(short_log, () => {
    expect run_command("rows log --no-compare") == CommandResult { stdout: short_csv }
    expect run_command("curves log --threshold 1 --no-compare").exit_code == 0
    expect run_command("transitions log --no-compare") == table_of([], unused: [
      "lines 2-3 (2 rows): neither temperature nor field moves by its tolerance",
    ])
  })

  expect OldReader.read never called
}

test "a skipped row is still compared with the old reader's" with scenarios {
  command = each("curves log --threshold 1", "transitions log")
  row = OldRow { time: 0.0, temperature: 10.5, field: 0.0, current: 0.001, voltage: none }
  OldReader.read.answer_next([row, row])
  with_log(short_log, () => { expect_refusal("{command} --skip 2-3", 3, "line 2") })
}

test "a damaged line stops the run, even if it's skipped" with scenarios {
  log = """
    CRYOLOG 1
    t=0 T=9 B=0 I=0.001 V=0.002003
    t=1 I=-0.001 V=-0.001997
    t=2 T=8..1 I=0.001 V=0.002003
    t=3 I=-0.001 V=-0.001997
    t=4 T=7 I=0.001 V=0.000003
    t=5 I=-0.001

    """

  with_log(log, () => { expect_refusal("transitions log --skip 4", 1, "line 4") })
}
