// What the tests of whole commands share. They run the real main on a simulated machine.
import server/scenarios { CommandResult, run_command }
import ../main

// Runs a test's commands on a machine that has this text in a file named "log".
pub fn with_log(log: Str, scene: fn()) {
  scenarios.run(main.main, autostart: false, files: [("log", log)], scene)
}

// The command prints no answer, and its message has `subject` in it.
pub fn expect_refusal(command: Str, exit_code: u8, subject: Str) {
  refused = run_command(command)
  expect refused.exit_code == exit_code
    and refused.stdout == ""
    and refused.stderr.contains(subject)
}

// What `transitions` prints for these lines and unused entries.
pub fn table_of(lines: [Str], unused: [Str] = []) -> CommandResult {
  header = "sweep,direction,current_A,normal_ohm,temperature_K,field_T,onset,foot,width,unit,note"
  CommandResult {
    stdout: "{header}\n" + lines.map(line => "{line}\n").join(""),
    stderr: unused.map(entry => "untangle: unused, {entry}\n").join(""),
  }
}

// The sample has 2 ohms when it's normal, and there's a stray 3 microvolts.
pub const two_sweeps = """
  CRYOLOG 1
  t=0 T=9 B=0 I=0.001 V=0.002003
  t=1 I=-0.001 V=-0.001997
  t=2 T=7 I=0.001 V=0.000003
  t=3 I=-0.001
  # The magnet is on.
  t=4 T=6 B=0.5
  t=5 T=5 B=1
  t=6 T=4 B=2 I=0.001
  t=7 I=-0.001
  t=8 B=3 I=0.001 V=OVER
  t=9 I=-0.001 V=-0.000997
  t=10 I=0.001 V=0.001003
  t=11 B=
  """

// Its unused rows, by the default options.
pub const both_move = "lines 7-8 (2 rows): temperature and field move together"

// The last line of `two_sweeps` is unfinished.
pub fn table_of_two_sweeps(lines: [Str], unused: [Str]) -> CommandResult {
  var expected = table_of(lines, unused)
  expected.stderr.add("untangle: line 14 is left out, since it has no line ending\n")
  expected
}
