// untangle curves LOG --threshold OHMS
// untangle transitions LOG
// untangle rows LOG
import cli
import io
import system
import ./comparison { Disagreement }
import ./curves { PositiveOhms }
import ./line_lists { LineList }
import ./logs { CryoLog, Damage, Row }
import ./normal_state { Normal }
import ./old_reader { OldReader }
import ./row_table
import ./settings { Settings }
import ./skips { Selection }
import ./sweep_report { Contents }
import ./transition_table

// Reads a cryostat log, and checks its rows against the old Python reader's.
data Options {
  no_compare: Bool,  // skip the old reader, which takes most of the time
  command: Command,
}

type Command =
  | curves(log: cli.File, CurveOptions)  // print each sweep's resistance curve
  | transitions(log: cli.File, TransitionOptions)  // print each curve's transition as CSV
  | rows(log: cli.File)  // print every row as CSV, with the omitted columns filled in

data CurveOptions {
  threshold: PositiveOhms,  // say where each curve falls below this resistance
  sweeps: SweepOptions,
  summary: Bool,  // leave out the curves' points
}

data TransitionOptions {
  normal: PositiveOhms?,  // take this as every curve's normal resistance
  sweeps: SweepOptions,
}

data SweepOptions {
  settings: Settings,
  skip: List<LineList>,  // leave the rows on these lines out of the measurement, as in 282,400-450
}

Options is cli.Cli { command as "COMMAND" }

CurveOptions is cli.Cli { threshold as "--threshold OHMS" }
TransitionOptions is cli.Cli { normal as "--normal OHMS" }
SweepOptions is cli.Cli { skip as "--skip LINES" }

fn Command.log_file(self) -> cli.File {
  match self {
    :curves(file, _) | :transitions(file, _) | :rows(file) => file
  }
}

table Trouble    | exit_code: u8 {
  damaged_log    | 1
  unreadable     | 2
  readers_differ | 3
  output_lost    | 101
}

type Failure { trouble: Trouble, message: Text }

fn parse(contents: [u8], no_compare: Bool) -> CryoLog {
  if no_compare { logs.parse(contents) } else { comparison.parse_with_both(contents) }
}

fn load(file: cli.File, no_compare: Bool) -> CryoLog {
  contents = io.read(file.path()) catch e { fail Failure { trouble: :unreadable, message: "{e}" } }

  parse(contents, no_compare) catch e {
    fail match e {
      Damage(damage) => Failure { trouble: :damaged_log, message: damage.message() }
      Disagreement(how) => Failure { trouble: :readers_differ, message: how.message() }
    }
  }
}

// A CSV has no place to list an unfinished line.
fn warn_if_unfinished(unfinished_line: Int?) {
  if unfinished_line is some(line) {
    io.print_error("untangle: line {line} is left out, since it has no line ending")
  }
}

// There may be one for every few rows, so they're written at once.
fn warn_of_unused(entries: [Text]) {
  if entries.is_empty() { return }
  io.print_error(entries.map(entry => "untangle: unused, {entry}").join("\n"))
}

spec fn old_reader_gave(rows: [Row]) -> Bool {
  any OldReader.read(_) returned old_rows { comparison.are_same(rows, old_rows) }
}

// The log is read and compared as a whole, and then just the lines that the command names are
// skipped.
spec fn Options.selects(self, selection: Selection) -> Bool {
  any load(_, _) returned log {
    (@no_compare or old_reader_gave(log.rows)) and match @command {
      :curves(_, chosen) => selection.divides(log, chosen.sweeps.skip)
      :transitions(_, chosen) => selection.divides(log, chosen.sweeps.skip)
      :rows(_) => false
    }
  }
}

fn run(options: Options) {
  // Unless the comparison is turned off, only rows that the old reader also gave are reported.
  // Those that are measured are all of them that --skip doesn't name.
  claim before sweep_report.write(selection, _, _) { options.selects(selection) }
  claim before transition_table.write(selection, _, _) { options.selects(selection) }
  claim before row_table.write(rows) { options.no_compare or old_reader_gave(rows) }
  claim before io.with_stdout(_) { options.no_compare or comparison.parse_with_both returned _ }
  claim if succeeds { options.no_compare or comparison.parse_with_both returned _ }

  // A table is never printed without the warnings about its unused rows.
  claim before io.with_stdout(_) {
    every transition_table.write(_, _, _) returned written { warn_of_unused(written.unused) called }
  }

  log = load(options.command.log_file(), options.no_compare)
  output = match options.command {
    :curves(_, chosen) => {
      selection = skips.select(log, chosen.sweeps.skip)
      contents = Contents { threshold: chosen.threshold, shows_points: not chosen.summary }
      sweep_report.write(selection, chosen.sweeps.settings, contents)
    }
    :transitions(_, chosen) => {
      selection = skips.select(log, chosen.sweeps.skip)
      normal = chosen.normal.map(ohms => Normal.given(ohms))
      written = transition_table.write(selection, chosen.sweeps.settings, normal)
      warn_of_unused(written.unused)
      warn_if_unfinished(selection.kept.unfinished_line)
      take written.csv
    }
    :rows(_) => {
      warn_if_unfinished(log.unfinished_line)
      row_table.write(log.rows)
    }
  }

  io.with_stdout(add => add(output)) catch e {
    fail Failure { trouble: :output_lost, message: "the output is incomplete: {e}" }
  }
}

// The shell splits `--skip 2, 3` at its space, and cli would only complain of a second LOG.
fn report_usage(e: cli.Error) -> u8 {
  has_skip = Env.args().any(arg => arg.cut('=').0 == "--skip")
  if e.reason != :too_many or not has_skip { return cli.report(e) }
  cli.report(cli.invalid("untangle", "too many arguments: give one LOG, and no spaces in --skip"))
}

fn main() -> u8 {
  options = cli.read<Options>("untangle") catch e { return report_usage(e) }
  run(options) catch failure {
    return io.report(failure.trouble.exit_code, "untangle: {system.unquoted_line(failure.message)}")
  }

  0
}
