// untangle rows LOG
import cli
import io
import system
import ./comparison { Disagreement }
import ./logs { CryoLog, Damage }
import ./report

// Reads a cryostat log, and checks its rows against the old Python reader's.
data Options { command: Command }

type Command =
  | rows(log: cli.File)  // print every row as CSV, with the omitted columns filled in

Options is cli.Cli { command as "COMMAND" }

table Trouble    | exit_code: u8 {
  damaged_log    | 1
  unreadable     | 2
  readers_differ | 3
  output_lost    | 101
}

type Failure { trouble: Trouble, message: Text }

fn load(file: cli.File) -> CryoLog {
  contents = io.read(file.path()) catch e { fail Failure { trouble: :unreadable, message: "{e}" } }

  comparison.parse_with_both(contents) catch e {
    fail match e {
      Damage(damage) => Failure { trouble: :damaged_log, message: report.damage(damage) }
      Disagreement(how) => Failure { trouble: :readers_differ, message: report.disagreement(how) }
    }
  }
}

fn run(command: Command) {
  output = match command {
    :rows(file) => {
      log = load(file)
      if log.unfinished_line is some(line) {
        io.print_error("untangle: line {line} is left out, since it has no line ending")
      }

      report.rows_as_csv(log.rows)
    }
  }

  io.with_stdout(add => add(output)) catch e {
    fail Failure { trouble: :output_lost, message: "the output is incomplete: {e}" }
  }
}

fn main() -> u8 {
  options = cli.read<Options>("untangle") catch e { return cli.report(e) }
  run(options.command) catch failure {
    return io.report(failure.trouble.exit_code, "untangle: {system.unquoted_line(failure.message)}")
  }

  0
}
