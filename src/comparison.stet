// Reads a log with both readers, and only passes on what they agree about.
import ./logs { CryoLog, Row }
import ./number_formats { counted }
import ./old_reader { OldReader, OldRow }

pub type Disagreement =
  | row(line: Int, old_row: OldRow)
  | row_count(new_count: Int, old_count: Int)
  | refusal(new_line: Int?, old_line: Int?)  // Where each found damage, if it did.

fn verdict(refused_line: Int?) -> Text {
  if refused_line is some(line) { "refuses line {line}" } else { "accepts the log" }
}

pub fn Disagreement.message(self) -> Text {
  detail = match self {
    :row(line, row) => {
      voltage = row.voltage.map(volts => "{volts}") else "OVER"
      "the old one reads line {line} as "
        + "t={row.time} T={row.temperature} B={row.field} I={row.current} V={voltage}"
    }
    :row_count(new_count, old_count) =>
      "the new one finds {counted(new_count, "row")}, and the old one {old_count}"
    :refusal(new_line, old_line) =>
      "the new one {verdict(new_line)}, and the old one {verdict(old_line)}"
  }

  "the readers disagree: {detail}"
}

// The old reader rounds each number to the nearest float. No two numbers of 15 digits share one, so
// this comparison needs no tolerance.
fn nearest_float<D: Decimal>(number: D) -> F64 { F64.from_decimal(number.units, -D.places) }

fn as_old_row(row: Row) -> OldRow {
  OldRow {
    time: nearest_float(row.time),
    temperature: nearest_float(row.temperature),
    field: nearest_float(row.field),
    current: nearest_float(row.current),
    voltage: row.voltage.map(volts => nearest_float(volts)),
  }
}

pub spec fn are_same(rows: [Row], old_rows: [OldRow]) -> Bool {
  rows.size == old_rows.size and every i in 0..rows.size { as_old_row(rows[i]) == old_rows[i] }
}

fn find_disagreement(rows: [Row], old_rows: [OldRow]) -> Disagreement? {
  claim (result is none) == are_same(rows, old_rows)

  if rows.size != old_rows.size { return :row_count(rows.size, old_rows.size) }
  for i, row in rows {
    if as_old_row(row) != old_rows[i] { return :row(row.line, old_rows[i]) }
  }

  none
}

fn line_refused_by_old_reader(contents: [u8]) -> Int? {
  _ = OldReader.read(contents) catch refused { return refused.line }
  none
}

// Fails with the Damage if both readers refuse the same line, and with a Disagreement if they
// differ in any way.
pub fn parse_with_both(contents: [u8]) -> CryoLog {
  claim if succeeds {
    logs.parse(contents) returns parsed
      and result == parsed
      and any OldReader.read(given) returned old_rows {
        given == contents and are_same(result.rows, old_rows)
      }
  }

  // Readers that agree are never refused.
  claim if logs.parse(contents) returns parsed {
    every OldReader.read(_) returned old_rows {
      if are_same(parsed.rows, old_rows) { succeeds }
    }
  }

  log = logs.parse(contents) catch damage {
    old_line = line_refused_by_old_reader(contents)
    if old_line == damage.line { fail damage }
    fail Disagreement.refusal(damage.line, old_line)
  }

  old_rows = OldReader.read(contents) catch refused {
    fail Disagreement.refusal(none, refused.line)
  }

  if find_disagreement(log.rows, old_rows) is some(disagreement) { fail disagreement }
  log
}
