// The text of a log's rows, and of what can go wrong in reading them.
import printf
import ./comparison { Disagreement }
import ./logs { Damage, Row }

pub fn plain<D: Decimal>(number: D) -> Text { number.text().without_trailing_zeros() }

pub fn scientific(ohms: F64) -> Text { printf.format_double(ohms, 'e', 6) }

// Unlike `with_noun`, this adds no commas, which the numbers beside it don't have either.
pub fn counted(count: Int, noun: Str) -> Text {
  if count == 1 { "1 {noun}" } else { "{count} {noun}s" }
}

// An overloaded voltage is an empty cell.
pub fn rows_as_csv(rows: [Row]) -> Text {
  var csv = "line,time_s,temperature_K,field_T,current_A,voltage_V\n"
  for row in rows {
    voltage = row.voltage.map(volts => plain(volts)) else ""
    csv.add("{row.line},{plain(row.time)},{plain(row.temperature)},{plain(row.field)},")
    csv.add("{plain(row.current)},{voltage}\n")
  }

  csv
}

pub fn damage(found: Damage) -> Text { "line {found.line}: {found.problem.message}" }

fn verdict(refused_line: Int?) -> Text {
  if refused_line is some(line) { "refuses line {line}" } else { "accepts the log" }
}

pub fn disagreement(how: Disagreement) -> Text {
  detail = match how {
    :row(line, row) => {
      voltage = row.voltage.map(volts => "{volts}") else "OVER"
      "the old one reads line {line} as "
        + "t={row.time} T={row.temperature} B={row.field} I={row.current} V={voltage}"
    }
    :row_count(new_count, old_count) =>
      "the new one finds {counted(new_count, "row")}, and the old one {old_count}"
    :refusal(new_line, old_line) =>
      "the new one {verdict(new_line)}, and the old one {verdict(old_line)}"
  }

  "the readers disagree: {detail}"
}
