// The text that the commands print.
import ./logs { Row }

fn plain<D: Decimal>(number: D) -> Text { number.text().without_trailing_zeros() }

// An overloaded voltage is an empty cell.
pub fn rows_as_csv(rows: [Row]) -> Text {
  var csv = "line,time_s,temperature_K,field_T,current_A,voltage_V\n"
  for row in rows {
    voltage = row.voltage.map(volts => plain(volts)) else ""
    csv.add("{row.line},{plain(row.time)},{plain(row.temperature)},{plain(row.field)},")
    csv.add("{plain(row.current)},{voltage}\n")
  }

  csv
}
