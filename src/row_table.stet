// The answer of `rows`: a log's expanded rows, as CSV.
import ./logs { Row }
import ./number_formats { plain }

// An overloaded voltage is an empty cell.
pub fn write(rows: [Row]) -> Text {
  var csv = "line,time_s,temperature_K,field_T,current_A,voltage_V\n"
  for row in rows {
    voltage = row.voltage.map(volts => plain(volts)) else ""
    csv.add("{row.line},{plain(row.time)},{plain(row.temperature)},{plain(row.field)},")
    csv.add("{plain(row.current)},{voltage}\n")
  }

  csv
}
