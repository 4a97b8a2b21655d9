// The words that `curves` and `transitions` share.
import ./logs { Axis, Coordinate, Row }
import ./number_formats { counted, plain }
import ./outline { Cause, Unused }
import ./sweeps { Direction }

pub table title(direction: Direction) -> Str {
  :cooling    => "cooling"
  :warming    => "warming"
  :field_down => "field down"
  :field_up   => "field up"
}

pub table unit(axis: Axis) -> Str {
  :temperature => "K"
  :field       => "T"
}

pub fn with_unit(coordinate: Coordinate, axis: Axis) -> Text { "{plain(coordinate)} {unit(axis)}" }

pub fn line_range(rows: [Row]) -> Text {
  (first, last) = (rows[0].line, rows[rows.size - 1].line)
  if first == last { "line {first}" } else { "lines {first}-{last} ({counted(rows.size, "row")})" }
}

table explanation(cause: Cause) -> Str {
  :no_sweep(:steady)    => "neither temperature nor field moves by its tolerance"
  :no_sweep(:both_move) => "temperature and field move together"
  :no_sweep(:too_short) => "too few rows for a sweep"
  :skipped              => "skipped with --skip"
}

pub fn unused_entry(unused: Unused) -> Text {
  "{line_range(unused.rows)}: {explanation(unused.cause)}"
}
