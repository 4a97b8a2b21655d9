// The words that `curves` and `transitions` share.
import ./logs { Axis, Level, Row }
import ./number_formats { counted, plain }
import ./sweeps { Direction, Reason }

pub table title(direction: Direction) -> Str {
  :cooling    => "cooling"
  :warming    => "warming"
  :field_down => "field down"
  :field_up   => "field up"
}

table explanation(reason: Reason) -> Str {
  :steady    => "neither temperature nor field moves by its tolerance"
  :both_move => "temperature and field move together"
  :too_short => "too few rows for a sweep"
}

pub table unit(axis: Axis) -> Str {
  :temperature => "K"
  :field       => "T"
}

pub fn with_unit(level: Level, axis: Axis) -> Text { "{plain(level)} {unit(axis)}" }

pub fn line_range(rows: [Row]) -> Text {
  (first, last) = (rows[0].line, rows[rows.size - 1].line)
  if first == last { "line {first}" } else { "lines {first}-{last} ({counted(rows.size, "row")})" }
}

pub fn unused_entry(rows: [Row], reason: Reason) -> Text {
  "{line_range(rows)}: {explanation(reason)}"
}

pub fn skipped_entry(run: [Row]) -> Text { "{line_range(run)}: skipped with --skip" }
