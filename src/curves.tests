import ./sample_rows { pairs_along }
import ./settings { Tolerances }

// Measures a curve from each point's swept coordinate and its resistance. The held quantity is 0.
pub fn curve(direction: Direction, points: [(Coordinate, Micro)]) -> Curve {
  if points.is_empty() { return Curve { direction, current: 1, points: [] } }
  settings = Settings { tolerances: Tolerances { temperature: 1, field: 1 } }
  measure(pairs_along(direction.swept, points), direction, settings).curves[0]
}

test "a point is midway between its readings" {
  sweep = [
    Row { line: 2, time: 0, temperature: 9, field: 0.1, current: -0.5, voltage: -0.75 },
    Row { line: 3, time: 1, temperature: 8, field: 0.2, current: 0.5, voltage: 1.25 },
    Row { line: 7, time: 2, temperature: 7, field: 0.1, current: -0.5, voltage: 0 },
  ]

  found =
    measure(sweep, :cooling, Settings { tolerances: Tolerances { temperature: 0.5, field: 0.5 } })
  point = Point { temperature: 8.5, field: 0.15, current: 0.5, swing: 2, ohms: 2.0 }
  expect found.curves == [Curve { direction: :cooling, current: 0.5, points: [point] }]
  expect found.unpaired_lines == [7]
}

test "a magnet sweep's steps are judged by the field and its tolerance" {
  row = Row { line: 2, time: 0, temperature: 4, field: 0, current: -1, voltage: -2 }
  sweep = [
    row,
    Row { ..row, line: 3, field: -1, current: 1, voltage: 3 },
    Row { ..row, line: 4, field: -1, voltage: -3 },
  ]
  found =
    measure(sweep, :field_down, Settings { tolerances: Tolerances { temperature: 5, field: 0.5 } })
  point = Point { temperature: 4, field: -1, current: 1, swing: 6, ohms: 3.0 }
  expect found.curves == [Curve { direction: :field_down, current: 1, points: [point] }]
  expect found.unpaired_lines == [2]
}
