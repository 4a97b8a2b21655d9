import ./settings { Tolerances }

// Makes a curve from each point's swept coordinate and its resistance.
pub fn curve(direction: Direction, values: [(Coordinate, F64)]) -> Curve {
  points = values.map(((coordinate, ohms)) => {
    swing = logs.Pico.from_float(2.0 * ohms, :half_even) else panic("the resistances are small")
    match direction.swept {
      :temperature => Point { temperature: coordinate, field: 0, current: 1, swing, ohms }
      :field => Point { temperature: 2, field: coordinate, current: 1, swing, ohms }
    }
  })

  Curve { direction, current: 1, points }
}

test "a point is midway between its readings" {
  sweep = [
    Row { line: 2, time: 0, temperature: 9, field: 0.1, current: -0.5, voltage: -0.75 },
    Row { line: 3, time: 1, temperature: 8, field: 0.2, current: 0.5, voltage: 1.25 },
    Row { line: 7, time: 2, temperature: 7, field: 0.1, current: -0.5, voltage: 0 },
  ]

  found =
    measure(sweep, :cooling, Settings { tolerances: Tolerances { temperature: 0.5, field: 0.5 } })
  point = Point { temperature: 8.5, field: 0.15, current: 0.5, swing: 2, ohms: 2.0 }
  expect found.curves == [Curve { direction: :cooling, current: 0.5, points: [point] }]
  expect found.unpaired_lines == [7]
}

test "a magnet sweep's steps are judged by the field and its tolerance" {
  row = Row { line: 2, time: 0, temperature: 4, field: 0, current: -1, voltage: -2 }
  sweep = [
    row,
    Row { ..row, line: 3, field: -1, current: 1, voltage: 3 },
    Row { ..row, line: 4, field: -1, voltage: -3 },
  ]
  found =
    measure(sweep, :field_down, Settings { tolerances: Tolerances { temperature: 5, field: 0.5 } })
  point = Point { temperature: 4, field: -1, current: 1, swing: 6, ohms: 3.0 }
  expect found.curves == [Curve { direction: :field_down, current: 1, points: [point] }]
  expect found.unpaired_lines == [2]
}
