const tolerances = Tolerances { temperature: 1, field: 1 }

// Makes a curve from each point's swept level and its resistance.
fn curve(direction: Direction, values: [(Level, F64)]) -> Curve {
  points = values.map(((level, ohms)) => {
    swing = logs.Pico.from_float(2.0 * ohms, :half_even) else panic("the resistances are small")
    match direction.swept {
      :temperature => Point { temperature: level, field: 0, current: 1, swing, ohms }
      :field => Point { temperature: 2, field: level, current: 1, swing, ohms }
    }
  })

  Curve { direction, current: 1, points }
}

fn falls_at(level: Level) -> Crossing { Crossing { level, falls: true, hole: none } }
fn rises_at(level: Level) -> Crossing { Crossing { level, falls: false, hole: none } }

test "a point is midway between its readings" {
  sweep = [
    Row { line: 2, time: 0, temperature: 9, field: 0.1, current: -0.5, voltage: -0.75 },
    Row { line: 3, time: 1, temperature: 8, field: 0.2, current: 0.5, voltage: 1.25 },
    Row { line: 7, time: 2, temperature: 7, field: 0.1, current: -0.5, voltage: 0 },
  ]

  found =
    measure(sweep, :cooling, Settings { tolerances: Tolerances { temperature: 0.5, field: 0.5 } })
  point = Point { temperature: 8.5, field: 0.15, current: 0.5, swing: 2, ohms: 2.0 }
  expect found.curves == [Curve { direction: :cooling, current: 0.5, points: [point] }]
  expect found.unpaired_lines == [7]
}

test "a magnet sweep's steps are judged by the field and its tolerance" {
  row = Row { line: 2, time: 0, temperature: 4, field: 0, current: -1, voltage: -2 }
  sweep = [
    row,
    Row { ..row, line: 3, field: -1, current: 1, voltage: 3 },
    Row { ..row, line: 4, field: -1, voltage: -3 },
  ]
  found =
    measure(sweep, :field_down, Settings { tolerances: Tolerances { temperature: 5, field: 0.5 } })
  point = Point { temperature: 4, field: -1, current: 1, swing: 6, ohms: 3.0 }
  expect found.curves == [Curve { direction: :field_down, current: 1, points: [point] }]
  expect found.unpaired_lines == [2]
}

test "cooling and warming through a transition give the same temperature" {
  expect curve(:cooling, [(9, 4.0), (8, 4.0), (7, 0.0)]).crossings(1.0, tolerances)
    == [falls_at(7.25)]
  expect curve(:warming, [(7, 0.0), (8, 4.0), (9, 4.0)]).crossings(1.0, tolerances)
    == [falls_at(7.25)]
}

test "a crossing is rounded to the nearest millionth" {
  expect curve(:cooling, [(9, 3.0), (8, 0.0)]).crossings(1.0, tolerances) == [falls_at(8.333333)]
}

test "a point that's exactly at the threshold isn't below it" {
  expect curve(:cooling, [(9, 4.0), (8, 1.0)]).crossings(1.0, tolerances).is_empty()
  expect curve(:cooling, [(9, 4.0), (8, 1.0), (7, 1.0), (6, 0.0)]).crossings(1.0, tolerances)
    == [falls_at(7)]
}

test "a curve that stays on one side has no crossing" {
  expect curve(each(Direction.all), []).crossings(1.0, tolerances).is_empty()
  expect curve(:cooling, [(9, 0.5), (8, -0.1)]).crossings(1.0, tolerances).is_empty()
}

test "every crossing of a noisy curve is given, warmest first" {
  expect curve(:warming, [(6, 0.0), (7, 2.0), (8, 0.0), (9, 2.0)]).crossings(1.0, tolerances)
    == [falls_at(8.5), rises_at(7.5), falls_at(6.5)]
}

test "a magnet sweep is read from its stronger field, of either sign" {
  expect curve(:field_up, [(0, 0.0), (2, 4.0)]).crossings(1.0, tolerances) == [falls_at(0.5)]
  expect curve(:field_down, [(0, 0.0), (-2, 4.0)]).crossings(1.0, tolerances) == [falls_at(-0.5)]
  expect curve(:field_up, [(-2, 4.0), (0, 0.0), (2, 4.0)]).crossings(1.0, tolerances)
    == [falls_at(-0.5), rises_at(0.5)]
}

fn holes_of(values: [(Level, F64)]) -> List<Hole> {
  curve(:cooling, values).crossings(1.0, tolerances).filter_map(crossing => crossing.hole)
}

test "a hole is at least the tolerance, and more than five times the smaller middle distance" {
  expect holes_of([(8.1, 2.0), (8, 2.0), (7, 0.0)]) == [Hole { low: 7, high: 8 }]
  expect holes_of([(8.1, 2.0), (8, 2.0), (7.000001, 0.0)]).is_empty()
  expect holes_of([(8.2, 2.0), (8, 2.0), (7, 0.0)]).is_empty()
  expect holes_of([(8.2, 2.0), (8, 2.0), (6.999999, 0.0)]) == [Hole { low: 6.999999, high: 8 }]
  expect holes_of([(100, 2.0), (1, 0.0)]).is_empty()
}

test "a crossing on the edge of a hole is marked only if its own points are the hole's" {
  expect curve(:cooling, [(20, 2.0), (10, 1.0), (9, 0.0)]).crossings(1.0, tolerances)
    == [falls_at(10)]
  expect curve(:cooling, [(11, 2.0), (10, 1.0), (0, 0.0)]).crossings(1.0, tolerances)
    == [Crossing { ..falls_at(10), hole: Hole { low: 0, high: 10 } }]
}

test "any readings and any threshold give crossings that fall and rise in turn" (
  readings: List<(Level, Signal, Signal, Signal)>,
  threshold: Threshold,
) {
  var sweep = List<Row>()
  for (temperature, current, forward, reversed) in readings {
    row = Row { line: 0, time: 0, temperature, field: 0, current, voltage: forward }
    sweep.extend([row, Row { ..row, current: -current, voltage: reversed }])
  }

  for measured in measure(sweep, :cooling, Settings { tolerances }).curves {
    found = measured.crossings(threshold, tolerances)
    for at in 1..found.size { expect found[at].falls != found[at - 1].falls }
  }
}
