import ./curves { curve }
import ./logs { Row, Signal }
import ./settings { Settings }
import ./sweeps { Direction }

const tolerances = Tolerances { temperature: 1, field: 1 }

fn falls_at(coordinate: Coordinate) -> Crossing { Crossing { coordinate, falls: true, hole: none } }

fn rises_at(coordinate: Coordinate) -> Crossing {
  Crossing { coordinate, falls: false, hole: none }
}

test "cooling and warming through a transition give the same temperature" {
  expect find(curve(:cooling, [(9, 4.0), (8, 4.0), (7, 0.0)]), 1.0, tolerances) == [falls_at(7.25)]
  expect find(curve(:warming, [(7, 0.0), (8, 4.0), (9, 4.0)]), 1.0, tolerances) == [falls_at(7.25)]
}

test "a crossing is rounded to the nearest millionth" {
  expect find(curve(:cooling, [(9, 3.0), (8, 0.0)]), 1.0, tolerances) == [falls_at(8.333333)]
}

test "a point that's exactly at the threshold isn't below it" {
  expect find(curve(:cooling, [(9, 4.0), (8, 1.0)]), 1.0, tolerances).is_empty()
  expect find(curve(:cooling, [(9, 4.0), (8, 1.0), (7, 1.0), (6, 0.0)]), 1.0, tolerances)
    == [falls_at(7)]
}

test "a curve that stays on one side has no crossing" {
  expect find(curve(each(Direction.all), []), 1.0, tolerances).is_empty()
  expect find(curve(:cooling, [(9, 0.5), (8, -0.1)]), 1.0, tolerances).is_empty()
}

test "every crossing of a noisy curve is given, warmest first" {
  expect find(curve(:warming, [(6, 0.0), (7, 2.0), (8, 0.0), (9, 2.0)]), 1.0, tolerances)
    == [falls_at(8.5), rises_at(7.5), falls_at(6.5)]
}

test "a magnet sweep is read from its stronger field, of either sign" {
  expect find(curve(:field_up, [(0, 0.0), (2, 4.0)]), 1.0, tolerances) == [falls_at(0.5)]
  expect find(curve(:field_down, [(0, 0.0), (-2, 4.0)]), 1.0, tolerances) == [falls_at(-0.5)]
  expect find(curve(:field_up, [(-2, 4.0), (0, 0.0), (2, 4.0)]), 1.0, tolerances)
    == [falls_at(-0.5), rises_at(0.5)]
}

fn holes_of(values: [(Coordinate, Micro)]) -> List<Hole> {
  find(curve(:cooling, values), 1.0, tolerances).filter_map(crossing => crossing.hole)
}

test "a hole is at least the tolerance, and more than five times the smaller middle distance" {
  expect holes_of([(8.1, 2.0), (8, 2.0), (7, 0.0)]) == [Hole { low: 7, high: 8 }]
  expect holes_of([(8.1, 2.0), (8, 2.0), (7.000001, 0.0)]).is_empty()
  expect holes_of([(8.2, 2.0), (8, 2.0), (7, 0.0)]).is_empty()
  expect holes_of([(8.2, 2.0), (8, 2.0), (6.999999, 0.0)]) == [Hole { low: 6.999999, high: 8 }]
  expect holes_of([(100, 2.0), (1, 0.0)]).is_empty()
}

test "a crossing on the edge of a hole is marked only if its own points are the hole's" {
  expect find(curve(:cooling, [(20, 2.0), (10, 1.0), (9, 0.0)]), 1.0, tolerances) == [falls_at(10)]
  expect find(curve(:cooling, [(11, 2.0), (10, 1.0), (0, 0.0)]), 1.0, tolerances)
    == [Crossing { ..falls_at(10), hole: Hole { low: 0, high: 10 } }]
}

test "any readings and any threshold give crossings that fall and rise in turn" (
  readings: List<(Coordinate, Signal, Signal, Signal)>,
  threshold: PositiveOhms,
) {
  var sweep = List<Row>()
  for (temperature, current, forward, reversed) in readings {
    row = Row { line: 0, time: 0, temperature, field: 0, current, voltage: forward }
    sweep.extend([row, Row { ..row, current: -current, voltage: reversed }])
  }

  for measured in curves.measure(sweep, :cooling, Settings { tolerances }).curves {
    found = find(measured, threshold, tolerances)
    for at in 1..found.size { expect found[at].falls != found[at - 1].falls }
  }
}
