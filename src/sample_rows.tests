// Makes a log's rows from the resistances that they should give. Their lines and times are all 0.
import ./logs { Axis, Coordinate, Micro, Pico, Row, Signal }

// A forward and a reversed reading, with no stray voltage.
pub fn pair(
  kelvins: Coordinate,
  ohms: Micro,
  teslas: Coordinate = 0,
  amperes: Signal = 0.001,
) -> List<Row> {
  volts = Pico.units(amperes.units * ohms.units / 1_000_000)
  row = Row {
    line: 0,
    time: 0,
    temperature: kelvins,
    field: teslas,
    current: amperes,
    voltage: volts,
  }

  [row, Row { ..row, current: -amperes, voltage: -volts }]
}

// A pair for each point, which is a coordinate along the swept axis and a resistance.
pub fn pairs_along(
  swept: Axis,
  points: [(Coordinate, Micro)],
  held: Coordinate = 0,
  amperes: Signal = 0.001,
) -> List<Row> {
  points.flat_map(((coordinate, ohms)) => match swept {
    :temperature => pair(coordinate, ohms, held, amperes)
    :field => pair(held, ohms, coordinate, amperes)
  })
}

// Points with these resistances, evenly spaced.
pub fn ramp(from: Coordinate, step: Micro, resistances: [Micro]) -> List<(Coordinate, Micro)> {
  List.filled_by(resistances.size, at => (Coordinate(from + step * at), resistances[at]))
}
