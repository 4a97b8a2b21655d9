// Makes rows and logs for tests, from the resistances that they should give.
import ./logs { Axis, Coordinate, Micro, Pico, Row, Signal }

// A forward and a reversed reading, with no stray voltage. Their lines and times are 0.
pub fn pair(
  kelvins: Coordinate,
  ohms: Micro,
  teslas: Coordinate = 0,
  amperes: Signal = 0.001,
) -> List<Row> {
  volts = Pico.units(amperes.units * ohms.units / 1_000_000)
  row = Row {
    line: 0,
    time: 0,
    temperature: kelvins,
    field: teslas,
    current: amperes,
    voltage: volts,
  }

  [row, Row { ..row, current: -amperes, voltage: -volts }]
}

// A pair for each point, which is a coordinate along the swept axis and a resistance.
pub fn pairs_along(
  swept: Axis,
  points: [(Coordinate, Micro)],
  held: Coordinate = 0,
  amperes: Signal = 0.001,
) -> List<Row> {
  points.flat_map(((coordinate, ohms)) => match swept {
    :temperature => pair(coordinate, ohms, held, amperes)
    :field => pair(held, ohms, coordinate, amperes)
  })
}

// Points with these resistances, evenly spaced.
pub fn ramp(from: Coordinate, step: Micro, resistances: [Micro]) -> List<(Coordinate, Micro)> {
  List.filled_by(resistances.size, at => (Coordinate(from + step * at), resistances[at]))
}

// Takes a pair from each curve in turn. They all have as many pairs.
pub fn in_turn(curves: [List<Row>]) -> List<Row> {
  var rows = List<Row>()
  for at in 0..curves[0].size by 2 {
    for curve in curves { rows.extend(curve[at..at + 2]) }
  }

  rows
}

pub fn overloaded(rows: [Row]) -> List<Row> { rows.map(row => Row { ..row, voltage: none }) }

// Writes the rows a second apart from line 2 on, with a stray voltage added to each. Like the old
// module, it omits the columns that haven't changed.
pub fn log_of(rows: [Row], stray: Pico = 0) -> Text {
  var log = "CRYOLOG 1\n", previous = List<Text>()
  for seconds, row in rows {
    voltage = row.voltage.map(volts => "{volts + stray}") else "OVER"
    cells = "t={seconds} T={row.temperature} B={row.field} I={row.current} V={voltage}".split(' ')
      .map(cell => "{cell}")
    log.add(cells.filter(cell => not previous.has(cell)).join(" ") + "\n")
    previous = cells
  }

  log
}
