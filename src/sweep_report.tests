import ./curves { Point }
import ./logs { Micro, Pico }

fn cooling_through(resistances: [F64]) -> Curve {
  var points = List<Point>()
  for at, ohms in resistances {
    points.push(Point { temperature: Micro(9 - at), field: 0, current: 1, ohms })
  }

  Curve { direction: :cooling, points, unpaired_lines: [] }
}

expect transition(cooling_through([]), 1.0) == "has no paired readings"
expect transition(cooling_through([2.0, 1.0]), 1.0) == "is never below 1 ohm"

expect transition(cooling_through([0.0, 2.0, 0.0]), 1.0)
  == "rises to 1 ohm at 8.5 K, then falls below 1 ohm at 7.5 K"

// Reads the lines that a heading names, as in "# Unused, lines 7-8 (2 rows): ...".
fn named_lines(heading: Str) -> List<Int> {
  (_, some(rest)) = heading.cut_text(", line") else panic("a heading names its lines")
  (first, last) = (rest.split(' ').get(1) else panic("they come next")).trim_suffix(":").cut('-')
  (some(low), some(high)) = (first.to_int(), (last else first).to_int()) else panic("as numbers")
  List.filled_by(high - low + 1, offset => low + offset)
}

type Step = Int where -2 <= it <= 2

test "the printed report names every row exactly once" (
  steps: List<(Step, Step, Step)>,
  min_rows: Step,
  is_cut_short: Bool,
) {
  var rows = List<Row>(), temperature: Level = 0, field: Level = 0
  for line, (warming, ramping, amperes) in steps {
    temperature += Micro(warming)
    field += Micro(ramping / 2)
    rows.push(Row { line, time: 0, temperature, field, current: Pico(amperes), voltage: 0 })
  }

  log = CryoLog { rows, unfinished_line: if is_cut_short { steps.size } else { none } }
  tolerances = Tolerances { temperature: 2, field: 1 }
  printed = write(log, Request { threshold: 1.0, tolerances, min_rows, shows_points: true }).lines()
  headings = printed.filter(line => line.starts_with("# Sweep") or line.starts_with("# Unused"))
  row_count = steps.size + if is_cut_short { 1 } else { 0 }
  expect headings.flat_map(line => named_lines(line)) == List.filled_by(row_count, line => line)
}
