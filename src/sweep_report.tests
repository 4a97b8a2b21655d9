import ./logs { CryoLog, Coordinate, Micro, Milli, Pico, Row, Seconds }
import ./sample_rows { pairs_along, ramp }
import ./sweeps { Direction }

const unit_tolerances = Tolerances { temperature: 1, field: 1 }
const summary = Contents { threshold: 1.0, shows_points: false }
const with_points = Contents { ..summary, shows_points: true }

fn whole(rows: [Row]) -> Selection { Selection { kept: CryoLog { rows, unfinished_line: none } } }

fn cooling_through(resistances: [Micro]) -> List<Curve> {
  rows = pairs_along(:temperature, ramp(9, -1, resistances))
  curves.measure(rows, :cooling, Settings { tolerances: unit_tolerances }).curves
}

expect verdicts(cooling_through([]), 1.0, unit_tolerances) == ["has no paired readings"]

expect verdicts(cooling_through([2, 1]), 1.0, unit_tolerances)
  == ["is never below 1 ohm where it has pairs, from 9 K to 8 K"]

expect verdicts(cooling_through([0, 2, 0]), 1.0, unit_tolerances)
  == ["rises to 1 ohm at 8.5 K, then falls below 1 ohm at 7.5 K"]

// Reads the lines that a heading names, as in "# Unused, lines 7-8 (2 rows): ...".
fn named_lines(heading: Str) -> List<Int> {
  (_, some(rest)) = heading.cut_text(", line") else panic("a heading names its lines")
  (first, last) = (rest.split(' ').get(1) else panic("they come next")).trim_suffix(":").cut('-')
  (some(low), some(high)) = (first.to_int(), (last else first).to_int()) else panic("as numbers")
  List.filled_by(high - low + 1, offset => low + offset)
}

type Few = Int where 1 <= it <= 4
type Step = Int where -2 <= it <= 2

test "the printed report names every row exactly once" (
  steps: List<(Step, Step, Step)>,
  min_rows: Few,
  is_cut_short: Bool,
) {
  var rows = List<Row>(), temperature: Coordinate = 0, field: Coordinate = 0
  for line, (warming, ramping, amperes) in steps {
    temperature += Micro(warming)
    field += Micro(ramping / 2)
    rows.push(Row { line, time: 0, temperature, field, current: Pico(amperes), voltage: 0 })
  }

  kept = CryoLog { rows, unfinished_line: if is_cut_short { steps.size } else { none } }
  tolerances = Tolerances { temperature: 2, field: 1 }
  printed = write(Selection { kept }, Settings { tolerances, min_rows }, with_points).lines()

  headings = printed.filter(line => line.starts_with("# Sweep") or line.starts_with("# Unused"))
  row_count = steps.size + if is_cut_short { 1 } else { 0 }
  expect headings.flat_map(line => named_lines(line)) == List.filled_by(row_count, line => line)
}

// The two coordinates in a line such as "cooling from 9 K to 7 K at 0 T".
fn named_span(line: Str) -> (F64, F64)? {
  (_, rest) = line.cut_text(" from ")
  [from, _, "to", to, ..] = (try rest).words().list() else return none
  (try from.to_float(), try to.to_float())
}

type Reading = taken | overloaded | source_off | not_reversed

test "whichever readings are lost, always and never are true of the sample" (
  steps: List<Reading>,
  direction: Direction,
  transition_step: u8,
) {
  // The sample has 2 ohms from this coordinate up, and none below it.
  normal_from = Int(transition_step) % (steps.size + 1)
  var points =
    ramp(0, 1, List.filled_by(steps.size, at => Micro(if at >= normal_from { 2 } else { 0 })))
  if not direction.is_rising { points.reverse() }

  var rows = pairs_along(direction.swept, points)
  for at, reading in steps {
    (forward, reversed) = (rows[2 * at], rows[2 * at + 1])
    rows[2 * at + 1] = match reading {
      :taken => reversed
      :overloaded => Row { ..reversed, voltage: none }
      :source_off => Row { ..reversed, current: 0, voltage: 0 }
      :not_reversed => forward
    }
  }

  settings = Settings { tolerances: unit_tolerances, min_rows: 1 }
  printed = write(whole(rows), settings, summary)
  [title_line, verdict, ..] = printed.lines() else return  // An empty log has just the totals.

  // A verdict that names no span of its own speaks for the heading's.
  (from, to) = named_span(verdict) else named_span(title_line) else return
  if verdict.contains("always below") { expect max(from, to) < F64(normal_from) }
  if verdict.contains("never below") { expect min(from, to) >= F64(normal_from) }
}

// Some of these are exactly five times another, and some are just over that.
table Stride | size: Int {
  still      | 0
  one        | 1
  two        | 2
  five       | 5
  six        | 6
  ten        | 10
  eleven     | 11
  far        | 60
}

type Whole = Int where 1 <= it <= 7

test "a crossing is marked just when its two points have a hole between them" (
  strides: List<(Stride, Bool)>,
  direction: Direction,
  tolerance: Whole,
) {
  var coordinates: List<Int> = [0], is_normal: List<Bool> = [true]
  for (stride, normal) in strides {
    coordinates.push(coordinates[coordinates.size - 1] + stride.size)
    is_normal.push(normal)
  }

  if coordinates[coordinates.size - 1] < tolerance { return }  // That's no sweep.

  var rows = pairs_along(direction.swept, List.filled_by(coordinates.size, at => {
    (Coordinate(Micro(coordinates[at])), Micro(if is_normal[at] { 2 } else { 0 }))
  }))

  // What each crossing should have in parentheses, from the highest down.
  distances = strides.map(((stride, _)) => stride.size)
  unit = if direction.swept == :temperature { "K" } else { "T" }
  var marks = List<Text?>()
  for at, distance in reverse distances {
    if is_normal[at] == is_normal[at + 1] { continue }
    is_wide = 2 * distances.count(other => distance > 5 * other) >= distances.size
    mark = "no points from {coordinates[at]} {unit} to {coordinates[at + 1]} {unit})"
    marks.push(if is_wide and distance >= tolerance { mark } else { none })
  }

  if not direction.is_rising { rows.reverse() }
  tolerances = match direction.swept {
    :temperature => Tolerances { temperature: Micro(tolerance), field: 100 }
    :field => Tolerances { temperature: 100, field: Micro(tolerance) }
  }

  settings = Settings { tolerances, min_rows: 1 }
  verdict = write(whole(rows), settings, summary).lines()[1]
  phrases = verdict.split_text(", then ").filter(phrase => phrase.contains(" ohm at "))
  expect phrases.map(phrase => phrase.cut('(').1.map(mark => "{mark}")) == marks
}

// The clock may also have been set back.
table Delay    | millis: Int | is_long: Bool {
  short        | 1000        | false
  longest      | 300_000     | false
  too_long     | 300_001     | true
  back         | -300_000    | false
  too_far_back | -300_001    | true
}

test "a stray voltage that changes during long waits spoils no point" (steps: List<(Delay, Bool)>) {
  // The sample always has 2 ohms.
  var rows = List<Row>(), time: Seconds = 0, stray: Pico = 0
  for line, (delay, is_forward) in steps {
    time += Milli.units(delay.millis)
    if delay.is_long { stray += 0.001 }
    current = Pico(if is_forward { 1 } else { -1 })
    voltage = current * 2 + stray
    rows.push(Row { line, time, temperature: Micro(line), field: 0, current, voltage })
  }

  settings = Settings { tolerances: unit_tolerances, min_rows: 1, max_wait: 300 }
  printed = write(whole(rows), settings, with_points).lines()
  points = printed.filter(line => line.starts_with(" "))
  expect points.all(point => point.ends_with(" 2.000000e+00"))

  // A reversal within the longest wait is enough for a point.
  has_pair = List
    .filled_by(steps.size, at => at)
    .any(at => at > 0 and not steps[at].0.is_long and steps[at].1 != steps[at - 1].1)
  expect has_pair == not points.is_empty()
}

type Tenths = Int where -8 <= it <= 8

test "a curve is marked just when it's always below the threshold and reaches minus it" (
  resistances: List<Tenths>,
  limit: Whole,
  direction: Direction,
) {
  // At 3 mA, few of these resistances are exact as floats.
  points = ramp(0, 1, resistances.map(tenths => Micro(tenths).div(10, :half_even)))
  var rows = pairs_along(direction.swept, points, amperes: 0.003)
  if not direction.is_rising { rows.reverse() }
  found = curves.measure(rows, direction, Settings { tolerances: unit_tolerances }).curves
  verdict = verdicts(found, F64(limit) / 10.0, unit_tolerances)[0]

  is_always_below = not resistances.is_empty() and resistances.all(tenths => tenths < limit)
  is_marked = is_always_below and resistances.any(tenths => tenths <= -limit)
  expect verdict.starts_with("is always below") == is_always_below
  expect verdict.contains("leads") == is_marked
  expect verdict.ends_with(" (but reaches -0.{limit} ohm, so check the leads)") == is_marked
}
