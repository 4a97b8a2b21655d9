// Finds where each sweep begins.
//
// A stretch of rows is named for the first quantity to move by its tolerance. It goes on until that
// quantity turns back by its tolerance, or the other one moves by its own. Unless that happened in
// one jump, the next sweep is under way by then, so the cut is made earlier.
part sweep_rules

import ./logs { Axis, Coordinate, Micro, Row }
import ./settings { Settings, Tolerance, Tolerances }

pub table Direction | swept: Axis  | held: Axis   | is_rising: Bool {
  cooling           | :temperature | :field       | false
  warming           | :temperature | :field       | true
  field_down        | :field       | :temperature | false
  field_up          | :field       | :temperature | true
}

pub type Reason = steady | both_move | too_short
pub type Role = sweep(Direction) | unused(Reason)

// The rows from `start` up to, but not including, `end`.
pub data Stretch { start: Size, end: Size, role: Role }

// Grows as the sweep goes on, whichever way it runs.
fn Direction.progress(self, row: Row) -> Coordinate {
  if @is_rising { row.along(@swept) } else { -row.along(@swept) }
}

// The lowest and highest values that a quantity has had.
data Band { low: Coordinate, high: Coordinate }

fn Band.at(value: Coordinate) -> Band { Band { low: value, high: value } }

fn Band.include(edit self, value: Coordinate) {
  @low = min(@low, value)
  @high = max(@high, value)
}

fn Band.width(self) -> Micro { @high - @low }

spec fn Band.spans(self, rows: [Row], start: Int, end: Int, axis: Axis) -> Bool {
  0 <= start
    and end <= rows.size
    and (every at in start..end { @low <= rows[at].along(axis) <= @high })
    and (any at in start..end { rows[at].along(axis) == @low })
    and (any at in start..end { rows[at].along(axis) == @high })
}

// Whether one step is enough to end a sweep.
fn is_jump(from: Row, to: Row, direction: Direction, tolerances: Tolerances) -> Bool {
  retreat = direction.progress(from) - direction.progress(to)
  drift = (to.along(direction.held) - from.along(direction.held)).abs()
  retreat >= tolerances.along(direction.swept) or drift >= tolerances.along(direction.held)
}

// Walks back from the row that showed the held quantity to have moved, to where it set off. Only
// rows in which the swept quantity stands still are given up. Any others could carry a wobble, on
// top of this sweep's last steps, into the next stretch, and start a sweep there.
fn departure(rows: [Row], start: Size, noticed: Size, direction: Direction) -> Size {
  require start < noticed < rows.size
  claim start < result <= noticed
  claim every at in result..noticed { advance(rows[result - 1], rows[at], direction) == 0 }

  (swept, held) = (direction.swept, direction.held)
  var end = noticed
  while end - 1 > start and rows[end - 1].along(swept) == rows[end - 2].along(swept) {
    (a, b, c) = (rows[end - 2].along(held), rows[end - 1].along(held), rows[end].along(held))
    if not (a < b < c or a > b > c) { break }
    end -= 1
  }

  end
}

fn sweep_end(rows: [Row], start: Size, direction: Direction, tolerances: Tolerances) -> Size {
  require start < rows.size
  claim start < result <= rows.size
  claim on_course(rows, start, result, direction, tolerances)
  claim outlasts_wobbles(rows, start, result, direction, tolerances)

  var held = Band.at(rows[start].along(direction.held)), farthest = start
  for at in start + 1..rows.size {
    invariant start <= farthest < at
    invariant every i in start..at { advance(rows[i], rows[farthest], direction) >= 0 }
    invariant held.spans(rows, start, at, direction.held)
    invariant held.width() < tolerances.along(direction.held)

    if is_jump(rows[at - 1], rows[at], direction, tolerances) { return at }

    retreat = direction.progress(rows[farthest]) - direction.progress(rows[at])
    if retreat >= tolerances.along(direction.swept) { return farthest + 1 }

    // A tie goes to the later row, so that all the readings at the last step stay together.
    if retreat <= 0 { farthest = at }

    held.include(rows[at].along(direction.held))
    if held.width() >= tolerances.along(direction.held) {
      return departure(rows, start, at, direction)
    }
  }

  rows.size
}

fn next_stretch(rows: [Row], start: Size, tolerances: Tolerances) -> Stretch {
  require start < rows.size
  claim result.start == start and is_right(result, rows, tolerances, 0)

  var temperatures = Band.at(rows[start].temperature), fields = Band.at(rows[start].field)
  for at in start + 1..rows.size {
    invariant temperatures.spans(rows, start, at, :temperature)
    invariant fields.spans(rows, start, at, :field)
    invariant temperatures.width() < tolerances.temperature and fields.width() < tolerances.field

    row = rows[at]
    temperatures.include(row.temperature)
    fields.include(row.field)
    temperature_moved = temperatures.width() >= tolerances.temperature
    field_moved = fields.width() >= tolerances.field
    if not temperature_moved and not field_moved { continue }
    if temperature_moved and field_moved {
      return Stretch { start, end: at, role: :unused(:both_move) }
    }

    direction: Direction = if temperature_moved {
      if row.temperature == temperatures.high { :warming } else { :cooling }
    } else {
      if row.field == fields.high { :field_up } else { :field_down }
    }

    // Whatever settled in the pause before this move doesn't count as drift during the sweep.
    end = sweep_end(rows, at - 1, direction, tolerances)
    return Stretch { start, end, role: :sweep(direction) }
  }

  Stretch { start, end: rows.size, role: :unused(:steady) }
}

// Cuts the log into stretches, in order. A sweep of fewer than `min_rows` rows is left unused.
pub fn split(rows: [Row], settings: Settings) -> List<Stretch> {
  // Every row is in exactly one stretch.
  claim every at in 0..rows.size {
    result.count(stretch => stretch.start <= at < stretch.end) == 1
  }

  claim tile(result, rows.size)
  claim every stretch in result {
    is_right(stretch, rows, settings.tolerances, settings.min_rows)
  }

  // A thermometer that only wobbles never gives a temperature sweep.
  claim if temperature_only_wobbles(rows, settings.tolerances.temperature) {
    every stretch in result { stretch.role is not :sweep(:cooling | :warming) }
  }

  var stretches = List<Stretch>(), start: Size = 0
  while start < rows.size {
    // Each stretch begins where the last one ended, so no row is skipped or shared.
    invariant start <= rows.size and start == (stretches.last()?.end else 0)
    invariant every at in 0..rows.size {
      stretches.count(stretch => stretch.start <= at < stretch.end)
        == if at < start { 1 } else { 0 }
    }

    var stretch = next_stretch(rows, start, settings.tolerances)
    if stretch.role is :sweep(_) and stretch.end - start < settings.min_rows {
      stretch.role = :unused(:too_short)
    }

    start = stretch.end
    stretches.push(stretch)
  }

  stretches
}
