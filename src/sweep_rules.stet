// The terms that the claims about sweeps use. They share no helper with the code that they judge.
part of sweeps

// How far the swept quantity has gone the sweep's way between two rows, in millionths.
spec fn advance(from: Row, to: Row, direction: Direction) -> Int {
  match direction {
    :cooling => from.temperature.units - to.temperature.units
    :warming => to.temperature.units - from.temperature.units
    :field_down => from.field.units - to.field.units
    :field_up => to.field.units - from.field.units
  }
}

// Whether the change between two rows reaches the tolerance, in this direction.
spec fn moves(from: Row, to: Row, direction: Direction, tolerances: Tolerances) -> Bool {
  advance(from, to, direction) >= match direction {
    :cooling | :warming => tolerances.temperature.units
    :field_down | :field_up => tolerances.field.units
  }
}

spec fn only_moves(from: Row, to: Row, allowed: Direction?, tolerances: Tolerances) -> Bool {
  (allowed == :cooling or not moves(from, to, :cooling, tolerances))
    and (allowed == :warming or not moves(from, to, :warming, tolerances))
    and (allowed == :field_down or not moves(from, to, :field_down, tolerances))
    and (allowed == :field_up or not moves(from, to, :field_up, tolerances))
}

// Between any two of these rows, each change but the allowed one is a wobble under its tolerance.
spec fn on_course(
  rows: [Row],
  start: Int,
  end: Int,
  allowed: Direction?,
  tolerances: Tolerances,
) -> Bool {
  0 <= start and end <= rows.size and every later in start..end {
    every earlier in start..later { only_moves(rows[earlier], rows[later], allowed, tolerances) }
  }
}

// The sweep takes in each row that goes farther than all before it, and the log's last row, as long
// as only wobbles come between.
spec fn outlasts_wobbles(
  rows: [Row],
  start: Int,
  end: Int,
  direction: Direction,
  tolerances: Tolerances,
) -> Bool {
  0 <= start and every later in end..rows.size {
    if later >= 0 and on_course(rows, start, later + 1, direction, tolerances) {
      later < rows.size - 1
        and any earlier in start..later { advance(rows[earlier], rows[later], direction) <= 0 }
    }
  }
}

spec fn travels(
  rows: [Row],
  start: Int,
  end: Int,
  direction: Direction,
  tolerances: Tolerances,
) -> Bool {
  0 <= start and end <= rows.size and any later in start..end {
    any earlier in start..later { moves(rows[earlier], rows[later], direction, tolerances) }
  }
}

// The sweep's opening pause ends at the row `from`. Nothing has moved by its tolerance until then,
// and the next row shows the sweep's own move and no other.
spec fn sets_off(
  rows: [Row],
  start: Int,
  from: Int,
  direction: Direction,
  tolerances: Tolerances,
) -> Bool {
  on_course(rows, start, from + 1, none, tolerances)
    and on_course(rows, start, from + 2, direction, tolerances)
    and travels(rows, start, from + 2, direction, tolerances)
}

// Once a sweep has set off, no wobble ends it, whatever settled during the pause before.
spec fn is_sweep(
  rows: [Row],
  start: Int,
  end: Int,
  direction: Direction,
  tolerances: Tolerances,
) -> Bool {
  any from in start..end - 1 {
    sets_off(rows, start, from, direction, tolerances)
      and on_course(rows, from, end, direction, tolerances)
      and outlasts_wobbles(rows, from, end, direction, tolerances)
  }
}

spec fn both_travel(rows: [Row], start: Int, end: Int, tolerances: Tolerances) -> Bool {
  temperature = travels(rows, start, end, :cooling, tolerances)
    or travels(rows, start, end, :warming, tolerances)
  field = travels(rows, start, end, :field_down, tolerances)
    or travels(rows, start, end, :field_up, tolerances)
  temperature and field
}

// A stretch is what its role says it is.
spec fn is_right(stretch: Stretch, rows: [Row], tolerances: Tolerances, min_rows: Int) -> Bool {
  (start, end) = (stretch.start, stretch.end)
  start < end <= rows.size and match stretch.role {
    :sweep(direction) =>
      end - start >= min_rows and is_sweep(rows, start, end, direction, tolerances)
    :unused(:too_short) => end - start < min_rows
      and any way: Direction { is_sweep(rows, start, end, way, tolerances) }
    :unused(:steady) => on_course(rows, start, end, none, tolerances) and end == rows.size
    :unused(:both_move) => on_course(rows, start, end, none, tolerances)
      and both_travel(rows, start, end + 1, tolerances)
  }
}

spec fn temperature_only_wobbles(rows: [Row], tolerance: Tolerance) -> Bool {
  every a in rows {
    every b in rows { a.temperature - b.temperature < tolerance }
  }
}

// The stretches run end to end from the first row to the last, and none is empty.
pub spec fn tile(stretches: [Stretch], row_count: Int) -> Bool {
  (stretches.first()?.start else 0) == 0
    and (stretches.last()?.end else 0) == row_count
    and (every i in 1..stretches.size { stretches[i].start == stretches[i - 1].end })
    and (every stretch in stretches { stretch.start < stretch.end <= row_count })
}
