import ./settings { RowCount }

const tolerances = Tolerances { temperature: 3, field: 2 }

fn rows_at(coordinates: [(Int, Int)]) -> List<Row> {
  coordinates.map(((kelvins, teslas)) => Row {
    line: 0,
    time: 0,
    temperature: Micro(kelvins),
    field: Micro(teslas),
    current: 0,
    voltage: 0,
  })
}

// Each stretch's role, and how many rows it has.
fn outline(coordinates: [(Int, Int)], min_rows: RowCount = 1) -> List<(Role, Int)> {
  split(rows_at(coordinates), Settings { tolerances, min_rows })
    .map(found => (found.role, found.end - found.start))
}

fn at_zero_field(temperatures: [Int]) -> List<(Role, Int)> {
  outline(temperatures.map(kelvins => (kelvins, 0)))
}

test "a log in which nothing moves has no sweep" {
  expect outline([]).is_empty()
  expect outline([(5, 0)]) == [(:unused(:steady), 1)]
  expect outline([(5, 0), (7, 1), (5, 0)]) == [(:unused(:steady), 3)]
}

test "a new sweep begins after the turning point, and not where the turn is noticed" {
  expect at_zero_field([9, 6, 3, 4, 5, 6, 7]) == [(:sweep(:cooling), 3), (:sweep(:warming), 4)]
}

test "a wobble under the tolerance doesn't start a sweep, and one that reaches it does" {
  expect at_zero_field([20, 15, 17, 10, 12]) == [(:sweep(:cooling), 5)]
  expect at_zero_field([20, 15, 18, 10, 12]) == [(:sweep(:cooling), 2), (:sweep(:cooling), 3)]
}

test "the readings at the last step stay together" {
  expect at_zero_field([9, 9, 5, 5, 9, 9, 13, 13]) == [(:sweep(:cooling), 4), (:sweep(:warming), 4)]
}

test "temperature and magnet sweeps are told apart" {
  cool_then_ramp = [(9, 0), (6, 0), (3, 0), (4, 2), (3, 4), (5, 6)]
  ramp_then_warm = [(3, 4), (4, 0), (3, -4), (6, -4), (9, -4)]
  expect outline(cool_then_ramp) == [(:sweep(:cooling), 3), (:sweep(:field_up), 3)]
  expect outline(ramp_then_warm) == [(:sweep(:field_down), 3), (:sweep(:warming), 2)]
}

test "a magnet sweep is cut when the temperature has drifted by its tolerance" {
  expect outline([(0, 0), (1, 2), (2, 4), (3, 6), (3, 8)])
    == [(:sweep(:field_up), 3), (:sweep(:field_up), 2)]
}

test "settling before a sweep sets off doesn't let a wobble cut it" {
  expect outline([(6, 0), (5, 0), (4, 0), (4, 2), (4, 4), (3, 6), (4, 8)])
    == [(:sweep(:field_up), 7)]
  expect outline([(9, 2), (9, 1), (6, 1), (3, 0), (0, 1)]) == [(:sweep(:cooling), 5)]
}

test "a pause before a gradual turn stays with the old sweep" {
  expect at_zero_field([9, 6, 3, 3, 4, 5, 6, 7]) == [(:sweep(:cooling), 4), (:sweep(:warming), 4)]
}

test "after a jump of just the tolerance, the next sweep begins at the jump" {
  expect at_zero_field([20, 15, 16, 19, 22]) == [(:sweep(:cooling), 3), (:sweep(:warming), 2)]
  expect outline([(0, 0), (0, 2), (1, 2), (4, 2), (7, 2)])
    == [(:sweep(:field_up), 3), (:sweep(:warming), 2)]
}

test "a slow ramp of the held quantity gets its first rows, but not the pause before them" {
  ramp_and_pause = [(9, 0), (9, 2), (9, 4), (9, 4), (9, 4)]
  expect outline(ramp_and_pause + [(8, 4), (7, 4), (6, 4), (5, 4)])
    == [(:sweep(:field_up), 5), (:sweep(:cooling), 4)]
}

type Step = Int where -3 <= it <= 3

test "turning either quantity upside down doesn't move a cut" (steps: List<(Step, Step)>) {
  var coordinates = List<(Int, Int)>(), kelvins = 0, teslas = 0
  for (warming, ramping) in steps {
    kelvins += warming
    teslas += ramping / 2
    coordinates.push((kelvins, teslas))
  }

  sizes = outline(coordinates).map(((_, size)) => size)
  expect outline(coordinates.map(((t, b)) => (t, -b))).map(((_, size)) => size) == sizes
  expect outline(coordinates.map(((t, b)) => (-t, b))).map(((_, size)) => size) == sizes
}

test "rows are unused while both quantities move" {
  expect outline([(9, 0), (3, 0), (6, 2), (9, 4), (3, 4)])
    == [(:sweep(:cooling), 2), (:unused(:both_move), 1), (:sweep(:cooling), 2)]
}

test "a sweep with too few rows is unused" {
  expect outline([(9, 0), (6, 0), (3, 0), (6, 0), (9, 0)], min_rows: 3)
    == [(:sweep(:cooling), 3), (:unused(:too_short), 2)]
}

test "a move of exactly the tolerance counts, though floats would round it away" {
  [first] = rows_at([(0, 0)]) else panic("there's one row")
  rows = [Row { ..first, temperature: 4.2 }, Row { ..first, temperature: 4.3 }]
  settings = Settings { tolerances: Tolerances { temperature: 0.1, field: 1 }, min_rows: 1 }
  expect split(rows, settings)[0].role == :sweep(:warming)
}

type Wobble = Int where 0 <= it <= 2  // From peak to trough, this is under the tolerance of 3.

test "a wobbling thermometer doesn't change which sweeps are found" (
  plan: List<Direction>,
  wobbles: List<Wobble>,
  pause: u8,
) {
  planned = plan.chunks_by(direction => direction).map(run => run[0])
  var coordinates = List<(Int, Int)>(), kelvins = 0, teslas = 0
  for direction in planned {
    for step in 0..20 + Int(pause) {
      match direction {
        _ if step >= 20 => {}
        :cooling => kelvins -= 1
        :warming => kelvins += 1
        :field_down => teslas -= 2
        :field_up => teslas += 2
      }

      wobble = if wobbles.is_empty() { 0 } else { wobbles[coordinates.size % wobbles.size] }
      coordinates.push((kelvins + wobble, teslas))
    }
  }

  expect outline(coordinates).map(((role, _)) => role) == planned.map(each => Role.sweep(each))
}
