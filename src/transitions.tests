import ./logs { Pico, Row }
import ./sweeps { Direction }

const tolerances = Tolerances { temperature: 1, field: 1 }

// Measures a curve from each point's swept level and its resistance. The held quantity is 0.
fn curve(direction: Direction, values: [(Level, Pico)]) -> Curve {
  rows = values.flat_map(((level, volts)) => {
    var row = Row { line: 0, time: 0, temperature: 0, field: 0, current: 1, voltage: volts }
    match direction.swept {
      :temperature => row.temperature = level
      :field => row.field = level
    }

    [row, Row { ..row, current: -1, voltage: -volts }]
  })

  curves.measure(rows, direction, tolerances, 300).curves[0]
}

fn cooling(resistances: [Pico]) -> Curve {
  curve(:cooling, List.filled_by(resistances.size, at => (Micro(20 - at), resistances[at])))
}

fn cut_of(resistances: [Pico]) -> Int { best_cut(cooling(resistances).points, 1.0) }

test "the cut leaves the fewest points on the wrong side" {
  expect cut_of([2, 2, 0, 0]) == 2
  expect cut_of([2, 0, 2, 2, 0, 0, 2, 0]) == 4
  expect cut_of([0, 0, 2]) == 0
  expect cut_of([0, 2, 2]) == 3
}

test "of equally good cuts, the earliest is taken" {
  expect cut_of([2, 0, 2, 0]) == 1
  expect cut_of([0, 2]) == 0
  expect cut_of([2, 0, 2]) == 1
}

test "a point that's right on the level isn't below it" { expect cut_of([2, 1, 1, 0]) == 3 }

// The onset, midpoint and foot, for a normal resistance of 2 ohms.
fn described(measured: Curve) -> Text {
  found = find(measured, Normal.given(2.0), tolerances) else panic("the resistance is given")
  words = [found.onset, found.midpoint, found.foot].map(each_fall => match each_fall {
    :before_first => "before"
    :between(place) => {
      level = place.level(measured.direction.swept).text().without_trailing_zeros()
      if place.is_in_hole { "{level} (hole)" } else { level }
    }
    :after_last => "after"
  })

  words.join(", ")
}

test "a curve is read from its warm end, or its stronger field" {
  expect described(curve(:cooling, [(8, 2), (7, 0)])) == "7.9, 7.5, 7.1"
  expect described(curve(:warming, [(7, 0), (8, 2)])) == "7.9, 7.5, 7.1"
  expect described(curve(:field_down, [(0, 0), (-1, 2)])) == "-0.9, -0.5, -0.1"
  expect described(curve(:field_up, [(-1, 2), (0, 0)])) == "-0.9, -0.5, -0.1"
}

test "a cut at either end has no place" {
  expect described(cooling([1.5, 0.5])) == "before, 19.5, after"
  expect described(cooling([1])) == "before, after, after"
}

test "each place knows whether it's in a hole" {
  expect described(curve(:cooling, [(20, 2), (10, 1.5), (9, 0.5), (8, 0)])) == "16 (hole), 9.5, 8.4"
}

test "a curve with no flat end has no transition, unless its resistance is given" {
  expect find(cooling([5, 4, 3, 2, 1, 0]), none, tolerances) is none
  expect find(cooling([4, 4, 4, 4, 4, 0]), none, tolerances)?.normal == Normal.given(4.0)
  expect find(cooling([4, 4, 4, 4, 4, 0]), Normal.given(3.0), tolerances)?.normal.ohms == 3.0
}
