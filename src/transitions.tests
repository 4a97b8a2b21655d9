import ./curves { curve }
import ./logs { Micro }
import ./sample_rows { pair, ramp }
import ./settings { Settings }

const tolerances = Tolerances { temperature: 1, field: 1 }

fn cooling(resistances: [Micro]) -> Curve { curve(:cooling, ramp(20, -1, resistances)) }

fn cut_of(resistances: [Micro]) -> Int { best_cut(cooling(resistances).points, 1.0) }

test "the cut leaves the fewest points on the wrong side" {
  expect cut_of([2, 2, 0, 0]) == 2
  expect cut_of([2, 0, 2, 2, 0, 0, 2, 0]) == 4
  expect cut_of([0, 0, 2]) == 0
  expect cut_of([0, 2, 2]) == 3
}

test "of equally good cuts, the earliest is taken" {
  expect cut_of([2, 0, 2, 0]) == 1
  expect cut_of([0, 2]) == 0
  expect cut_of([2, 0, 2]) == 1
}

test "a point that's right on the level isn't below it" { expect cut_of([2, 1, 1, 0]) == 3 }

fn fall_text(found: Fall, axis: Axis) -> Text {
  match found {
    :before_first => "before"
    :between(place) => {
      coordinate = place.along(axis).text().without_trailing_zeros()
      if place.is_in_hole { "{coordinate} (hole)" } else { coordinate }
    }
    :after_last => "after"
  }
}

// The onset, midpoint and foot of each part, for a normal resistance of 2 ohms.
fn described(measured: Curve) -> Text {
  texts = find(measured, Normal.given(2.0), tolerances).map(answer => {
    found = answer else panic("the resistance is given")
    falls = [found.onset, found.midpoint, found.foot]
    falls.map(one => fall_text(one, measured.direction.swept)).join(", ")
  })

  texts.join("; ")
}

test "a curve is read from its warm end, or its stronger field" {
  expect described(curve(:cooling, [(8, 2), (7, 0)])) == "7.9, 7.5, 7.1"
  expect described(curve(:warming, [(7, 0), (8, 2)])) == "7.9, 7.5, 7.1"
  expect described(curve(:field_down, [(0, 0), (-1, 2)])) == "-0.9, -0.5, -0.1"
  expect described(curve(:field_up, [(-1, 2), (0, 0)])) == "-0.9, -0.5, -0.1"
}

test "a cut at either end has no place" {
  expect described(cooling([1.5, 0.5])) == "before, 19.5, after"
  expect described(cooling([1])) == "before, after, after"
}

test "each place knows whether it's in a hole" {
  expect described(curve(:cooling, [(20, 2), (10, 1.5), (9, 0.5), (8, 0)])) == "16 (hole), 9.5, 8.4"
}

test "a curve with no flat end has no transition, unless its resistance is given" {
  expect find(cooling([5, 4, 3, 2, 1, 0]), none, tolerances) == [none]
  expect find(cooling([4, 4, 4, 4, 4, 0]), none, tolerances)[0]?.normal == Normal.given(4.0)
  expect find(cooling([4, 4, 4, 4, 4, 0]), Normal.given(3.0), tolerances)[0]?.normal.ohms == 3.0
}

// The fields of each part of a magnet curve.
fn parts_at(fields: [Coordinate]) -> List<List<Coordinate>> {
  whole = curve(each(:field_up, :field_down), fields.map(field => (field, Micro(0))))
  parts(whole, 1).map(points => points.map(point => point.field))
}

test "a magnet curve is halved if its ends are a tolerance from zero, on opposite sides" {
  expect parts_at([-1, 0, 1]) == [[-1, 0], [1, 0]]
  expect parts_at([1, 0, -1]) == [[1, 0], [-1, 0]]
  expect parts_at([-0.999999, 0, 2]) == [[2, 0, -0.999999]]
  expect parts_at([-2, 0, 0.999999]) == [[-2, 0, 0.999999]]
  expect parts_at([1, -1, 2]) == [[2, -1, 1]]
}

test "it's halved at its first point of weakest field, even at an end" {
  expect parts_at([-3, -1, 1, 3]) == [[-3, -1], [3, 1, -1]]
  expect parts_at([-3, 0, 0, 3]) == [[-3, 0], [3, 0, 0]]
  expect parts_at([-1, 2, 3]) == [[-1], [3, 2, -1]]
  expect parts_at([-3, -2, 1]) == [[-3, -2, 1], [1]]
}

test "a temperature curve is never halved" {
  rows = pair(9, 0, teslas: -5) + pair(8, 0, teslas: 5)
  expect parts(curves.measure(rows, :cooling, Settings { tolerances }).curves[0], 1).size == 1
}

test "a half's holes are those of the whole curve" {
  expect described(curve(:field_up, [(-10, 2), (0, 0), (1, 0), (2, 0), (3, 2)]))
    == "-9 (hole), -5 (hole), -1 (hole); 2.9, 2.5, 2.1"
}
