// Where a curve's points are so far apart that a value between them is only a guess.
part hole_rules

import ./curves { Point }
import ./logs { Axis, Coordinate, Micro }
import ./medians { is_median }
import ./settings { Tolerance, Tolerances }

// The coordinates of two neighboring points that are unusually far apart.
pub data Hole { low: Coordinate, high: Coordinate }

// What decides where a whole curve has holes.
pub data Spacing { axis: Axis, tolerance: Tolerance, median: Micro }

fn distance(a: Point, b: Point, axis: Axis) -> Micro { (b.along(axis) - a.along(axis)).abs() }

// Of two middle distances, this is the smaller.
fn median_distance(points: [Point], axis: Axis) -> Micro {
  require points.size >= 2
  claim is_median(result.units, distances(points, axis))

  var all = List.filled_by(points.size - 1, at => distance(points[at], points[at + 1], axis))
  prove all.map(it => it.units) == distances(points, axis)
  all.sort()
  proof medians.middle_is_median(all.map(it => it.units))
  all[(all.size - 1) / 2]
}

pub fn Spacing.of(points: [Point], axis: Axis, tolerances: Tolerances) -> Spacing {
  claim result.axis == axis and result.tolerance == tolerances.along(axis) and result.is_of(points)

  // One point has no distances, and no neighbor to have a hole with.
  median: Micro = if points.size < 2 { 0 } else { median_distance(points, axis) }
  Spacing { axis, tolerance: tolerances.along(axis), median }
}

pub fn Spacing.hole_between(self, a: Point, b: Point) -> Hole? {
  (low, high) = (min(a.along(@axis), b.along(@axis)), max(a.along(@axis), b.along(@axis)))
  if high - low >= @tolerance and high - low > @median * 5 { Hole { low, high } } else { none }
}
