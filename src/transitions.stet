// One onset, midpoint and foot for a curve, however often noise takes it across their levels.
// A level is a resistance: 90%, 50% or 10% of the normal one.
part transition_rules

import ./crossings
import ./curves { Curve, Point, PositiveOhms }
import ./holes { Spacing }
import ./logs { Axis, Coordinate }
import ./normal_state { Normal }
import ./settings { Tolerance, Tolerances }

// A place between two neighboring points. `cut` is the number of points before it.
pub data Place { cut: Size, temperature: Coordinate, field: Coordinate, is_in_hole: Bool }

// Where a curve falls below a level.
pub type Fall = before_first | between(Place) | after_last

pub data Transition {
  normal: Normal,
  onset: Fall,
  midpoint: Fall,
  foot: Fall,
  is_negative: Bool,  // Some point is at or below minus half of the normal resistance.
}

pub fn Place.along(self, axis: Axis) -> Coordinate {
  match axis {
    :temperature => @temperature
    :field => @field
  }
}

// The earliest cut that leaves the fewest points on the wrong side of the level.
fn best_cut(points: [Point], level: PositiveOhms) -> Size {
  claim is_best_cut(result, points, level)

  // `excess` is how many more are on the wrong side of the latest cut than of the best.
  var best: Size = 0, excess = 0
  for at, point in points {
    invariant best <= at and 0 <= excess <= at
    invariant excess == misplaced(points, at, level) - misplaced(points, best, level)
    invariant every cut in 0..=at { beats(best, cut, points, level) }

    excess += if point.is_below(level) { 1 } else { -1 }
    if excess < 0 {
      best = at + 1
      excess = 0
    }
  }

  best
}

fn fall(points: [Point], level: PositiveOhms, spacing: Spacing) -> Fall {
  claim is_best_cut(result.cut(points), points, level)
  claim result.lies_on(points, level)
  claim result.is_interpolated(points, level)
  claim result.is_marked_by(spacing, points)

  cut = best_cut(points, level)
  if cut == 0 { return :before_first }
  if cut == points.size { return :after_last }

  proof best_cut_is_a_fall(cut, points, level)
  (a, b) = (points[cut - 1], points[cut])
  :between(Place {
    cut,
    temperature: crossings.interpolate(a, b, :temperature, level),
    field: crossings.interpolate(a, b, :field, level),
    is_in_hole: spacing.hole_between(a, b) is not none,
  })
}

// The points begin at the normal end. There's no transition without a normal resistance.
fn judge(points: [Point], given: Normal?, spacing: Spacing) -> Transition? {
  claim identical(result?.normal, given else normal_state.find(points))
  claim if result is some(found) { found.lies_on(points) }
  claim if result is some(found) { found.is_marked_by(spacing, points) }
  claim if result is some(found) { found.is_in_order(points) }
  claim if result is some(found) {
    found.is_negative == curves.reach_minus(points, found.normal.midpoint)
  }

  normal = try (given else normal_state.find(points))
  onset = fall(points, normal.onset, spacing)
  midpoint = fall(points, normal.midpoint, spacing)
  foot = fall(points, normal.foot, spacing)
  proof higher_level_comes_first(onset, midpoint, points, normal.onset, normal.midpoint)
  proof higher_level_comes_first(midpoint, foot, points, normal.midpoint, normal.foot)
  is_negative = curves.reach_minus(points, normal.midpoint)
  Transition { normal, onset, midpoint, foot, is_negative }
}

// Where a magnet curve that goes through zero is halved: at its first point of weakest field.
fn halving_point(curve: Curve, tolerance: Tolerance) -> Size? {
  claim (result is not none) == is_halved(curve, tolerance)
  claim if result is some(at) { is_first_weakest(at, curve.points) }

  if curve.direction.swept != :field { return none }
  (first, last) = ((try curve.points.first()).field, (try curve.points.last()).field)
  if min(first, last) > -tolerance or max(first, last) < tolerance { return none }
  try curve.points.find_min_by(point => point.field.abs())
}

// The whole curve or its two halves, in the log's order. Each begins at its own normal end.
pub fn parts(curve: Curve, tolerance: Tolerance) -> List<List<Point>> {
  claim result.size == part_count(curve, tolerance)
  claim are_parts_of(result, curve, tolerance)

  // Whichever way the sweep went, a temperature curve is never read from its colder end.
  claim if curve.direction.swept == :temperature {
    every part in result {
      if (part.first(), part.last()) is (some(from), some(to)) {
        from.temperature >= to.temperature
      }
    }
  }

  if halving_point(curve, tolerance) is some(at) {
    return [curve.points[..at + 1], curve.points[at..].reversed()]
  }

  [curve.points_normal_end_first()]
}

// Gives an answer for the curve, or one for each half.
pub fn find(curve: Curve, given: Normal?, tolerances: Tolerances) -> List<Transition?> {
  claim never panics
  claim terminates
  claim result.size == part_count(curve, tolerances.field)
  claim every i, points in parts(curve, tolerances.field) {
    identical(result[i]?.normal, given else normal_state.find(points))
      and if result[i] is some(found) {
        found.lies_on(points)
          and found.is_in_order(points)
          and found.is_negative == curves.reach_minus(points, found.normal.midpoint)
          and found.is_marked_by(
            Spacing.of(curve.points, curve.direction.swept, tolerances),
            points,
          )
      }
  }

  spacing = Spacing.of(curve.points, curve.direction.swept, tolerances)
  parts(curve, tolerances.field).map(points => judge(points, given, spacing))
}
