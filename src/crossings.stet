// Where a curve crosses a threshold.
part crossing_rules

import ./curves { Curve, Point, PositiveOhms }
import ./holes { Hole, Spacing }
import ./logs { Axis, Coordinate, Micro }
import ./settings { Tolerance, Tolerances }

pub data Crossing { coordinate: Coordinate, falls: Bool, hole: Hole? }

// Where a straight line between two points on opposite sides of the threshold meets it.
pub fn interpolate(a: Point, b: Point, axis: Axis, threshold: PositiveOhms) -> Coordinate {
  proved require a.is_below(threshold) != b.is_below(threshold)
  claim never panics
  claim min(a.along(axis), b.along(axis)) <= result <= max(a.along(axis), b.along(axis))

  span = (b.along(axis) - a.along(axis)).units
  share = (threshold - a.ohms) / (b.ohms - a.ohms)
  prove 0.0 <= share <= 1.0 by { cases a.ohms < threshold }
  proof share_of_span_fits(span, share)
  offset = (F64(span) * share).round().to_int(min(span, 0), max(span, 0))
    else panic("the threshold is between the two resistances")
  a.along(axis) + Micro.units(offset)
}

// Rounding can't carry a share of a span past either of its ends.
proof fn share_of_span_fits(span: Int, share: F64) {
  require -2_000_000_000_000_000 <= span <= 2_000_000_000_000_000, 0.0 <= share <= 1.0
  claim (F64(span) * share).round().to_int(min(span, 0), max(span, 0)) is not none

  if span >= 0 {
    prove 0.0 <= F64(span) * share <= F64(span)
    prove 0.0 <= (F64(span) * share).round()
  } else {
    prove F64(span) <= F64(span) * share <= 0.0
    prove (F64(span) * share).round() <= 0.0
  }
}

// Where a curve falls through two thresholds at once, rounding can't put the lower one first.
pub proof fn interpolation_keeps_order(
  a: Point,
  b: Point,
  axis: Axis,
  high: PositiveOhms,
  low: PositiveOhms,
) {
  require a.ohms >= high >= low > b.ohms
  claim if a.along(axis) <= b.along(axis) {
    interpolate(a, b, axis, high) <= interpolate(a, b, axis, low)
  } else {
    interpolate(a, b, axis, high) >= interpolate(a, b, axis, low)
  }

  span = (b.along(axis) - a.along(axis)).units
  prove high - a.ohms >= low - a.ohms
  prove b.ohms - a.ohms < 0.0
  (near, far) = ((high - a.ohms) / (b.ohms - a.ohms), (low - a.ohms) / (b.ohms - a.ohms))
  prove near <= far
  prove 0.0 <= near and far <= 1.0
  if span >= 0 {
    prove F64(span) * near <= F64(span) * far
    prove (F64(span) * near).round() <= (F64(span) * far).round()
  } else {
    prove F64(span) * near >= F64(span) * far
    prove (F64(span) * near).round() >= (F64(span) * far).round()
  }
}

fn scan(points: [Point], threshold: PositiveOhms, spacing: Spacing) -> List<Crossing> {
  proved require spacing.is_of(points)
  claim are_crossings_of(result, points, spacing.axis, threshold, spacing.tolerance)
  claim fall_and_rise_in_turn(result)
  claim result.is_empty() == stay_on_one_side(points, threshold)

  if points.size < 2 { return [] }

  axis = spacing.axis
  var crossings = List<Crossing>()
  for at in 1..points.size {
    invariant crossings.size
      == range_list(1, at).filter(i => changes_side(points, i, threshold)).size
    invariant every k, crossing in crossings {
      change = range_list(1, at).filter(i => changes_side(points, i, threshold))[k]
      lies_before(crossing, points, change, axis, threshold)
        and is_rightly_marked(crossing, points, change, axis, spacing.tolerance)
    }

    invariant if crossings.last() is some(last) { last.falls == (points[at - 1].ohms < threshold) }
    invariant if crossings.is_empty() {
      every i in 1..at { (points[i].ohms < threshold) == (points[0].ohms < threshold) }
    }

    (a, b) = (points[at - 1], points[at])
    if a.is_below(threshold) == b.is_below(threshold) { continue }
    crossing = Crossing {
      coordinate: interpolate(a, b, axis, threshold),
      falls: b.is_below(threshold),
      hole: spacing.hole_between(a, b),
    }

    // The code compares with the median, where the claim counts distances.
    prove is_rightly_marked(crossing, points, at, axis, spacing.tolerance) by {
      holes.median_decides_holes(
        (b.along(axis) - a.along(axis)).abs().units,
        spacing.median.units,
        holes.distances(points, axis),
        spacing.tolerance,
      )
    }

    crossings.push(crossing)
  }

  crossings
}

// Lists every crossing, starting from the curve's normal end.
pub fn find(curve: Curve, threshold: PositiveOhms, tolerances: Tolerances) -> List<Crossing> {
  claim never panics
  claim terminates
  claim are_crossings_of(
    result,
    curve.from_normal_end(),
    curve.direction.swept,
    threshold,
    tolerances.along(curve.direction.swept),
  )
  claim fall_and_rise_in_turn(result)

  // A transition is never missed, and never made up.
  claim result.is_empty() == stay_on_one_side(curve.points, threshold)

  // Whichever way the sweep went, a sample that's normal at the warmer end falls below first.
  claim if warmer_end(curve) is some(warm) and result.first() is some(first) {
    first.falls == (warm.ohms >= threshold)
  }

  points = curve.points_normal_end_first()
  scan(points, threshold, Spacing.of(points, curve.direction.swept, tolerances))
}
