// The terms that the claims about crossings use.
part of crossings

// This is none for a magnet curve, and for one whose ends are equally warm.
spec fn warmer_end(curve: Curve) -> Point? {
  (first, last) = (try curve.points.first(), try curve.points.last())
  if curve.direction.swept != :temperature or first.temperature == last.temperature { return none }
  if first.temperature > last.temperature { first } else { last }
}

spec fn changes_side(points: [Point], at: Int, threshold: PositiveOhms) -> Bool {
  1 <= at < points.size and (points[at - 1].ohms < threshold) != (points[at].ohms < threshold)
}

spec fn lies_before(
  crossing: Crossing,
  points: [Point],
  at: Int,
  axis: Axis,
  threshold: PositiveOhms,
) -> Bool {
  opaque
  (low, high) = holes.span_before(points, at, axis)
  changes_side(points, at, threshold)
    and low <= crossing.coordinate.units <= high
    and crossing.falls == (points[at].ohms < threshold)
}

// The crossing is marked just if there's a hole before this point, and then with that hole's ends.
spec fn is_rightly_marked(
  crossing: Crossing,
  points: [Point],
  at: Int,
  axis: Axis,
  tolerance: Tolerance,
) -> Bool {
  opaque
  (low, high) = holes.span_before(points, at, axis)
  (crossing.hole is not none) == holes.is_hole(high - low, holes.distances(points, axis), tolerance)
    and if crossing.hole is some(hole) { hole.low.units == low and hole.high.units == high }
}

// The first crossing lies at the first change of side, the second at the second, and so on.
spec fn are_crossings_of(
  crossings: [Crossing],
  points: [Point],
  axis: Axis,
  threshold: PositiveOhms,
  tolerance: Tolerance,
) -> Bool {
  changes = range_list(1, points.size).filter(at => changes_side(points, at, threshold))
  crossings.size == changes.size and every i, crossing in crossings {
    lies_before(crossing, points, changes[i], axis, threshold)
      and is_rightly_marked(crossing, points, changes[i], axis, tolerance)
  }
}

spec fn fall_and_rise_in_turn(crossings: [Crossing]) -> Bool {
  every i in 1..crossings.size { crossings[i].falls != crossings[i - 1].falls }
}

spec fn stay_on_one_side(points: [Point], threshold: PositiveOhms) -> Bool {
  (every point in points { point.ohms < threshold })
    or (every point in points { not (point.ohms < threshold) })
}
