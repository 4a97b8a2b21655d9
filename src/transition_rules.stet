// The terms that the claims about transitions use, and their lemmas.
part of transitions

spec fn is_halved(curve: Curve, tolerance: Tolerance) -> Bool {
  (some(first), some(last)) = (curve.points.first(), curve.points.last()) else return false
  (from, to) = (first.field.units, last.field.units)
  curve.direction is :field_down | :field_up
    and (from < 0) != (to < 0)
    and from.abs() >= tolerance.units
    and to.abs() >= tolerance.units
}

pub spec fn part_count(curve: Curve, tolerance: Tolerance) -> Int {
  if is_halved(curve, tolerance) { 2 } else { 1 }
}

spec fn is_first_weakest(at: Int, points: [Point]) -> Bool {
  0 <= at < points.size and every i, point in points {
    (weakest, other) = (points[at].field.units.abs(), point.field.units.abs())
    weakest < other or (weakest == other and at <= i)
  }
}

spec fn are_parts_of(all: [List<Point>], curve: Curve, tolerance: Tolerance) -> Bool {
  if not is_halved(curve, tolerance) {
    return all.size == 1 and identical(all[0], curve.from_normal_end())
  }

  if all.size != 2 { return false }
  shared = all[0].size - 1
  is_first_weakest(shared, curve.points)
    and identical(all[0], curve.points[..shared + 1])
    and identical(all[1], curve.points[shared..].reversed())
}

// The points on the wrong side: below the level before the cut, or at or above it after.
spec fn misplaced(points: [Point], cut: Int, level: PositiveOhms) -> Int {
  opaque
  if not (0 <= cut <= points.size) { return 0 }
  points[..cut].count(point => point.ohms < level)
    + points[cut..].count(point => point.ohms >= level)
}

// Of equally good cuts, the earlier one wins.
spec fn beats(cut: Int, other: Int, points: [Point], level: PositiveOhms) -> Bool {
  (own, rival) = (misplaced(points, cut, level), misplaced(points, other, level))
  own < rival or (own == rival and cut <= other)
}

spec fn is_best_cut(cut: Int, points: [Point], level: PositiveOhms) -> Bool {
  0 <= cut <= points.size and every other in 0..=points.size { beats(cut, other, points, level) }
}

spec fn Fall.cut(self, points: [Point]) -> Int {
  match self {
    :before_first => 0
    :between(place) => place.cut
    :after_last => points.size
  }
}

spec fn is_between(value: Coordinate, a: Coordinate, b: Coordinate) -> Bool {
  a <= value <= b or b <= value <= a
}

// A place is between two neighboring points, the first at or above the level and the second below.
spec fn Fall.lies_on(self, points: [Point], level: PositiveOhms) -> Bool {
  :between(place) = self else return true
  (some(a), some(b)) = (points.get(place.cut - 1), points.get(place.cut)) else return false
  a.ohms >= level
    and b.ohms < level
    and is_between(place.temperature, a.temperature, b.temperature)
    and is_between(place.field, a.field, b.field)
}

spec fn Transition.lies_on(self, points: [Point]) -> Bool {
  opaque
  @onset.lies_on(points, @normal.onset)
    and @midpoint.lies_on(points, @normal.midpoint)
    and @foot.lies_on(points, @normal.foot)
    and is_best_cut(@onset.cut(points), points, @normal.onset)
    and is_best_cut(@midpoint.cut(points), points, @normal.midpoint)
    and is_best_cut(@foot.cut(points), points, @normal.foot)
}

// A place is where a crossing of the same level would be.
spec fn Fall.is_interpolated(self, points: [Point], level: PositiveOhms) -> Bool {
  :between(place) = self else return true
  (some(a), some(b)) = (points.get(place.cut - 1), points.get(place.cut)) else return false
  a.is_below(level) != b.is_below(level)
    and place.temperature == crossings.interpolate(a, b, :temperature, level)
    and place.field == crossings.interpolate(a, b, :field, level)
}

// It's at an earlier cut, or at the same one and no farther from the point before it.
spec fn Fall.is_no_later_than(self, other: Fall, points: [Point]) -> Bool {
  if self is :between(first) and other is :between(second) and first.cut == second.cut {
    from = points.get(first.cut - 1) else return false
    return is_between(first.temperature, from.temperature, second.temperature)
      and is_between(first.field, from.field, second.field)
  }

  @cut(points) <= other.cut(points)
}

spec fn Transition.is_in_order(self, points: [Point]) -> Bool {
  opaque
  @onset.is_no_later_than(@midpoint, points) and @midpoint.is_no_later_than(@foot, points)
}

spec fn Fall.is_marked_by(self, spacing: Spacing, points: [Point]) -> Bool {
  :between(place) = self else return true
  (low, high) = holes.span_before(points, place.cut, spacing.axis)
  place.is_in_hole
    == (high - low >= spacing.tolerance.units and high - low > 5 * spacing.median.units)
}

spec fn Transition.is_marked_by(self, spacing: Spacing, points: [Point]) -> Bool {
  opaque
  @onset.is_marked_by(spacing, points)
    and @midpoint.is_marked_by(spacing, points)
    and @foot.is_marked_by(spacing, points)
}

// Moving a cut past a point changes only that point's side.
proof fn moving_cut(points: [Point], at: Int, level: PositiveOhms) {
  require 0 <= at < points.size
  claim misplaced(points, at + 1, level) - misplaced(points, at, level)
    == if points[at].ohms < level { 1 } else { -1 }
}

// If either point beside a cut were on its wrong side, moving past that point would be better.
proof fn best_cut_is_a_fall(cut: Int, points: [Point], level: PositiveOhms) {
  require is_best_cut(cut, points, level), 0 < cut < points.size
  claim points[cut - 1].ohms >= level and points[cut].ohms < level

  moving_cut(points, cut - 1, level)
  moving_cut(points, cut, level)  // The same goes for the point after the cut.
}

// A point that's below the lower level is below the higher one too, so moving a cut onward never
// helps the higher level more.
proof fn later_cut_favors_lower_level(
  points: [Point],
  from: Int,
  to: Int,
  high: PositiveOhms,
  low: PositiveOhms,
) {
  require 0 <= from <= to <= points.size, high >= low
  claim misplaced(points, to, high) - misplaced(points, from, high)
    >= misplaced(points, to, low) - misplaced(points, from, low)
  decreases to - from

  if from < to {
    later_cut_favors_lower_level(points, from, to - 1, high, low)
  }
}

proof fn higher_level_comes_first(
  first: Fall,
  second: Fall,
  points: [Point],
  high: PositiveOhms,
  low: PositiveOhms,
) {
  require high >= low
  require is_best_cut(first.cut(points), points, high), is_best_cut(second.cut(points), points, low)
  require first.lies_on(points, high), second.lies_on(points, low)
  require first.is_interpolated(points, high), second.is_interpolated(points, low)
  claim first.is_no_later_than(second, points)

  if second.cut(points) < first.cut(points) {
    later_cut_favors_lower_level(points, second.cut(points), first.cut(points), high, low)
  }

  if first is :between(one) and second is :between(other) and one.cut == other.cut {
    crossings.interpolation_keeps_order(
      points[one.cut - 1],
      points[one.cut],
      :temperature,
      high,
      low,
    )
    crossings.interpolation_keeps_order(points[one.cut - 1], points[one.cut], :field, high, low)
  }
}
