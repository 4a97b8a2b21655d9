// The terms that the claims about holes use, and their lemma.
part of holes

// The coordinates of a point and the one before it, lower first, in millionths.
pub spec fn span_before(points: [Point], at: Int, axis: Axis) -> (Int, Int) {
  (some(from), some(to)) = (points.get(at - 1), points.get(at)) else return (0, 0)
  (a, b) = match axis {
    :temperature => (from.temperature.units, to.temperature.units)
    :field => (from.field.units, to.field.units)
  }

  (min(a, b), max(a, b))
}

pub spec fn distances(points: [Point], axis: Axis) -> [Int] {
  range_list(1, points.size)
    .map(at => span_before(points, at, axis).1 - span_before(points, at, axis).0)
}

// Its median is that of these points' distances.
pub spec fn Spacing.is_of(self, points: [Point]) -> Bool {
  points.size < 2 or is_median(@median.units, distances(points, @axis))
}

// To be more than five times the median is to be more than five times each of at least half of
// them.
pub spec fn is_hole(width: Int, all: [Int], tolerance: Tolerance) -> Bool {
  width >= tolerance.units and 2 * all.count(other => width > 5 * other) >= all.size
}

// Comparing a width with the median is as good as counting the distances that it dwarfs.
pub proof fn median_decides_holes(width: Int, median: Int, all: [Int], tolerance: Tolerance) {
  require is_median(median, all)
  claim is_hole(width, all, tolerance) == (width >= tolerance.units and width > 5 * median)
}
