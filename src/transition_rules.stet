// The terms that the claims about transitions use, and their lemmas.
part of transitions

// The points on the wrong side: below the level before the cut, or at or above it after.
spec fn misplaced(points: [Point], cut: Int, level: Threshold) -> Int {
  opaque
  if not (0 <= cut <= points.size) { return 0 }
  points[..cut].count(point => point.ohms < level)
    + points[cut..].count(point => point.ohms >= level)
}

// Of equally good cuts, the earlier one wins.
spec fn beats(cut: Int, other: Int, points: [Point], level: Threshold) -> Bool {
  (own, rival) = (misplaced(points, cut, level), misplaced(points, other, level))
  own < rival or (own == rival and cut <= other)
}

spec fn is_best_cut(cut: Int, points: [Point], level: Threshold) -> Bool {
  0 <= cut <= points.size and every other in 0..=points.size { beats(cut, other, points, level) }
}

spec fn Fall.cut(self, points: [Point]) -> Int {
  match self {
    :before_first => 0
    :between(place) => place.cut
    :after_last => points.size
  }
}

spec fn is_between(value: Level, a: Level, b: Level) -> Bool { a <= value <= b or b <= value <= a }

// A place is between two neighboring points, the first at or above the level and the second below.
spec fn Fall.lies_on(self, points: [Point], level: Threshold) -> Bool {
  :between(place) = self else return true
  (some(a), some(b)) = (points.get(place.cut - 1), points.get(place.cut)) else return false
  a.ohms >= level
    and b.ohms < level
    and is_between(place.temperature, a.temperature, b.temperature)
    and is_between(place.field, a.field, b.field)
}

// Moving a cut past a point changes only that point's side.
proof fn moving_cut(points: [Point], at: Int, level: Threshold) {
  require 0 <= at < points.size
  claim misplaced(points, at + 1, level) - misplaced(points, at, level)
    == if points[at].ohms < level { 1 } else { -1 }
}

// If either point beside a cut were on its wrong side, moving past that point would be better.
proof fn best_cut_is_a_fall(cut: Int, points: [Point], level: Threshold) {
  require is_best_cut(cut, points, level), 0 < cut < points.size
  claim points[cut - 1].ohms >= level and points[cut].ohms < level

  moving_cut(points, cut - 1, level)
  moving_cut(points, cut, level)
}
