// A sweep's resistance curves: a point for each pair, and a curve for each size of current.
part curve_rules

import ./logs { Axis, Coordinate, Micro, Row, Signal }
import ./pairs { Ohms, Pairing, Swing }
import ./settings { MaxWait, Settings }
import ./sweeps { Direction }

// A threshold, a normal resistance or a share of one.
pub type PositiveOhms = F64 where it > 0.0 and it.is_finite(), "must be more than 0"

pub type Amplitude = Signal where it > 0  // The size of a current.

// One pair of readings, at the mean of their temperatures and fields. Its resistance is its swing
// over twice its current, so the swings of one curve are in exact proportion to its resistances.
pub data Point {
  temperature: Coordinate,
  field: Coordinate,
  current: Amplitude,
  swing: Swing,
  ohms: Ohms,
}

pub type Curve {
  pub readonly direction: Direction,
  pub readonly current: Amplitude,
  pub readonly points: List<Point>,
}
  // A superconductor's resistance depends on the current, so a line from a point at one current to
  // a point at another would mean nothing.
  claim every point in @points { point.current == @current }

// What one sweep's readings give.
pub data Measurement { curves: List<Curve>, unpaired_lines: List<Int> }

pub fn Point.along(self, axis: Axis) -> Coordinate {
  match axis {
    :temperature => @temperature
    :field => @field
  }
}

fn mean(a: Micro, b: Micro) -> Coordinate { (a + b).div(2, :half_even) }

fn Point.of(a: Row, b: Row) -> Point {
  proved require pairs.are_partners(a, b)
  claim result.stands_for(a, b)

  Point {
    temperature: mean(a.temperature, b.temperature),
    field: mean(a.field, b.field),
    current: a.current.abs(),
    swing: pairs.swing(a, b),
    ohms: pairs.resistance(a, b),
  }
}

// Gives each size of current its own curve, smallest first.
fn split_by_current(points: [Point], direction: Direction) -> List<Curve> {
  claim are_curves_of(result, points, direction)
  claim point_count(result) == points.size

  groups = points.group_by(point => point.current)
  var curves = groups.map((current, own) => Curve { direction, current, points: own })
  prove point_count(curves) == points.size by {
    sum_by_groups(points, point => point.current, groups, _ => 1)
  }

  curves.sort_by(curve => curve.current)
  curves
}

// What's true of all the points is true of each curve's.
proof fn points_stay_within(
  curves: [Curve],
  points: [Point],
  direction: Direction,
  sweep: [Row],
  max_wait: MaxWait,
) {
  require are_curves_of(curves, points, direction)
  require every point in points { point.comes_from(sweep, max_wait) }
  claim every curve in curves {
    every point in curve.points { point.comes_from(sweep, max_wait) }
  }
}

pub fn measure(sweep: [Row], direction: Direction, settings: Settings) -> Measurement {
  claim never panics
  claim terminates
  claim result.follows(
    pairs.pair_up(
      sweep,
      direction.swept,
      settings.tolerances.along(direction.swept),
      settings.max_wait,
    ),
    sweep,
    direction,
  )
  claim result.stays_within(sweep, settings.max_wait)
  claim result.row_count() == sweep.size

  tolerance = settings.tolerances.along(direction.swept)
  pairing = pairs.pair_up(sweep, direction.swept, tolerance, settings.max_wait)
  points = pairing.pairs.map(pair => Point.of(sweep[pair.first], sweep[pair.second]))

  // These steps spare the prover a long search inside `pair_up`.
  prove every point in points { point.comes_from(sweep, settings.max_wait) }
  curves = split_by_current(points, direction)
  prove are_curves_of(curves, points, direction)
  unpaired_lines = pairing.unpaired.map(at => sweep[at].line)
  prove every pair in pairing.pairs {
    pair.first < pair.second < sweep.size and pairs.can_pair(sweep[pair.first], sweep[pair.second])
  }

  prove every i, row in pairing.unpaired {
    row < sweep.size and unpaired_lines[i] == sweep[row].line
  }

  proof points_stay_within(curves, points, direction, sweep, settings.max_wait)
  Measurement { curves, unpaired_lines }
}

pub fn Point.is_below(self, threshold: PositiveOhms) -> Bool { @ohms < threshold }

// With the voltage leads swapped, a normal sample is far below zero, and so below any threshold.
pub fn reach_minus(points: [Point], threshold: PositiveOhms) -> Bool {
  points.any(point => point.ohms <= -threshold)
}

// A superconductor is normal at the warm end of a curve, or at the end with the stronger field. A
// curve can run against its sweep within the tolerance, so its own ends decide, unless they tie.
fn Curve.last_point_is_normal_end(self) -> Bool {
  (some(first), some(last)) = (@points.first(), @points.last()) else return false
  match @direction.swept {
    :temperature if first.temperature == last.temperature => @direction.is_rising
    :temperature => last.temperature > first.temperature
    :field => last.field.abs() > first.field.abs()
  }
}

pub fn Curve.points_normal_end_first(self) -> List<Point> {
  claim identical(result, @from_normal_end())

  if @last_point_is_normal_end() { @points.reversed() } else { @points }
}
