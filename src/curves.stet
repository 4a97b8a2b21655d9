// A sweep's resistance curves, and where they cross the threshold.
part curve_rules

import ./holes { Hole, Spacing }
import ./logs { Axis, Level, Micro, Row, Signal }
import ./pairs { Ohms, Pairing, Swing }
import ./settings { MaxWait, Settings, Tolerance, Tolerances }
import ./sweeps { Direction }

pub type Threshold = F64 where it > 0.0 and it.is_finite(), "must be more than 0"

pub type Amplitude = Signal where it > 0  // The size of a current.

// One pair of readings, at the mean of their temperatures and fields. Its resistance is its swing
// over twice its current, so the swings of one curve are in exact proportion to its resistances.
pub data Point { temperature: Level, field: Level, current: Amplitude, swing: Swing, ohms: Ohms }

pub type Curve {
  pub readonly direction: Direction,
  pub readonly current: Amplitude,
  pub readonly points: List<Point>,
}
  // A superconductor's resistance depends on the current, so a line from a point at one current to
  // a point at another would mean nothing.
  claim every point in @points { point.current == @current }

// What one sweep's readings give.
pub data Measurement { curves: List<Curve>, unpaired_lines: List<Int> }

pub data Crossing { level: Level, falls: Bool, hole: Hole? }

pub fn Point.level(self, axis: Axis) -> Level {
  match axis {
    :temperature => @temperature
    :field => @field
  }
}

fn mean(a: Micro, b: Micro) -> Level { (a + b).div(2, :half_even) }

fn Point.of(a: Row, b: Row) -> Point {
  proved require pairs.are_partners(a, b)
  claim result.stands_for(a, b)

  Point {
    temperature: mean(a.temperature, b.temperature),
    field: mean(a.field, b.field),
    current: a.current.abs(),
    swing: pairs.swing(a, b),
    ohms: pairs.resistance(a, b),
  }
}

// Gives each size of current its own curve, smallest first.
fn split_by_current(points: [Point], direction: Direction) -> List<Curve> {
  claim are_curves_of(result, points, direction)
  claim point_count(result) == points.size

  groups = points.group_by(point => point.current)
  var curves = groups.map((current, own) => Curve { direction, current, points: own })
  prove point_count(curves) == points.size by {
    sum_by_groups(points, point => point.current, groups, _ => 1)
  }

  curves.sort_by(curve => curve.current)
  curves
}

// What's true of all the points is true of each curve's.
proof fn points_stay_within(
  curves: [Curve],
  points: [Point],
  direction: Direction,
  sweep: [Row],
  max_wait: MaxWait,
) {
  require are_curves_of(curves, points, direction)
  require every point in points { point.comes_from(sweep, max_wait) }
  claim every curve in curves {
    every point in curve.points { point.comes_from(sweep, max_wait) }
  }
}

pub fn measure(sweep: [Row], direction: Direction, settings: Settings) -> Measurement {
  claim never panics
  claim terminates
  claim result.follows(
    pairs.pair_up(
      sweep,
      direction.swept,
      settings.tolerances.along(direction.swept),
      settings.max_wait,
    ),
    sweep,
    direction,
  )
  claim result.stays_within(sweep, settings.max_wait)
  claim result.row_count() == sweep.size

  tolerance = settings.tolerances.along(direction.swept)
  pairing = pairs.pair_up(sweep, direction.swept, tolerance, settings.max_wait)
  points = pairing.pairs.map(pair => Point.of(sweep[pair.first], sweep[pair.second]))

  // These steps spare the prover a long search inside `pair_up`.
  prove every point in points { point.comes_from(sweep, settings.max_wait) }
  curves = split_by_current(points, direction)
  prove are_curves_of(curves, points, direction)
  unpaired_lines = pairing.unpaired.map(at => sweep[at].line)
  prove every pair in pairing.pairs {
    pair.first < pair.second < sweep.size and pairs.can_pair(sweep[pair.first], sweep[pair.second])
  }

  prove every i, row in pairing.unpaired {
    row < sweep.size and unpaired_lines[i] == sweep[row].line
  }

  proof points_stay_within(curves, points, direction, sweep, settings.max_wait)
  Measurement { curves, unpaired_lines }
}

pub fn Point.is_below(self, threshold: Threshold) -> Bool { @ohms < threshold }

// With the voltage leads swapped, a normal sample is far below zero, and so below any threshold.
pub fn reach_minus(points: [Point], threshold: Threshold) -> Bool {
  points.any(point => point.ohms <= -threshold)
}

// A superconductor is normal at the warm end of a curve, or at the end with the stronger field. A
// curve can run against its sweep within the tolerance, so its own ends decide, unless they tie.
pub fn Curve.ends_normal(self) -> Bool {
  (some(first), some(last)) = (@points.first(), @points.last()) else return false
  match @direction.swept {
    :temperature if first.temperature == last.temperature => @direction.is_rising
    :temperature => last.temperature > first.temperature
    :field => last.field.abs() > first.field.abs()
  }
}

// Where a straight line between two points on opposite sides of the threshold meets it.
pub fn interpolate(a: Point, b: Point, axis: Axis, threshold: Threshold) -> Level {
  proved require a.is_below(threshold) != b.is_below(threshold)
  claim never panics
  claim min(a.level(axis), b.level(axis)) <= result <= max(a.level(axis), b.level(axis))

  span = (b.level(axis) - a.level(axis)).units
  share = (threshold - a.ohms) / (b.ohms - a.ohms)
  prove 0.0 <= share <= 1.0 by { cases a.ohms < threshold }
  proof share_of_span_fits(span, share)
  offset = (F64(span) * share).round().to_int(min(span, 0), max(span, 0))
    else panic("the threshold is between the two resistances")
  a.level(axis) + Micro.units(offset)
}

// Rounding can't carry a share of a span past either of its ends.
proof fn share_of_span_fits(span: Int, share: F64) {
  require -2_000_000_000_000_000 <= span <= 2_000_000_000_000_000, 0.0 <= share <= 1.0
  claim (F64(span) * share).round().to_int(min(span, 0), max(span, 0)) is not none

  if span >= 0 {
    prove 0.0 <= F64(span) * share <= F64(span)
    prove 0.0 <= (F64(span) * share).round()
  } else {
    prove F64(span) <= F64(span) * share <= 0.0
    prove (F64(span) * share).round() <= 0.0
  }
}

// Where a curve falls through two thresholds at once, rounding can't put the lower one first.
pub proof fn interpolation_keeps_order(
  a: Point,
  b: Point,
  axis: Axis,
  high: Threshold,
  low: Threshold,
) {
  require a.ohms >= high >= low > b.ohms
  claim if a.level(axis) <= b.level(axis) {
    interpolate(a, b, axis, high) <= interpolate(a, b, axis, low)
  } else {
    interpolate(a, b, axis, high) >= interpolate(a, b, axis, low)
  }

  span = (b.level(axis) - a.level(axis)).units
  prove high - a.ohms >= low - a.ohms
  prove b.ohms - a.ohms < 0.0
  (near, far) = ((high - a.ohms) / (b.ohms - a.ohms), (low - a.ohms) / (b.ohms - a.ohms))
  prove near <= far
  prove 0.0 <= near and far <= 1.0
  if span >= 0 {
    prove F64(span) * near <= F64(span) * far
    prove (F64(span) * near).round() <= (F64(span) * far).round()
  } else {
    prove F64(span) * near >= F64(span) * far
    prove (F64(span) * near).round() >= (F64(span) * far).round()
  }
}

fn find_crossings(points: [Point], threshold: Threshold, spacing: Spacing) -> List<Crossing> {
  proved require spacing.is_of(points)
  claim are_crossings_of(result, points, spacing.axis, threshold, spacing.tolerance)
  claim fall_and_rise_in_turn(result)
  claim result.is_empty() == stay_on_one_side(points, threshold)

  if points.size < 2 { return [] }

  axis = spacing.axis
  var crossings = List<Crossing>()
  for at in 1..points.size {
    invariant crossings.size
      == range_list(1, at).filter(i => changes_side(points, i, threshold)).size
    invariant every k, crossing in crossings {
      change = range_list(1, at).filter(i => changes_side(points, i, threshold))[k]
      lies_before(crossing, points, change, axis, threshold)
        and is_rightly_marked(crossing, points, change, axis, spacing.tolerance)
    }

    invariant if crossings.last() is some(last) { last.falls == (points[at - 1].ohms < threshold) }
    invariant if crossings.is_empty() {
      every i in 1..at { (points[i].ohms < threshold) == (points[0].ohms < threshold) }
    }

    (a, b) = (points[at - 1], points[at])
    if a.is_below(threshold) == b.is_below(threshold) { continue }
    crossing = Crossing {
      level: interpolate(a, b, axis, threshold),
      falls: b.is_below(threshold),
      hole: spacing.hole_between(a, b),
    }

    prove is_rightly_marked(crossing, points, at, axis, spacing.tolerance) by {
      holes.median_decides_holes(
        (b.level(axis) - a.level(axis)).abs().units,
        spacing.median.units,
        holes.distances(points, axis),
        spacing.tolerance,
      )
    }

    crossings.push(crossing)
  }

  crossings
}

// Lists every crossing, starting from the curve's normal end.
pub fn Curve.crossings(self, threshold: Threshold, tolerances: Tolerances) -> List<Crossing> {
  claim never panics
  claim terminates
  claim are_crossings_of(
    result,
    @from_normal_end(),
    @direction.swept,
    threshold,
    tolerances.along(@direction.swept),
  )
  claim fall_and_rise_in_turn(result)

  // A transition is never missed, and never made up.
  claim result.is_empty() == stay_on_one_side(@points, threshold)

  // Whichever way the sweep went, a sample that's normal at the warmer end falls below first.
  claim if @warmer_end() is some(warm) and result.first() is some(first) {
    first.falls == (warm.ohms >= threshold)
  }

  points = if @ends_normal() { @points.reversed() } else { @points }
  find_crossings(points, threshold, Spacing.of(points, @direction.swept, tolerances))
}
