// The terms that the claims about curves use.
part of curves

// The point comes from these two readings, whose currents are opposite. A mean may be rounded by
// half a millionth.
pub spec fn Point.stands_for(self, a: Row, b: Row) -> Bool {
  pairs.can_pair(a, b)
    and (2 * @temperature.units - a.temperature.units - b.temperature.units).abs() <= 1
    and (2 * @field.units - a.field.units - b.field.units).abs() <= 1
    and @current == max(a.current, b.current)
    and identical(@ohms, pairs.resistance(a, b))
    and @swing == pairs.swing(a, b)
}

// Each point is on the one curve that has its current. A curve has no other points, and keeps their
// order.
spec fn are_curves_of(curves: [Curve], points: [Point], direction: Direction) -> Bool {
  (every i in 1..curves.size { curves[i - 1].current < curves[i].current })
    and (every point in points {
      any curve in curves { curve.current == point.current }
    })
    and every curve in curves {
      curve.direction == direction
        and curve.points.size > 0
        and identical(curve.points, points.filter(point => point.current == curve.current))
    }
}

// The curves have a point for each pair, and there's a line for each unpaired reading, in order.
pub spec fn Measurement.follows(
  self,
  pairing: Pairing,
  sweep: [Row],
  direction: Direction,
) -> Bool {
  (every pair in pairing.pairs {
    pair.first < pair.second < sweep.size and pairs.can_pair(sweep[pair.first], sweep[pair.second])
  })
    and are_curves_of(
      @curves,
      pairing.pairs.map(pair => Point.of(sweep[pair.first], sweep[pair.second])),
      direction,
    )
    and @unpaired_lines.size == pairing.unpaired.size
    and (every i, row in pairing.unpaired {
      row < sweep.size and @unpaired_lines[i] == sweep[row].line
    })
}

spec fn Point.comes_from(self, sweep: [Row], max_wait: MaxWait) -> Bool {
  opaque
  any first in 0..sweep.size - 1 {
    second = if sweep[first + 1].current == 0 { first + 2 } else { first + 1 }
    second < sweep.size
      and @stands_for(sweep[first], sweep[second])
      and pairs.can_pair_within(sweep[first], sweep[second], max_wait)
  }
}

// No point uses a reading from anywhere but these rows, or two with a long wait between them.
pub spec fn Measurement.stays_within(self, sweep: [Row], max_wait: MaxWait) -> Bool {
  every curve in @curves {
    every point in curve.points { point.comes_from(sweep, max_wait) }
  }
}

spec fn point_count(curves: [Curve]) -> Int { curves.sum(curve => curve.points.size) }

pub spec fn Measurement.row_count(self) -> Int { 2 * point_count(@curves) + @unpaired_lines.size }

// The points, starting from the warmer of their own ends, or from the one with the stronger field.
// The sweep's direction only settles a tie in temperature.
pub spec fn Curve.from_normal_end(self) -> [Point] {
  (some(first), some(last)) = (@points.first(), @points.last()) else return @points
  is_backward = match @direction {
    :cooling => last.temperature.units > first.temperature.units
    :warming => last.temperature.units >= first.temperature.units
    :field_down | :field_up => last.field.units.abs() > first.field.units.abs()
  }

  if is_backward { @points.reversed() } else { @points }
}
