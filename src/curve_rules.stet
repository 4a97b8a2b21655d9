// The terms that the claims about curves use.
part of curves

// The point comes from these two readings, whose currents are opposite. A mean may be rounded by
// half a millionth.
pub spec fn Point.stands_for(self, a: Row, b: Row) -> Bool {
  pairs.can_pair(a, b)
    and (2 * @temperature.units - a.temperature.units - b.temperature.units).abs() <= 1
    and (2 * @field.units - a.field.units - b.field.units).abs() <= 1
    and @current == max(a.current, b.current)
    and identical(@ohms, pairs.resistance(a, b))
}

// The curve has a point for each pair, and a line for each unpaired reading, in the same order.
pub spec fn Curve.follows(self, pairing: Pairing, sweep: [Row]) -> Bool {
  @points.size == pairing.firsts.size
    and @unpaired_lines.size == pairing.unpaired.size
    and (every i, first in pairing.firsts {
      first + 1 < sweep.size and @points[i].stands_for(sweep[first], sweep[first + 1])
    })
    and (every i, row in pairing.unpaired {
      row < sweep.size and @unpaired_lines[i] == sweep[row].line
    })
}

// No point uses a reading from anywhere but these rows.
pub spec fn Curve.stays_within(self, sweep: [Row]) -> Bool {
  every point in @points {
    any first in 0..sweep.size - 1 { point.stands_for(sweep[first], sweep[first + 1]) }
  }
}
