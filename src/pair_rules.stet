// The terms that the claims about pairs use. They share no helper with the code that they judge.
part of pairs

pub spec fn have_opposite_currents(a: Row, b: Row) -> Bool {
  a.current + b.current == 0 and a.current != b.current
}

pub spec fn can_pair(a: Row, b: Row) -> Bool {
  have_opposite_currents(a, b) and a.voltage is not none and b.voltage is not none
}

pub spec fn can_pair_within(a: Row, b: Row, max_wait: MaxWait) -> Bool {
  can_pair(a, b) and -max_wait.units <= a.time.units - b.time.units <= max_wait.units
}

// In millionths of a kelvin or a tesla.
spec fn distance(a: Row, b: Row, axis: Axis) -> Int {
  match axis {
    :temperature => (a.temperature.units - b.temperature.units).abs()
    :field => (a.field.units - b.field.units).abs()
  }
}

spec fn step_follows(sweep: [Row], row: Int, swept: Axis, tolerance: Tolerance) -> Bool {
  if row < 0 or row + 2 >= sweep.size { return gap_stands_out(sweep, row, swept, tolerance) }
  gap = distance(sweep[row], sweep[row + 1], swept)
  gap >= tolerance.units and gap > 2 * distance(sweep[row + 1], sweep[row + 2], swept)
}

// The gap after this row is at least the tolerance, and more than twice each gap beside it.
spec fn gap_stands_out(sweep: [Row], row: Int, swept: Axis, tolerance: Tolerance) -> Bool {
  if row < 0 or row + 1 >= sweep.size or sweep.size == 2 { return false }
  gap = distance(sweep[row], sweep[row + 1], swept)
  gap >= tolerance.units
    and (row == 0 or gap > 2 * distance(sweep[row - 1], sweep[row], swept))
    and (row + 2 == sweep.size or gap > 2 * distance(sweep[row + 1], sweep[row + 2], swept))
}

spec fn suits_next(
  sweep: [Row],
  row: Int,
  swept: Axis,
  tolerance: Tolerance,
  max_wait: MaxWait,
) -> Bool {
  0 <= row < sweep.size - 1
    and can_pair_within(sweep[row], sweep[row + 1], max_wait)
    and not step_follows(sweep, row, swept, tolerance)
}

spec fn suits_after_rest(
  sweep: [Row],
  row: Int,
  swept: Axis,
  tolerance: Tolerance,
  max_wait: MaxWait,
) -> Bool {
  0 <= row < sweep.size - 2
    and sweep[row + 1].current == 0
    and can_pair_within(sweep[row], sweep[row + 2], max_wait)
    and not step_follows(sweep, row, swept, tolerance)
    and not step_follows(sweep, row + 1, swept, tolerance)
}

// Neighbors come first, so a pair across a rest can't take a reading that suits its next row.
spec fn Pair.is_allowed(
  self,
  sweep: [Row],
  swept: Axis,
  tolerance: Tolerance,
  max_wait: MaxWait,
) -> Bool {
  if @second == @first + 1 { return suits_next(sweep, @first, swept, tolerance, max_wait) }
  @second == @first + 2
    and suits_after_rest(sweep, @first, swept, tolerance, max_wait)
    and not suits_next(sweep, @second, swept, tolerance, max_wait)
}

spec fn mentions(pairs: [Pair], unpaired: [Size], row: Int) -> Int {
  pairs.count(pair => pair.first == row or pair.second == row)
    + unpaired.count(other => other == row)
}

spec fn follow_in_order(pairs: [Pair]) -> Bool {
  every i in 1..pairs.size { pairs[i - 1].second < pairs[i].first }
}

spec fn ascends(positions: [Size]) -> Bool {
  every i in 1..positions.size { positions[i - 1] < positions[i] }
}

// No gap is more than twice the next, and the last isn't more than twice the one before.
spec fn is_steady(sweep: [Row], swept: Axis) -> Bool {
  every at in 2..sweep.size {
    earlier = distance(sweep[at - 2], sweep[at - 1], swept)
    later = distance(sweep[at - 1], sweep[at], swept)
    earlier <= 2 * later and (at < sweep.size - 1 or later <= 2 * earlier)
  }
}

// The current is reversed at every reading, with no long wait.
spec fn is_clean_ramp(sweep: [Row], swept: Axis, max_wait: MaxWait) -> Bool {
  is_steady(sweep, swept)
    and every at in 1..sweep.size { can_pair_within(sweep[at - 1], sweep[at], max_wait) }
}

// The same, but with the source off for one row after each reading.
spec fn is_rested_ramp(sweep: [Row], swept: Axis, max_wait: MaxWait) -> Bool {
  is_steady(sweep, swept) and every at in 1..sweep.size {
    if at % 2 == 1 {
      sweep[at].current == 0
    } else {
      can_pair_within(sweep[at - 2], sweep[at], max_wait)
    }
  }
}

// The readings come in twos, with opposite currents, and only a wobble and a short wait in between.
spec fn is_clean_staircase(
  sweep: [Row],
  swept: Axis,
  tolerance: Tolerance,
  max_wait: MaxWait,
) -> Bool {
  every at in 0..sweep.size - 1 {
    if at % 2 == 0 {
      can_pair_within(sweep[at], sweep[at + 1], max_wait)
        and distance(sweep[at], sweep[at + 1], swept) < tolerance.units
    }
  }
}

// The change in voltage between two readings, over the change in current.
spec fn is_slope(ohms: F64, from: Row, to: Row) -> Bool {
  (some(before), some(after)) = (from.voltage, to.voltage) else return false
  ohms == F64(after.units - before.units) / F64(to.current.units - from.current.units)
}

// V = IR + the stray voltage, exactly.
spec fn is_ohmic(row: Row, ohms: Micro, stray: Pico) -> Bool {
  volts = row.voltage else return false
  (volts.units - stray.units) * 1_000_000 == row.current.units * ohms.units
}

spec fn is_shifted(row: Row, shifted: Row, stray: Pico) -> Bool {
  (some(volts), some(shifted_volts)) = (row.voltage, shifted.voltage) else return false
  shifted.current == row.current and shifted_volts - volts == stray
}
