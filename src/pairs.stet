// Pairs neighboring readings that were taken with opposite currents. Only neighbors are paired,
// since both the sample and the stray voltage change as time goes on.
import ./logs { Pico, Row }
import ./sweeps { Axis, Tolerance }

// Positions in the sweep's rows. Each of `firsts` is paired with the row after it.
pub data Pairing { firsts: List<Size>, unpaired: List<Size> }

pub spec fn have_opposite_currents(a: Row, b: Row) -> Bool {
  a.current + b.current == 0 and a.current != b.current
}

pub fn are_partners(a: Row, b: Row) -> Bool {
  claim result == (have_opposite_currents(a, b) and a.voltage is not none and b.voltage is not none)

  a.current != 0 and a.current == -b.current and a.voltage is not none and b.voltage is not none
}

// In a sweep that moves in steps, one missed reading would otherwise have every later pair take its
// halves from two steps. A step shows as a gap of at least the tolerance that's more than twice the
// next gap, which a steady ramp doesn't have, however fast it is.
fn straddles_step(sweep: [Row], first: Size, swept: Axis, tolerance: Tolerance) -> Bool {
  third = sweep.get(first + 2) else return false
  gap = (swept.level(sweep[first + 1]) - swept.level(sweep[first])).abs()
  next_gap = (swept.level(third) - swept.level(sweep[first + 1])).abs()
  gap >= tolerance and gap > next_gap * 2
}

spec fn starts_pair(sweep: [Row], first: Size) -> Bool {
  first + 1 < sweep.size and are_partners(sweep[first], sweep[first + 1])
}

spec fn is_left_over(sweep: [Row], row: Size, swept: Axis, tolerance: Tolerance) -> Bool {
  row < sweep.size and (not starts_pair(sweep, row) or straddles_step(sweep, row, swept, tolerance))
}

spec fn mentions(firsts: [Size], unpaired: [Size], row: Int) -> Int {
  firsts.count(first => first <= row <= first + 1) + unpaired.count(other => other == row)
}

// Takes the rows of just one sweep, so that no pair can reach outside it.
pub fn pair_up(sweep: [Row], swept: Axis, tolerance: Tolerance) -> Pairing {
  claim every first in result.firsts { starts_pair(sweep, first) }

  // Each reading is in exactly one pair, or else is listed as unpaired.
  claim every row in 0..sweep.size { mentions(result.firsts, result.unpaired, row) == 1 }

  // A reading that could be paired with the next is only left over at a step.
  claim every row in result.unpaired { is_left_over(sweep, row, swept, tolerance) }

  var firsts = List<Size>(), unpaired = List<Size>(), at: Size = 0
  while at < sweep.size {
    invariant every row in 0..sweep.size {
      mentions(firsts, unpaired, row) == if row < at { 1 } else { 0 }
    }

    has_partner = at + 1 < sweep.size and are_partners(sweep[at], sweep[at + 1])
    if has_partner and not straddles_step(sweep, at, swept, tolerance) {
      firsts.push(at)
      at += 2
    } else {
      unpaired.push(at)
      at += 1
    }
  }

  Pairing { firsts, unpaired }
}

// In ohms. A stray voltage is the same in both readings, so it drops out of their difference. The
// differences are exact, and small enough for a float, so only the division rounds.
pub fn resistance(a: Row, b: Row) -> F64 {
  proved require are_partners(a, b)

  (forward, reversed) = if a.current > 0 { (a, b) } else { (b, a) }
  (some(high), some(low)) = (forward.voltage, reversed.voltage) else panic("partners have voltages")
  F64((high - low).units) / F64((forward.current - reversed.current).units)
}

// Adding the same voltage to both readings doesn't change a single bit of the resistance.
pub proof fn stray_voltage_cancels(a: Row, b: Row, stray_a: Row, stray_b: Row, stray: Pico) {
  require are_partners(a, b), is_shifted(a, stray_a, stray), is_shifted(b, stray_b, stray)
  claim identical(resistance(stray_a, stray_b), resistance(a, b))
}

spec fn is_shifted(row: Row, shifted: Row, stray: Pico) -> Bool {
  (some(volts), some(shifted_volts)) = (row.voltage, shifted.voltage) else return false
  shifted.current == row.current and shifted_volts - volts == stray
}
