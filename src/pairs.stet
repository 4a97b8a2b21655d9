// Pairs readings that were taken with opposite currents. They have to be neighbors, or have just a
// rest between them, since both the sample and the stray voltage change as time goes on. A rest is
// one row with the source off.
part pair_rules

import ./logs { Axis, Micro, Pico, Row }
import ./settings { MaxWait, Tolerance }

// The format's largest voltage over its smallest current is within this range.
pub type Ohms = F64 where it.abs() <= 1e16

// How much higher the voltage is with the forward current than with the reversed one.
pub type Swing = Pico where -2000 < it < 2000

// These hold positions in the sweep's rows.
pub data Pair { first: Size, second: Size }
pub data Pairing { pairs: List<Pair>, unpaired: List<Size> }

pub fn are_partners(a: Row, b: Row) -> Bool {
  claim result == can_pair(a, b)

  a.current != 0 and a.current == -b.current and a.voltage is not none and b.voltage is not none
}

fn gap_after(sweep: [Row], row: Size, swept: Axis) -> Micro {
  (sweep[row + 1].along(swept) - sweep[row].along(swept)).abs()
}

// In a sweep that moves in steps, one missed reading would otherwise have every later pair take its
// halves from two steps. A step shows as a gap of at least the tolerance that's more than twice the
// next gap, which a steady ramp doesn't have, however fast it is. The last gap is compared with the
// one before.
fn straddles_step(sweep: [Row], first: Size, swept: Axis, tolerance: Tolerance) -> Bool {
  require first + 1 < sweep.size
  claim result == step_follows(sweep, first, swept, tolerance)

  if sweep.size == 2 { return false }
  neighbor = if first + 2 < sweep.size { first + 1 } else { first - 1 }
  gap = gap_after(sweep, first, swept)
  gap >= tolerance and gap > gap_after(sweep, neighbor, swept) * 2
}

// The later row that this one could be paired with, if both were free.
fn partner(
  sweep: [Row],
  first: Size,
  swept: Axis,
  tolerance: Tolerance,
  max_wait: MaxWait,
) -> Size? {
  claim result
    == if suits_next(sweep, first, swept, tolerance, max_wait) {
      some(first + 1)
    } else if suits_after_rest(sweep, first, swept, tolerance, max_wait) {
      some(first + 2)
    } else {
      none
    }

  has_rest = (try sweep.get(first + 1)).current == 0
  second = if has_rest { first + 2 } else { first + 1 }
  (a, b) = (sweep[first], try sweep.get(second))
  if not are_partners(a, b) or (b.time - a.time).abs() > max_wait { return none }
  if straddles_step(sweep, first, swept, tolerance) { return none }
  if has_rest and straddles_step(sweep, first + 1, swept, tolerance) { return none }
  second
}

// Takes the rows of just one sweep, so that no pair can reach outside it.
pub fn pair_up(sweep: [Row], swept: Axis, tolerance: Tolerance, max_wait: MaxWait) -> Pairing {
  claim every pair in result.pairs { pair.is_allowed(sweep, swept, tolerance, max_wait) }
  claim follow_in_order(result.pairs) and ascends(result.unpaired)

  // Whatever counts as a step, no point is made up in the middle of a lone jump, wherever it is.
  claim every pair in result.pairs {
    every row in pair.first..pair.second { not gap_stands_out(sweep, row, swept, tolerance) }
  }

  // Each reading is in exactly one pair, or else is listed as unpaired.
  claim every row in 0..sweep.size { mentions(result.pairs, result.unpaired, row) == 1 }
  claim 2 * result.pairs.size + result.unpaired.size == sweep.size

  // A reading that could be paired with the next is only left over at a step or a long wait.
  claim every row in result.unpaired {
    row < sweep.size and not suits_next(sweep, row, swept, tolerance, max_wait)
  }

  // One that could be paired across a rest is only left over if a neighbor takes its partner.
  claim every row in result.unpaired {
    if suits_after_rest(sweep, row, swept, tolerance, max_wait) {
      suits_next(sweep, row + 2, swept, tolerance, max_wait)
    }
  }

  // Whatever counts as a step, a clean measurement loses no reading but an odd one at its end.
  claim if is_clean_ramp(sweep, swept, max_wait)
      or is_clean_staircase(sweep, swept, tolerance, max_wait) {
    result.pairs.size == sweep.size / 2
  }

  claim if is_rested_ramp(sweep, swept, max_wait) { result.pairs.size == (sweep.size + 1) / 4 }

  var pairs = List<Pair>(), unpaired = List<Size>(), at: Size = 0
  while at < sweep.size {
    invariant every row in 0..sweep.size {
      mentions(pairs, unpaired, row) == if row < at { 1 } else { 0 }
    }

    invariant if is_clean_ramp(sweep, swept, max_wait)
        or is_clean_staircase(sweep, swept, tolerance, max_wait) {
      pairs.size == at / 2 and (at % 2 == 0 or at == sweep.size)
    }

    invariant if is_rested_ramp(sweep, swept, max_wait) {
      pairs.size == (at + 1) / 4 and (at % 4 is 0 | 3 or at - at % 4 + 2 >= sweep.size)
    }

    second = partner(sweep, at, swept, tolerance, max_wait)
    if second == at + 1 {
      pairs.push(Pair { first: at, second: at + 1 })
      at += 2
    } else if second == at + 2 and partner(sweep, at + 2, swept, tolerance, max_wait) != at + 3 {
      // Neighbors come first, so the later reading is only free if it doesn't suit its next row.
      pairs.push(Pair { first: at, second: at + 2 })
      unpaired.push(at + 1)
      at += 3
    } else {
      unpaired.push(at)
      at += 1
    }
  }

  Pairing { pairs, unpaired }
}

// A stray voltage is the same in both readings, so it drops out of their difference. The
// differences are exact, and small enough for a float, so only the division rounds.
pub fn resistance(a: Row, b: Row) -> Ohms {
  proved require are_partners(a, b)
  claim never panics
  claim is_slope(result, a, b) or is_slope(result, b, a)

  (forward, reversed) = if a.current > 0 { (a, b) } else { (b, a) }
  (some(high), some(low)) = (forward.voltage, reversed.voltage) else panic("partners have voltages")
  F64((high - low).units) / F64((forward.current - reversed.current).units)
}

pub fn swing(a: Row, b: Row) -> Swing {
  proved require are_partners(a, b)
  claim never panics
  claim identical(resistance(a, b), F64(result.units) / F64(2 * a.current.units.abs()))

  (some(first), some(second)) = (a.voltage, b.voltage) else panic("partners have voltages")
  if a.current > 0 { first - second } else { second - first }
}

// Adding the same voltage to both readings doesn't change a single bit of the resistance.
pub proof fn stray_voltage_cancels(a: Row, b: Row, stray_a: Row, stray_b: Row, stray: Pico) {
  require are_partners(a, b), is_shifted(a, stray_a, stray), is_shifted(b, stray_b, stray)
  claim identical(resistance(stray_a, stray_b), resistance(a, b))
}

// The sample's own resistance comes back to 14 digits, whichever current comes first.
pub proof fn ohms_law_holds(a: Row, b: Row, ohms: Micro, stray: Pico) {
  require 0 <= ohms <= 1_000_000_000
  require can_pair(a, b), is_ohmic(a, ohms, stray), is_ohmic(b, ohms, stray)
  claim (resistance(a, b) * 1e6 - F64(ohms.units)).abs() <= F64(ohms.units) * 1e-14 + 1e-30

  (forward, reversed) = if a.current > 0 { (a, b) } else { (b, a) }
  (some(high), some(low)) = (forward.voltage, reversed.voltage) else return
  division_is_close((high - low).units, (forward.current - reversed.current).units, ohms.units)
}

proof fn division_is_close(volts: Int, amperes: Int, micro_ohms: Int) {
  require 1 <= amperes <= 2_000_000_000_000_000, 0 <= volts <= 2_000_000_000_000_000
  require 0 <= micro_ohms <= 1_000_000_000_000_000, volts * 1_000_000 == amperes * micro_ohms
  claim (F64(volts) / F64(amperes) * 1e6 - F64(micro_ohms)).abs() <= F64(micro_ohms) * 1e-14 + 1e-30
}
