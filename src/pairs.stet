// Pairs neighboring readings that were taken with opposite currents. Only neighbors are paired,
// since both the sample and the stray voltage change as time goes on.
import ./logs { Row }
import ./sweeps { Axis, Tolerance }

// Positions in the sweep's rows. Each of `firsts` is paired with the row after it.
pub data Pairing { firsts: List<Size>, unpaired: List<Size> }

pub fn are_partners(a: Row, b: Row) -> Bool {
  a.current != 0 and a.current == -b.current and a.voltage is not none and b.voltage is not none
}

// In a sweep that moves in steps, one missed reading would otherwise have every later pair take its
// halves from two steps. A step shows as a gap of at least the tolerance that's more than twice the
// next gap, which a steady ramp doesn't have, however fast it is.
fn straddles_step(sweep: [Row], first: Size, swept: Axis, tolerance: Tolerance) -> Bool {
  third = sweep.get(first + 2) else return false
  gap = (swept.level(sweep[first + 1]) - swept.level(sweep[first])).abs()
  next_gap = (swept.level(third) - swept.level(sweep[first + 1])).abs()
  gap >= tolerance and gap > next_gap * 2
}

// Takes the rows of just one sweep, so that no pair can reach outside it.
pub fn pair_up(sweep: [Row], swept: Axis, tolerance: Tolerance) -> Pairing {
  var firsts = List<Size>(), unpaired = List<Size>(), at: Size = 0
  while at < sweep.size {
    has_partner = at + 1 < sweep.size and are_partners(sweep[at], sweep[at + 1])
    if has_partner and not straddles_step(sweep, at, swept, tolerance) {
      firsts.push(at)
      at += 2
    } else {
      unpaired.push(at)
      at += 1
    }
  }

  Pairing { firsts, unpaired }
}

// In ohms. A stray voltage is the same in both readings, so it drops out of their difference. The
// differences are exact, and small enough for a float, so only the division rounds.
pub fn resistance(a: Row, b: Row) -> F64 {
  require are_partners(a, b)

  (forward, reversed) = if a.current > 0 { (a, b) } else { (b, a) }
  (some(high), some(low)) = (forward.voltage, reversed.voltage) else panic("partners have voltages")
  F64((high - low).units) / F64((forward.current - reversed.current).units)
}
