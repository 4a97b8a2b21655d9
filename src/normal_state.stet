// A curve's normal resistance, and the three levels that a transition is measured at.
//
// Each level is worked out exactly and then rounded once, as a point's resistance is. So a point
// that's right on a level gets the same float, and isn't below it. Multiplying floats wouldn't do,
// since 0.1 * 3.0 is more than 0.3.
import ./curves { Amplitude, Point, PositiveOhms }
import ./logs { Pico }
import ./medians { is_median }
import ./pairs { Swing }

const fewest_points = 5

// These are 100%, 90%, 50% and 10% of the normal resistance.
pub data Normal {
  ohms: PositiveOhms,
  onset: PositiveOhms,
  midpoint: PositiveOhms,
  foot: PositiveOhms,
} where onset >= midpoint >= foot

// Works from the decimal digits that the user typed.
fn tenths_of(ohms: PositiveOhms, tenths: Int) -> PositiveOhms {
  (digits, exponent) = ohms.decimal_digits() else panic("a threshold is finite")

  // A level that's too small for a float is rounded up, so that 0 ohms is still below it.
  smallest = F64.from_bits(1)
  max(F64.from_decimal(tenths * digits, exponent - 1), smallest)
}

pub fn Normal.given(ohms: PositiveOhms) -> Normal {
  claim result.ohms == ohms

  Normal { ohms, onset: tenths_of(ohms, 9), midpoint: tenths_of(ohms, 5), foot: tenths_of(ohms, 1) }
}

spec fn is_share(level: F64, share: F64, whole: F64) -> Bool {
  (level - share * whole).abs() <= 1e-14 * whole
}

spec fn Normal.has_right_levels(self) -> Bool {
  is_share(@onset, 0.9, @ohms) and is_share(@midpoint, 0.5, @ohms) and is_share(@foot, 0.1, @ohms)
}

fn Normal.measured(swing: Swing, current: Amplitude) -> Normal {
  require swing > 0
  claim result.has_right_levels()

  // A float holds each of these products exactly, for any swing up to 1,000 V.
  (volts, amperes) = (swing.units, 2 * current.units)
  Normal {
    ohms: F64(volts) / F64(amperes),
    onset: F64(9 * volts) / F64(10 * amperes),
    midpoint: F64(volts) / F64(2 * amperes),
    foot: F64(volts) / F64(10 * amperes),
  }
}

// The swings of the first tenth of the points, rounded up, but at least five.
spec fn end_swings(points: [Point]) -> [Int] {
  points[..min(max((points.size + 9) / 10, 5), points.size)].map(point => point.swing.units)
}

// There are enough of them, their median is more than 0, and three quarters are within 10% of it.
spec fn are_flat_at(median: Int, swings: [Int]) -> Bool {
  close = swings.count(swing => 9 * median <= 10 * swing <= 11 * median)
  swings.size >= 5 and is_median(median, swings) and median > 0 and 4 * close >= 3 * swings.size
}

// The median swing of the first points, if they're flat.
fn flat_swing(points: [Point]) -> Swing? {
  spec swings = end_swings(points)
  claim if result is some(median) { are_flat_at(median.units, swings) }
  claim if result is none {
    every median in swings { not are_flat_at(median, swings) }
  }

  if points.size < fewest_points { return none }

  var end = points[..max(points.size.ceil_div(10), fewest_points)].map(point => point.swing.units)
  prove end == swings
  end.sort()
  proof medians.middle_is_median(end)
  median = end[(end.size - 1) / 2]
  prove is_median(median, swings)
  prove every other in swings {
    if is_median(other, swings) { other == median }
  } by {
    medians.median_is_unique(other, median, swings)
  }

  close = end.count(swing => (swing - median).abs() * 10 <= median)
  prove close == swings.count(swing => (swing - median).abs() * 10 <= median)
  prove close == swings.count(swing => 9 * median <= 10 * swing <= 11 * median)
  if median > 0 and 4 * close >= 3 * end.size { Pico.units(median) } else { none }
}

// The points have one size of current, and begin at the normal end.
pub fn find(points: [Point]) -> Normal? {
  claim never panics
  claim terminates
  claim (result is none) == (flat_swing(points) is none)
  claim if result is some(normal) and flat_swing(points) is some(median) {
    normal.ohms == F64(median.units) / F64(2 * points[0].current.units)
      and normal.has_right_levels()
  }

  swing = try flat_swing(points)
  Normal.measured(swing, points[0].current)
}
