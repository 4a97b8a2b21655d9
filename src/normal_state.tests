// Points at half an ampere, where a swing of 1 V is 1 ohm.
fn points(resistances: [Swing]) -> List<Point> {
  resistances.map(swing => {
    Point { temperature: 0, field: 0, current: 0.5, swing, ohms: F64(swing.units) / 1e12 }
  })
}

fn normal_of(resistances: [Swing]) -> F64? { find(points(resistances))?.ohms }
fn run_of(count: Size, ohms: Swing) -> List<Swing> { List.filled(count, ohms) }

test "the normal resistance is the median of at least five points" {
  expect normal_of([2.1, 1.9, 2.05, 2, 2.02, 0, 0]) == 2.02
  expect normal_of(run_of(5, 2)) == 2.0
  expect normal_of(run_of(each(0..5), 2)) is none
}

test "it's taken from a tenth of the points, rounded up, and is the smaller middle one" {
  first: List<Swing> = [2.06, 2.05, 2.04, 2.03, 2.02, 2.01, 2.07]
  expect normal_of(first + run_of(43, 0)) == 2.04
  expect normal_of(first + run_of(each(44, 53), 0)) == 2.03
  expect normal_of(first + run_of(54, 0)) == 2.04
}

test "it has to be more than 0" { expect normal_of(run_of(5, each(0, -2))) is none }

test "three quarters of the points have to be within 10% of it, exactly" {
  expect normal_of([2, 2, 2, 2, 0]) == 2.0
  expect normal_of([2, 2, 2, 0, 9]) is none
  expect normal_of(run_of(6, 2) + run_of(74, 0)) == 2.0
  expect normal_of(run_of(5, 2) + run_of(75, 9)) is none
  expect normal_of([2.2, 2.2, 2, 1.8, 1.8]) == 2.0
  expect normal_of([2.200000000001, 2.2, 2, 1.8, 1.799999999999]) is none
}

test "the levels are the floats that exactly 90%, 50% and 10% would be" {
  thousandths = each(1..2000)
  expected = Normal {
    ohms: F64(thousandths) / 1000.0,
    onset: F64(9 * thousandths) / 10_000.0,
    midpoint: F64(5 * thousandths) / 10_000.0,
    foot: F64(thousandths) / 10_000.0,
  }

  expect Normal.given(expected.ohms) == expected
  expect Normal.measured(Pico.units(6 * thousandths), Pico.units(3000)) == expected
}

test "a resistance with endless digits has exact levels too" {
  expect Normal.measured(0.02, 0.003)
    == Normal { ohms: 10.0 / 3.0, onset: 3.0, midpoint: 5.0 / 3.0, foot: 1.0 / 3.0 }
}

test "the smallest and largest thresholds can be given" {
  expect Normal.given(5e-324).foot == 5e-324
  expect Normal.given(F64.max_value()).onset > 1.6e308
}

test "any threshold can be given" (ohms: PositiveOhms) { expect Normal.given(ohms).onset <= ohms }
