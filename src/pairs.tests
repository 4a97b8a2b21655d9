import ./logs { Seconds, Signal }

fn reading(current: Signal, voltage: Signal?) -> Row {
  Row { line: 0, time: 0, temperature: 4, field: 0, current, voltage }
}

// Pairs readings that are given as a temperature and a current, with a tolerance of 3 K.
fn paired(readings: [(Int, Int)]) -> Pairing {
  rows = readings.map(((kelvins, amperes)) => {
    Row { ..reading(Pico(amperes), 0), temperature: Micro(kelvins) }
  })

  pair_up(rows, :temperature, 3, 300)
}

fn paired_currents(currents: [Int]) -> Pairing { paired(currents.map(amperes => (4, amperes))) }

test "either current may come first, and an odd reading is left over" {
  expect paired_currents([1, -1, -1, 1, 1]) == Pairing { firsts: [0, 2], unpaired: [4] }
  expect paired_currents([]) == Pairing { firsts: [], unpaired: [] }
}

test "currents that are the same, zero or of different sizes aren't paired" {
  expect paired_currents([1, 1, -2, 0, 0, 2, -2])
    == Pairing { firsts: [5], unpaired: [0, 1, 2, 3, 4] }
}

test "an overloaded reading isn't paired" {
  rows = [reading(1, 1), reading(-1, none), reading(1, 1), reading(-1, -1)]
  expect pair_up(rows, :temperature, 3, 300) == Pairing { firsts: [2], unpaired: [0, 1] }
}

test "a missed reading doesn't put later pairs across steps" {
  expect paired([(30, -1), (20, 1), (20, -1), (10, 1), (10, -1)])
    == Pairing { firsts: [1, 3], unpaired: [0] }
}

test "a fast, uneven ramp is still paired" {
  expect paired([(30, 1), (24, -1), (21, 1), (15, -1)]) == Pairing { firsts: [0, 2], unpaired: [] }
}

test "a step is at least the tolerance, and more than twice the next gap" {
  expect paired([(30, 1), (27, -1), (26, 1)]) == Pairing { firsts: [1], unpaired: [0] }
  expect paired([(30, 1), (28, -1), (28, 1)]) == Pairing { firsts: [0], unpaired: [2] }
  expect paired([(30, 1), (26, -1), (24, 1)]) == Pairing { firsts: [0], unpaired: [2] }
}

test "a sweep's last gap is a step if it's more than twice the one before" {
  expect paired([(30, 1), (29, -1), (28, 1), (10, -1)]) == Pairing { firsts: [0], unpaired: [2, 3] }
  expect paired([(30, 1), (30, -1), (20, 1), (10, -1)]) == Pairing { firsts: [0, 2], unpaired: [] }
  expect paired([(30, 1), (10, -1)]) == Pairing { firsts: [0], unpaired: [] }
}

fn are_paired_in_two_seconds(from: Seconds, to: Seconds) -> Bool {
  rows = [Row { ..reading(1, 1), time: from }, Row { ..reading(-1, -1), time: to }]
  pair_up(rows, :temperature, 3, 2).unpaired.is_empty()
}

test "the longest wait holds either way, and for the format's extremes" {
  expect are_paired_in_two_seconds(5, 7) and are_paired_in_two_seconds(7, 5)
  expect not are_paired_in_two_seconds(5, 7.001) and not are_paired_in_two_seconds(7.001, 5)
  expect not are_paired_in_two_seconds(-999_999_999_999.999, 999_999_999_999.999)
}

test "a stray voltage cancels" {
  (forward, reversed) = (reading(0.001, 0.002003), reading(-0.001, -0.001997))
  expect resistance(forward, reversed) == 2.0 and resistance(reversed, forward) == 2.0
  expect resistance(reading(0.001, 0.000003), reading(-0.001, 0.000003)) == 0.0
}

test "the format's extremes give finite resistances" {
  (most, least) = (Pico.units(999_999_999_999_999), Pico.units(1))
  expect resistance(reading(least, most), reading(-least, -most)) == 999_999_999_999_999.0
  expect resistance(reading(most, least), reading(-most, -least)) > 0.0
}
