import ./logs { Milli, Seconds, Signal }

fn reading(current: Signal, voltage: Signal?) -> Row {
  Row { line: 0, time: 0, temperature: 4, field: 0, current, voltage }
}

// Pairs readings that are given as a temperature and a current, with a tolerance of 3 K.
fn paired(readings: [(Int, Int)]) -> Pairing {
  rows = readings.map(((kelvins, amperes)) => {
    Row { ..reading(Pico(amperes), 0), temperature: Micro(kelvins) }
  })

  pair_up(rows, :temperature, 3, 300)
}

fn paired_currents(currents: [Int]) -> Pairing { paired(currents.map(amperes => (4, amperes))) }

fn pairing(pairs: [(Size, Size)], unpaired: [Size]) -> Pairing {
  Pairing { pairs: pairs.map(((first, second)) => Pair { first, second }), unpaired }
}

test "either current may come first, and an odd reading is left over" {
  expect paired_currents([1, -1, -1, 1, 1]) == pairing([(0, 1), (2, 3)], [4])
  expect paired_currents([]) == pairing([], [])
}

test "currents that are the same, zero or of different sizes aren't paired" {
  expect paired_currents([1, 1, -2, 0, 0, 2, -2]) == pairing([(5, 6)], [0, 1, 2, 3, 4])
}

test "an overloaded reading isn't paired" {
  rows = [reading(1, 1), reading(-1, none), reading(1, 1), reading(-1, -1)]
  expect pair_up(rows, :temperature, 3, 300) == pairing([(2, 3)], [0, 1])
}

test "a missed reading doesn't put later pairs across steps" {
  expect paired([(30, -1), (20, 1), (20, -1), (10, 1), (10, -1)]) == pairing([(1, 2), (3, 4)], [0])
}

test "a fast, uneven ramp is still paired" {
  expect paired([(30, 1), (24, -1), (21, 1), (15, -1)]) == pairing([(0, 1), (2, 3)], [])
}

test "a step is at least the tolerance, and more than twice the next gap" {
  expect paired([(30, 1), (27, -1), (26, 1)]) == pairing([(1, 2)], [0])
  expect paired([(30, 1), (28, -1), (28, 1)]) == pairing([(0, 1)], [2])
  expect paired([(30, 1), (26, -1), (24, 1)]) == pairing([(0, 1)], [2])
}

test "a sweep's last gap is a step if it's more than twice the one before" {
  expect paired([(30, 1), (29, -1), (28, 1), (10, -1)]) == pairing([(0, 1)], [2, 3])
  expect paired([(30, 1), (30, -1), (20, 1), (10, -1)]) == pairing([(0, 1), (2, 3)], [])
  expect paired([(30, 1), (10, -1)]) == pairing([(0, 1)], [])
}

test "readings are paired across one rest, earliest first, and across nothing else" {
  expect paired_currents([1, 0, -1, 0, 1]) == pairing([(0, 2)], [1, 3, 4])
  expect paired_currents([1, 0, 0, -1]) == pairing([], [0, 1, 2, 3])
  expect paired_currents([1, 2, -1]) == pairing([], [0, 1, 2])
  expect paired_currents([0, 0, 0]) == pairing([], [0, 1, 2])
}

test "a neighbor on either side comes before a partner across a rest" {
  expect paired_currents([1, 0, -1, 1, 0, -1]) == pairing([(2, 3)], [0, 1, 4, 5])
}

test "neither gap beside a rest may be a step" {
  expect paired([(30, 1), (20, 0), (20, -1)]) == pairing([], [0, 1, 2])
  expect paired([(30, 1), (30, 0), (20, -1)]) == pairing([], [0, 1, 2])
  expect paired([(30, 1), (25, 0), (20, -1)]) == pairing([(0, 2)], [1])
}

test "a rest's own voltage and time play no part" {
  rows = [reading(1, 1), Row { ..reading(0, none), time: 1000 }, reading(-1, -1)]
  expect pair_up(rows, :temperature, 3, 300) == pairing([(0, 2)], [1])
}

// Pairs in two passes, as the rules are worded, with a tolerance of 3 K and a wait of 2 seconds.
fn slow_pairing(rows: [Row]) -> Pairing {
  gaps = List.filled_by(max(rows.size - 1, 0), at => {
    (rows[at + 1].temperature - rows[at].temperature).abs()
  })

  is_step = List.filled_by(gaps.size, at => {
    beside = gaps.get(at + 1) else gaps.get(at - 1) else return false
    gaps[at] >= 3 and gaps[at] > beside * 2
  })

  var pairs = List<Pair>(), free = List.filled_by(rows.size, at => Size(at))
  for apart in [1, 2] {
    for first in 0..rows.size - apart {
      second = first + apart
      (a, b) = (rows[first], rows[second])
      if not free.has(first) or not free.has(second) { continue }
      if rows[first + 1..second].any(row => row.current != 0) { continue }
      if a.current == 0 or a.current + b.current != 0 { continue }
      if a.voltage is none or b.voltage is none { continue }
      if (a.time - b.time).abs() > 2 or is_step[first..second].has(true) { continue }
      pairs.push(Pair { first, second })
      free.retain(at => at != first and at != second)
    }
  }

  Pairing { pairs: pairs.sorted_by(pair => pair.first), unpaired: free }
}

type Sign = Int where -1 <= it <= 1
type Mishap = nothing | drift | jump | pause | clock_back | overload | stronger

test "one pass gives the pairs that two passes would" (steps: List<(Sign, Mishap)>) {
  var rows = List<Row>(), temperature: Micro = 0, time: Milli = 0
  for (sign, mishap) in steps {
    var row = reading(Pico(sign), 0)
    time += 1
    match mishap {
      :nothing => {}
      :drift => temperature += 2
      :jump => temperature += 4
      :pause => time += 1
      :clock_back => time -= 4
      :overload => row.voltage = none
      :stronger => row.current = Pico(2 * sign)
    }

    rows.push(Row { ..row, temperature, time })
  }

  expect pair_up(rows, :temperature, 3, 2) == slow_pairing(rows)
}

fn are_paired_in_two_seconds(from: Seconds, to: Seconds) -> Bool {
  rows = [Row { ..reading(1, 1), time: from }, Row { ..reading(-1, -1), time: to }]
  pair_up(rows, :temperature, 3, 2).unpaired.is_empty()
}

test "the longest wait holds either way, and for the format's extremes" {
  expect are_paired_in_two_seconds(5, 7) and are_paired_in_two_seconds(7, 5)
  expect not are_paired_in_two_seconds(5, 7.001) and not are_paired_in_two_seconds(7.001, 5)
  expect not are_paired_in_two_seconds(-999_999_999_999.999, 999_999_999_999.999)
}

test "a stray voltage cancels" {
  (forward, reversed) = (reading(0.001, 0.002003), reading(-0.001, -0.001997))
  expect resistance(forward, reversed) == 2.0 and resistance(reversed, forward) == 2.0
  expect resistance(reading(0.001, 0.000003), reading(-0.001, 0.000003)) == 0.0
}

test "the format's extremes give finite resistances" {
  (most, least) = (Pico.units(999_999_999_999_999), Pico.units(1))
  expect resistance(reading(least, most), reading(-least, -most)) == 999_999_999_999_999.0
  expect resistance(reading(most, least), reading(-most, -least)) > 0.0
}
