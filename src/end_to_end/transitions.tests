// The lines of the table of transitions.
import server/scenarios { run_command }
import ../logs { Coordinate, Micro, Row }
import ../sample_rows { in_turn, log_of, overloaded, pair, pairs_along, ramp }
import ./harness { table_of, with_log }

test "a cooling and a warming each get a line" with scenarios {
  cooling = pairs_along(:temperature, ramp(12, -1, [2, 2, 2, 2, 2, 0, 0]))
  warming = pairs_along(:temperature, ramp(3, 1, [0, 0.5, 3, 4, 4.1, 3.9, 4, 4.2]), held: 2)
  log = log_of(cooling + warming, stray: 0.0001)

  with_log(log, () => {
    expect run_command("transitions log") == table_of([
      "1,cooling,0.001,2.000000e+00,7.5,0,7.9,7.1,0.8,K,",
      "2,warming,0.001,4.000000e+00,4.6,2,5.6,3.8,1.8,K,",
    ])
  })
}

test "a noisy cooling with seven crossings has one transition" with scenarios {
  milliohms = [
    2040, 1960, 2000, 2020, 2060, 1980, 2000, 2000, 2000, 2000, 0, 2000, 2000, 2000, 2000, 2000,
    2000, 2000, 2000, 2000, 2000, 2000, 2000, 2000, 2000, 1900, 1400, 900, 1100, 600, 100, 0, 0, 0,
    0, 0, 0, 0, 0, 0, 2000, 0, 0, 0, 0, 0, 0, 0, 0, 0, 0,
  ]

  points = ramp(10, -0.1, milliohms.map(value => Micro.units(1000 * value)))
  log = log_of(pairs_along(:temperature, points), stray: 0.0001)

  with_log(log, () => {
    expect run_command("transitions log")
      == table_of(["1,cooling,0.001,2.000000e+00,7.32,0,7.48,7.02,0.46,K,"])
  })
}

test "each current gets a line, with empty cells for what it doesn't reach" with scenarios {
  strong = pairs_along(:temperature, ramp(12, -1, [2, 2, 2, 2, 2, 2, 1.9, 1.5]), amperes: 0.002)
  weak = pairs_along(:temperature, ramp(12, -1, [2, 2, 2, 2, 2, 1.6, 0.6, 0.4]))
  log = log_of(in_turn([strong, weak]), stray: 0.0001)

  with_log(log, () => {
    expect run_command("transitions log") == table_of([
      "1,cooling,0.001,2.000000e+00,6.4,0,7.5,,,K,",
      "1,cooling,0.002,2.000000e+00,,,,,,K,above half",
    ])
  })
}

test "a curve with no flat end needs --normal, and a sweep with no pairs is listed" with scenarios {
  cooling = pairs_along(:temperature, ramp(9, -1, [1.6, 1.2, 0.4, 0, 0, 0]))
  magnet = pairs_along(:field, ramp(2, 1, [0, 0, 0]), held: 4)
  warming = overloaded(pairs_along(:temperature, ramp(10, 1, [2, 2, 2]), held: 6))
  log = log_of(cooling + pair(12, 2, teslas: 1) + magnet + warming, stray: 0.0001)

  with_log(log, () => {
    unused = ["lines 14-15 (2 rows): temperature and field move together"]
    expect run_command("transitions log") == table_of(
      [
        "1,cooling,0.001,,,,,,,K,no normal end",
        "2,field up,0.001,,,,,,,T,no normal end",
        "3,warming,,,,,,,,K,no pairs",
      ],
      unused,
    )

    expect run_command("transitions log --normal 2") == table_of(
      [
        "1,cooling,0.001,2.000000e+00,7.75,0,,6.5,,K,",
        "2,field up,0.001,2.000000e+00,,,,,,T,below half",
        "3,warming,,,,,,,,K,no pairs",
      ],
      unused,
    )
  })
}

test "a magnet sweep through zero gets a line for each half" with scenarios {
  var rows = List<Row>(), kelvins: Coordinate = 4
  for (teslas, ohms) in ramp(-7, 1, [2, 2, 2, 2, 2, 0, 0, 0, 0, 4, 4, 4, 4, 4]) {
    rows += pair(kelvins, ohms, teslas)
    kelvins += 0.002
  }

  log = log_of(rows, stray: 0.0001)

  with_log(log, () => {
    expect run_command("transitions log") == table_of([
      "1,field up,0.001,2.000000e+00,4.009,-2.5,-2.9,-2.1,0.8,T,",
      "1,field up,0.001,4.000000e+00,4.017,1.5,1.9,1.1,0.8,T,",
    ])
  })
}

test "a half of one point keeps its line" with scenarios {
  weakest = "t=0 T=4 B=-0.1 I=1 V=0\nI=-1\n"
  with_log("CRYOLOG 1\n{weakest}B=0.4 I=1\nI=-1\nB=0.9 I=1 V=2\nI=-1 V=-2\n", () => {
    expect run_command("transitions log")
      == table_of(["1,field up,1,,,,,,,T,no normal end", "1,field up,1,,,,,,,T,no normal end"])
    expect run_command("transitions log --normal 2") == table_of([
      "1,field up,1,2.000000e+00,,,,,,T,below half",
      "1,field up,1,2.000000e+00,4,0.65,0.85,0.45,0.4,T,",
    ])
  })
}

test "a half of one point can be negative" with scenarios {
  with_log(log_of(pairs_along(:field, ramp(-0.1, 0.5, [-1, 0, 2]), held: 4)), () => {
    expect run_command("transitions log --normal 2") == table_of([
      "1,field up,0.001,2.000000e+00,,,,,,T,negative",
      "1,field up,0.001,2.000000e+00,4,0.65,0.85,0.45,0.4,T,",
    ])
  })
}
