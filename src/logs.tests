const start = "CRYOLOG 1\nt=0 T=10 B=0.5 I=0.001 V=0.002003\n"

const first = Row {
  line: 2,
  time: 0,
  temperature: 10,
  field: 0.5,
  current: 0.001,
  voltage: 0.002003,
}

test "omitted columns keep their last values" {
  expect parse(start + "I=-0.001 t=1\n=\n").rows == [
    first,
    Row { ..first, line: 3, time: 1, current: -0.001 },
    Row { ..first, line: 4, time: 1, current: -0.001 },
  ]
}

test "an overload lasts until the next voltage" {
  rows = parse(start + "V=OVER\nt=1\nV=0\n").rows
  expect rows.map(row => row.voltage is none) == [false, true, true, false]
}

test "comments and empty lines aren't rows, but are counted as lines" {
  log = parse(concat([start, "# 5 ", [0xb5], "m wide\r\n\r\n=\r\n"]))
  expect log.rows == [first, Row { ..first, line: 5 }]
}

test "a last row with no line ending isn't read, since it may be cut short" {
  expect parse(start + "T=9") == CryoLog { rows: [first], unfinished_line: 3 }
  expect parse(start + "# The end") == CryoLog { rows: [first], unfinished_line: none }
}

test "a log may have no rows" { expect parse("CRYOLOG 1\n").rows.is_empty() }

test "numbers are exact up to the format's limits" {
  row = parse(start + "t=999999999999.999 T=-999999999.999999 V=-999.999999999999\n").rows[1]
  expect row.time == 999_999_999_999.999 and row.temperature == -999_999_999.999999
  expect row.voltage == -999.999999999999
}

test "a file without the header is refused" {
  contents = each("", "CRYOLOG 1", "CRYOLOG 2\n", "\nCRYOLOG 1\n")
  expect parse(contents) fails Damage { line: 1, problem: :not_a_log }
}

test "a first row that omits a column is refused" {
  row = each("=", "t=0 T=1 B=0 I=1")
  expect parse("CRYOLOG 1\n{row}\n") fails Damage { line: 2, problem: :incomplete_row }
}

test "a column that's unknown or repeated is refused" {
  row = each("X=1", "T", "T=1  B=1", "T=1 ", "= T=1")
  expect parse("{start}{row}\n") fails Damage { line: 3, problem: :unknown_column }
  expect parse("{start}T=1 T=1\n") fails Damage { line: 3, problem: :repeated_column }
}

test "a number that the writer couldn't have written is refused" {
  cell = each("T=", "T=-", "T=+1", "T=.5", "T=5.", "T=1e3", "T=OVER", "T=0.0000001", "V=1000")
  expect parse("{start}{cell}\n") fails Damage { line: 3, problem: :bad_number }
}
