import ./logs { Damage, Coordinate, Seconds, Signal }
import ./old_reader { Refused }

const one_row = "CRYOLOG 1\nt=0 T=4.2 B=0 I=0.001 V=OVER\n"
const its_row = OldRow { time: 0.0, temperature: 4.2, field: 0.0, current: 0.001, voltage: none }

// Damage that both readers find is agreement too.
fn readers_agree(contents: [u8]) -> Bool {
  _ = parse_with_both(contents) catch e { return e is Damage(_) }
  true
}

// These tests run the real Python.
test "the readers agree on every number that the format holds" (
  changes: List<(Seconds?, Coordinate?, Coordinate?, Signal?, Signal?)>,
) {
  var log = copy one_row
  for (time, temperature, field, current, voltage) in changes {
    var cells = List<Text>()
    if time is some(value) { cells.push("t={value}") }
    if temperature is some(value) { cells.push("T={value}") }
    if field is some(value) { cells.push("B={value}") }
    if current is some(value) { cells.push("I={value}") }
    if voltage is some(value) { cells.push("V={value}") }
    log.add(if cells.is_empty() { "=\n" } else { cells.join(" ") + "\n" })
  }

  expect parse_with_both(log).rows.size == changes.size + 1
}

const every_feature =
  "CRYOLOG 1\r\n# a\nt=0.125 T=4.2 B=-0 I=-100 V=0.000000000001\n\n=\nV=OVER T=3\nt=1"

test "the readers agree on a log with any one byte changed, added or removed" {
  for at in 0..every_feature.size {
    (head, tail) = (every_feature.bytes[..at], every_feature.bytes[at..])
    expect readers_agree(head)
    expect readers_agree(concat([head, tail[1..]]))
    for byte in concat(["019.-+e_= \t\r\n#tTV", [0, 0x0b, 0x85, 0xa0, 0xb2]]) {
      expect readers_agree(concat([head, [byte], tail]))
      expect readers_agree(concat([head, [byte], tail[1..]]))
    }
  }
}

test "the readers agree on any bytes after a good start" (rest: List<u8>) {
  expect readers_agree(concat([one_row, rest, "\n"]))
}

// These tests stand in for an old reader that gives another answer.
test "the smallest difference in any column is found" {
  tiny = F64.smallest_normal()
  changed = each(
    OldRow { ..its_row, time: tiny },
    OldRow { ..its_row, temperature: its_row.temperature.nextafter(5.0) },
    OldRow { ..its_row, field: tiny },
    OldRow { ..its_row, current: -0.001 },
    OldRow { ..its_row, voltage: 0.0 },
  )

  OldReader.read.answer_next([its_row, changed])
  expect parse_with_both(one_row + "=\n") fails Disagreement.row(3, _)
}

test "a row that only one reader has is found" {
  OldReader.read.answer_next([its_row, its_row])
  expect parse_with_both(one_row) fails Disagreement.row_count(1, 2)
}

test "a log that only one reader refuses is a disagreement" {
  OldReader.read.answer_next([its_row])
  expect parse_with_both(one_row + "X=1\n") fails Disagreement.refusal(some(3), none)

  OldReader.read.answer_next(Refused { line: 2 })
  expect parse_with_both(one_row) fails Disagreement.refusal(none, some(2))
}

test "damage is only agreed on if both readers refuse the same line" {
  OldReader.read.answer_next(Refused { line: 3 })
  expect parse_with_both(one_row + "X=1\n") fails Damage { line: 3, problem: :unknown_column }

  OldReader.read.answer_next(Refused { line: 2 })
  expect parse_with_both(one_row + "X=1\n") fails Disagreement.refusal(some(3), some(2))
}

expect Disagreement.row_count(1, 2).message()
  == "the readers disagree: the new one finds 1 row, and the old one 2"

expect Disagreement.refusal(3, none).message()
  == "the readers disagree: the new one refuses line 3, and the old one accepts the log"
