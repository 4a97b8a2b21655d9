fn ends_in(text: Str) -> List<(Int, Int)>? {
  (try LineList.read(text)).ranges.map(range => (Int(range.first), Int(range.last)))
}

test "an item is a line or a range, and they may be in any order, repeat or overlap" {
  expect ends_in("282") == [(282, 282)]
  expect ends_in("6-9,2-7,3,3,4-4") == [(6, 9), (2, 7), (3, 3), (3, 3), (4, 4)]
}

test "a number has up to 12 digits, counting leading zeros" {
  expect ends_in("1-999999999999") == [(1, 999_999_999_999)]
  expect ends_in("000000000009-10") == [(9, 10)]
  expect ends_in(each("1000000000000", "0000000000001", "1-1000000000000")) is none
}

test "a line is at least 1, and a range doesn't run backward" {
  expect ends_in(each("0", "000", "0-5", "5-4", "10-9", "2,5-4")) is none
}

test "an empty item or end is refused" {
  expect ends_in(each("", ",", "1,", ",1", "1,,2", "-", "1-", "-1", "1--2")) is none
}

test "anything but digits, commas and one dash in an item is refused" {
  text = each(" 1", "1 ", "1, 2", "1 - 2", "1\n", "+1", "1-+2", "1-2-3", "1.0", "1e3", "1_0", "٣")
  expect ends_in(text) is none
}

test "a list is read back from its text" (list: LineList) { expect LineList.read("{list}") == list }
