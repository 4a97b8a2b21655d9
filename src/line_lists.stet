// Lists of a log's lines, such as 282,400-450.

const max_digits = 12

pub type LineNumber = Int where 1 <= it <= 999_999_999_999

// A range includes both its ends.
pub data LineRange { first: LineNumber, last: LineNumber } where first <= last

// The ranges are as they were typed, so they may be in any order, repeat or overlap.
pub data LineList { ranges: List<LineRange> } where not ranges.is_empty()

fn read_number(text: Str) -> LineNumber? {
  if text.size > max_digits { return none }
  LineNumber.of(try text.parse_digits(10))
}

fn read_range(item: Str) -> LineRange? {
  (start, end) = item.cut('-')
  (first, last) = (try read_number(start), try read_number(end else start))
  if first <= last { LineRange { first, last } } else { none }
}

pub LineList is Shown {
  fn text(self) -> Text { @ranges.map(range => "{range.first}-{range.last}").join(",") }
}

pub LineList is FromText {
  misfit = "must be line numbers or ranges, such as 282,400-450"

  fn read(text: Str) -> LineList? {
    var ranges = List<LineRange>()
    for item in text.split(',') { ranges.push(try read_range(item)) }
    LineList { ranges }
  }
}
