// The new reader of cryostat logs. legacy/cryolog.py describes the format.
//
// Numbers are read as exact decimals, so that a move of just the tolerance isn't decided by how a
// float rounds. Their ranges are the format's 15 digits.

pub type Milli = Decimal(3)
pub type Micro = Decimal(6)
pub type Pico = Decimal(12)

pub type Seconds = Milli where -1_000_000_000_000 < it < 1_000_000_000_000
pub type Coordinate = Micro where -1_000_000_000 < it < 1_000_000_000  // A temperature or a field.
pub type Signal = Pico where -1000 < it < 1000                         // Amperes or volts.

const max_digits = 15

// A row with its omitted columns filled in.
pub data Row {
  line: Int,
  time: Seconds,
  temperature: Coordinate,
  field: Coordinate,
  current: Signal,
  voltage: Signal?,  // This is none if the meter was overloaded.
}

// The two quantities that can be swept.
pub type Axis = temperature | field

pub fn Row.along(self, axis: Axis) -> Coordinate {
  match axis {
    :temperature => @temperature
    :field => @field
  }
}

pub data CryoLog {
  rows: List<Row>,
  unfinished_line: Int?,  // A last row with no line ending, which may have lost some digits.
}

pub table Problem | message: Str {
  not_a_log       | "a cryostat log begins with the line CRYOLOG 1"
  unknown_column  | "expected t=, T=, B=, I= or V=, with one space between columns"
  repeated_column | "a column is given twice"
  bad_number      | "a value isn't a plain decimal, or has too many digits"
  incomplete_row  | "the first row must have every column"
}

pub data Damage { line: Int, problem: Problem }

pub fn Damage.message(self) -> Text { "line {@line}: {@problem.message}" }

table Column  | key: Str {
  time        | "t"
  temperature | "T"
  field       | "B"
  current     | "I"
  voltage     | "V"
}

fn is_digits(text: [u8], max_size: Int) -> Bool {
  1 <= text.size <= max_size and text.all(byte => byte.is_digit())
}

// `D.read` alone would also accept spellings that the old reader refuses, such as 1e3 and +.5.
fn read_number<D: Decimal>(text: [u8]) -> D {
  (whole, fraction) = (text.strip_prefix("-") else text).cut('.')
  if not is_digits(whole, max_digits - D.places) { fail Problem.bad_number }
  if fraction is some(digits) and not is_digits(digits, D.places) { fail Problem.bad_number }

  D.read(text.utf8() else panic("digits are UTF-8")) else panic("15 digits fit in a Decimal")
}

fn Row.set(edit self, column: Column, text: [u8]) {
  match column {
    :time => @time = read_number<Milli>(text)
    :temperature => @temperature = read_number<Micro>(text)
    :field => @field = read_number<Micro>(text)
    :current => @current = read_number<Pico>(text)
    :voltage => @voltage = if text == "OVER" { none } else { read_number<Pico>(text) }
  }
}

// Returns the row that a line stands for, taking the columns that it omits from the previous row.
fn expand(text: [u8], line: Int, previous: Row?) -> Row {
  claim if succeeds { result.line == line }

  var row = previous else Row { line, time: 0, temperature: 0, field: 0, current: 0, voltage: none }
  row.line = line

  var is_given = [false; 5]
  if text != "=" {
    for cell in text.split(' ') {
      (key, some(value)) = cell.cut('=') else fail Problem.unknown_column
      column = Column.all.first_where(known => key == known.key) else fail Problem.unknown_column
      if is_given[Int(column)] { fail Problem.repeated_column }
      is_given[Int(column)] = true
      row.set(column, value)
    }
  }

  if previous is none and is_given.has(false) { fail Problem.incomplete_row }
  row
}

fn without_return(text: [u8]) -> [u8] { text.strip_suffix("\r") else text }

fn is_row(text: [u8]) -> Bool { not text.is_empty() and not text.starts_with("#") }

spec fn is_logged_row(line: [u8]) -> Bool { line.size > 0 and line != "\r" and line[0] != '#' }

// The numbers of the lines that hold rows, among the first `count`. Line 1 is the header.
spec fn row_lines(lines: [[u8]], count: Int) -> [Int] {
  range_list(2, count + 1)
    .filter(number => lines.get(number - 1) is some(line) and is_logged_row(line))
}

pub fn parse(contents: [u8]) -> CryoLog {
  // Each logged row is read once, under its own line's number, or else is the unfinished one. The
  // old reader gives no line numbers to compare with.
  claim if succeeds {
    contents.cut_last('\n') is (whole, some(rest))
      and result.rows.map(row => row.line) == row_lines(whole.parts('\n'), whole.parts('\n').size)
      and (result.unfinished_line is not none) == is_logged_row(rest)
      and (if result.unfinished_line is some(last) { last == whole.parts('\n').size + 1 })
  }

  (finished, some(unfinished)) = contents.cut_last('\n')
    else fail Damage { line: 1, problem: :not_a_log }

  spec lines = finished.parts('\n')
  var rows = List<Row>(), line = 0
  for raw in finished.split('\n') {
    invariant 0 <= line <= lines.size and _rest.remaining() == lines[line..]
    invariant rows.map(row => row.line) == row_lines(lines, line)

    line += 1
    text = without_return(raw)
    if line == 1 {
      if text != "CRYOLOG 1" { fail Damage { line, problem: :not_a_log } }
    } else if is_row(text) {
      row = expand(text, line, rows.last()) catch problem { fail Damage { line, problem } }
      rows.push(row)
    }
  }

  CryoLog {
    rows,
    unfinished_line: if is_row(without_return(unfinished)) { line + 1 } else { none },
  }
}
