// Sets aside the rows on the lines that the user names. It comes after the whole log has been read,
// so the other rows have already inherited their values.
import ./line_lists { LineList, LineRange }
import ./logs { CryoLog, Row }

// A log's rows, divided into those that are measured and those that are skipped.
pub data Selection {
  rows: List<Row>,
  skipped: List<List<Row>> = [],  // Each run of skipped rows that has no other row in it.
  unfinished_line: Int?,
}

spec fn covers(ranges: [LineRange], line: Int) -> Bool {
  any range in ranges { range.first <= line <= range.last }
}

pub spec fn names(lists: [LineList], line: Int) -> Bool {
  any list in lists { covers(list.ranges, line) }
}

spec fn are_apart(ranges: [LineRange]) -> Bool {
  every j in 0..ranges.size {
    every i in 0..j { ranges[i].last < ranges[j].first }
  }
}

// Sorts the ranges and joins those that overlap, so that a line can be found by binary search.
fn merge(lists: [LineList]) -> List<LineRange> {
  claim are_apart(result)
  claim every line: Int { covers(result, line) == names(lists, line) }

  var merged = List<LineRange>()
  for range in lists.flat_map(list => list.ranges).sorted_by(range => range.first) {
    if merged.last() is some(latest) and range.first <= latest.last {
      merged[merged.size - 1] = LineRange { ..latest, last: max(latest.last, range.last) }
    } else {
      merged.push(range)
    }
  }

  merged
}

fn has_line(merged: [LineRange], line: Int) -> Bool {
  proved require are_apart(merged)
  claim result == covers(merged, line)

  merged.get(merged.partition_point(range => range.last < line)) is some(next)
    and next.first <= line
}

// Each row that the lists name is skipped, and each other row is kept, unchanged and in order.
pub spec fn Selection.divides(self, log: CryoLog, lists: [LineList]) -> Bool {
  @rows == log.rows.filter(row => not names(lists, row.line))
    and @skipped.flat_map(run => run) == log.rows.filter(row => names(lists, row.line))
    and @unfinished_line == log.unfinished_line
}

pub fn select(take log: CryoLog, lists: [LineList]) -> Selection {
  claim result.divides(old log, lists)

  // No row that's measured is on a line of any range, and none is lost.
  claim every row in result.rows {
    every list in lists {
      every range in list.ranges { row.line < range.first or row.line > range.last }
    }
  }

  claim result.rows.size + result.skipped.sum(run => run.size) == (old log).rows.size

  // This spares a long log two passes.
  if lists.is_empty() {
    return Selection { rows: take log.rows, unfinished_line: log.unfinished_line }
  }

  merged = merge(lists)
  skipped = log.rows
    .chunks_by(row => has_line(merged, row.line))
    .filter(run => has_line(merged, run[0].line))
    .map(run => copy run)

  log.rows.retain(row => not has_line(merged, row.line))
  Selection { rows: take log.rows, skipped, unfinished_line: log.unfinished_line }
}
