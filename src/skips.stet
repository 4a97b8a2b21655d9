// Sets aside the rows on the lines that the user names. It comes after the whole log has been read,
// so the other rows have already inherited their values.
import ./line_lists { LineList, LineRange }
import ./logs { CryoLog, Row }

// A log's rows, divided into those that are measured and those that are skipped.
pub data Selection {
  kept: CryoLog,                  // The log without its skipped rows.
  skipped: List<List<Row>> = [],  // Each run of skipped rows that has no other row in it.
}

spec fn covers(ranges: [LineRange], line: Int) -> Bool {
  any range in ranges { range.first <= line <= range.last }
}

pub spec fn names(lists: [LineList], line: Int) -> Bool {
  any list in lists { covers(list.ranges, line) }
}

spec fn are_apart(ranges: [LineRange]) -> Bool {
  every j in 0..ranges.size {
    every i in 0..j { ranges[i].last < ranges[j].first }
  }
}

// The ranges are sorted and don't overlap, so that a line can be found by binary search.
type LineSet { ranges: List<LineRange> }
  claim are_apart(@ranges)

fn LineSet.of(lists: [LineList]) -> LineSet {
  claim every line: Int { covers(result.ranges, line) == names(lists, line) }

  sorted = lists.flat_map(list => list.ranges).sorted_by(range => range.first)
  var merged = List<LineRange>()
  for done, range in sorted {
    // A later range can't begin before the latest one, so it can't overlap any other.
    invariant if merged.last() is some(latest) {
      done > 0 and latest.first <= sorted[done - 1].first
    }

    invariant every line: Int { covers(merged, line) == covers(sorted[..done], line) }

    if merged.last() is some(latest) and range.first <= latest.last {
      merged[merged.size - 1] = LineRange { ..latest, last: max(latest.last, range.last) }
    } else {
      merged.push(range)
    }
  }

  LineSet { ranges: merged }
}

fn LineSet.has(self, line: Int) -> Bool {
  claim result == covers(@ranges, line)

  @ranges.get(@ranges.partition_point(range => range.last < line)) is some(next)
    and next.first <= line
}

fn skipped_runs(rows: [Row], named: LineSet) -> List<List<Row>> {
  claim result.flat_map(run => run) == rows.filter(row => covers(named.ranges, row.line))
  claim result.sum(run => run.size) == rows.count(row => covers(named.ranges, row.line))

  var runs = List<List<Row>>(), is_in_run = false
  for done, row in rows {
    invariant runs.flat_map(run => run) == rows[..done].filter(it => covers(named.ranges, it.line))
    invariant runs.sum(run => run.size) == rows[..done].count(it => covers(named.ranges, it.line))
    invariant if is_in_run { runs.size > 0 }

    is_skipped = named.has(row.line)
    if is_skipped and is_in_run {
      runs[runs.size - 1].push(row)
    } else if is_skipped {
      runs.push([row])
    }

    is_in_run = is_skipped
  }

  runs
}

// Each row that the lists name is skipped, and each other row is kept, unchanged and in order.
pub spec fn Selection.divides(self, log: CryoLog, lists: [LineList]) -> Bool {
  @kept.rows == log.rows.filter(row => not names(lists, row.line))
    and @skipped.flat_map(run => run) == log.rows.filter(row => names(lists, row.line))
    and @kept.unfinished_line == log.unfinished_line
}

pub fn select(take log: CryoLog, lists: [LineList]) -> Selection {
  claim result.divides(old log, lists)

  // No row that's measured is on a line of any range, and none is lost.
  claim every row in result.kept.rows {
    every list in lists {
      every range in list.ranges { row.line < range.first or row.line > range.last }
    }
  }

  claim result.kept.rows.size + result.skipped.sum(run => run.size) == (old log).rows.size

  // This spares a long log two passes.
  if lists.is_empty() { return Selection { kept: log } }

  named = LineSet.of(lists)
  skipped = skipped_runs(log.rows, named)
  log.rows.retain(row => not named.has(row.line))
  Selection { kept: log, skipped }
}
