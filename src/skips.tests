import ./logs

fn selected(contents: Str, texts: [Str]) -> Selection {
  select(logs.parse(contents), texts.map(text => LineList.read(text) else panic("it's a list")))
}

fn lines_of(rows: [Row]) -> List<Int> { rows.map(row => row.line) }

const start = "CRYOLOG 1\nt=0 T=10 B=0 I=1 V=2\n"

test "a row keeps its line, and what it inherits from a skipped row" {
  found = selected(start + "T=9 V=OVER\nI=-1\n", ["2-3"])
  expect found.kept.rows
    == [Row { line: 4, time: 0, temperature: 9, field: 0, current: -1, voltage: none }]
}

test "naming a line that isn't a row does nothing" {
  contents = start + "# A comment\n\n=\nT=9"
  expect selected(contents, ["1,3-4,6-999999999999"]) == selected(contents, [])
  expect selected(contents, ["6"]).kept.unfinished_line == 6
}

test "skipped rows are one run unless another row is between them" {
  found = selected(start + "=\n# A comment\n=\n=\n=\n", ["7,5", "2-3"])
  expect found.skipped.map(run => lines_of(run)) == [[2, 3, 5], [7]]
  expect lines_of(found.kept.rows) == [6]
}

test "a range inside another doesn't cut it short" {
  expect lines_of(selected(start + "=\n".repeat(7), ["2-8,3-4,6"]).kept.rows) == [9]
}

type Near = Int where 1 <= it <= 20

test "just the named rows are skipped, however the ranges overlap" (
  is_row: List<Bool>,
  ends: List<(Near, Near)>,
) {
  contents = start + is_row.map(has_row => if has_row { "=\n" } else { "#\n" }).join("")
  texts = ends.map(((a, b)) => "{min(a, b)}-{max(a, b)}")
  var named = Set<Int>()
  for (a, b) in ends {
    for line in min(a, b)..=max(a, b) { named.add(line) }
  }

  all = logs.parse(contents).rows
  found = selected(contents, texts.map(text => text[..]))
  expect found.kept.rows == all.filter(row => not named.has(row.line))
  expect found.skipped.flat_map(run => run) == all.filter(row => named.has(row.line))

  // A run is listed by its first and last lines, so no row that's measured may lie between them.
  for run in found.skipped {
    expect not found.kept.rows.any(row => run[0].line <= row.line <= run[run.size - 1].line)
  }
}
