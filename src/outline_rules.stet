// The terms that the claims about the outline use.
part of outline

spec fn only_sweeps(stretches: [Stretch]) -> [Stretch] {
  stretches.filter(stretch => stretch.role is :sweep(_))
}

// The role of each stretch that has this row.
spec fn roles_of(stretches: [Stretch], at: Int) -> [Role] {
  claim result.size == stretches.count(stretch => stretch.start <= at < stretch.end)

  stretches.filter(stretch => stretch.start <= at < stretch.end).map(stretch => stretch.role)
}

// The entry has the stretch's role and its part of `rows`. If it's a sweep, it has this number.
spec fn Entry.stands_for(self, stretch: Stretch, number: Int, rows: [Row]) -> Bool {
  if not (stretch.start < stretch.end <= rows.size) { return false }
  own = rows[stretch.start..stretch.end]
  match (self, stretch.role) {
    (:sweep(sweep), :sweep(direction)) =>
      sweep.rows == own and sweep.direction == direction and sweep.number == number
    (:unused(unused), :unused(reason)) => unused.rows == own and unused.cause == :no_sweep(reason)
    else => false
  }
}

spec fn Entry.stands_for_skipped(self, run: [Row]) -> Bool {
  self is :unused(unused) and unused.rows == run and unused.cause == :skipped
}

spec fn rows_of(entries: [Entry]) -> [Row] {
  entries.flat_map(entry => match entry {
    :sweep(sweep) => sweep.rows
    :unused(unused) => unused.rows
  })
}
