// The terms that the claims about the outline use.
part of outline

pub spec fn only_sweeps(stretches: [Stretch]) -> [Stretch] {
  stretches.filter(stretch => stretch.role is :sweep(_))
}

// The role of each stretch that has this row.
spec fn roles_of(stretches: [Stretch], at: Int) -> [Role] {
  claim result.size == stretches.count(stretch => stretch.start <= at < stretch.end)

  stretches.filter(stretch => stretch.start <= at < stretch.end).map(stretch => stretch.role)
}
