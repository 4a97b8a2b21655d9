// The terms that the claims about the report use.
part of sweep_report

spec fn rows_in_sweeps(stretches: [Stretch]) -> Int {
  stretches.sum(stretch => if stretch.role is :sweep(_) { stretch.end - stretch.start } else { 0 })
}

// The text for the first `count` stretches.
spec fn entries(
  stretches: [Stretch],
  count: Int,
  selection: Selection,
  settings: Settings,
  contents: Contents,
) -> [u8] {
  range_list(0, count).flat_map(
    i => describe(
      stretches[i],
      only_sweeps(stretches[..i + 1]).size,
      selection,
      settings,
      contents,
    ).bytes
  )
}
