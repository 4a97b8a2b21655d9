// What `curves` and `transitions` both list of a log.
part outline_rules

import ./logs { Row }
import ./settings { Settings }
import ./sweeps { Role, Stretch }

// Neighbors that are unused for the same reason are listed as one.
fn merge_unused(stretches: [Stretch]) -> List<Stretch> {
  spec row_count = stretches.last()?.end else 0
  proved require sweeps.tile(stretches, row_count)
  claim sweeps.tile(result, row_count)
  claim only_sweeps(result) == only_sweeps(stretches)

  // Each row keeps its role, and is listed as often as it was.
  claim every at in 0..row_count { roles_of(result, at) == roles_of(stretches, at) }

  var merged = List<Stretch>()
  for done, stretch in stretches {
    invariant sweeps.tile(merged, stretches[..done].last()?.end else 0)
    invariant only_sweeps(merged) == only_sweeps(stretches[..done])
    invariant every at in 0..row_count { roles_of(merged, at) == roles_of(stretches[..done], at) }

    if stretch.role is :unused(_) and merged.last() is some(last) and last.role == stretch.role {
      merged[merged.size - 1].end = stretch.end
    } else {
      merged.push(stretch)
    }
  }

  merged
}

// The stretches that the report and the table list.
pub fn stretches_of(rows: [Row], settings: Settings) -> List<Stretch> {
  spec found = sweeps.split(rows, settings)
  claim never panics
  claim terminates
  claim sweeps.tile(result, rows.size)
  claim only_sweeps(result) == only_sweeps(found)

  // Every row is in exactly one sweep or is listed as unused, for the reason that `split` gave.
  claim every at in 0..rows.size {
    roles_of(result, at).size == 1 and roles_of(result, at) == roles_of(found, at)
  }

  merge_unused(sweeps.split(rows, settings))
}
