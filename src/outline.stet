// What `curves` and `transitions` both list of a log: its numbered sweeps, and its unused rows.
part outline_rules

import ./curves { Measurement }
import ./logs { Row }
import ./settings { Settings }
import ./skips { Selection }
import ./sweeps { Direction, Reason, Role, Stretch }

pub data Sweep { number: Int, direction: Direction, rows: [Row] }

pub type Cause = no_sweep(Reason) | skipped
pub data Unused { rows: [Row], cause: Cause }

pub type Entry = sweep(Sweep) | unused(Unused)

// A printer measures each sweep as it comes to it, so that it never holds a whole log's points.
pub fn Sweep.measure(self, settings: Settings) -> Measurement {
  claim identical(result, curves.measure(@rows, @direction, settings))

  curves.measure(@rows, @direction, settings)
}

// Neighbors that are unused for the same reason are listed as one.
fn merge_unused(stretches: [Stretch]) -> List<Stretch> {
  spec row_count = stretches.last()?.end else 0
  proved require sweeps.tile(stretches, row_count)
  claim sweeps.tile(result, row_count)
  claim only_sweeps(result) == only_sweeps(stretches)

  // Each row keeps its role, and is listed as often as it was.
  claim every at in 0..row_count { roles_of(result, at) == roles_of(stretches, at) }

  var merged = List<Stretch>()
  merged.reserve(stretches.size)
  for done, stretch in stretches {
    invariant sweeps.tile(merged, stretches[..done].last()?.end else 0)
    invariant only_sweeps(merged) == only_sweeps(stretches[..done])
    invariant every at in 0..row_count { roles_of(merged, at) == roles_of(stretches[..done], at) }

    if stretch.role is :unused(_) and merged.last() is some(last) and last.role == stretch.role {
      merged[merged.size - 1].end = stretch.end
    } else {
      merged.push(stretch)
    }
  }

  merged
}

// The stretches that get an entry.
fn stretches_of(rows: [Row], settings: Settings) -> List<Stretch> {
  spec found = sweeps.split(rows, settings)
  claim never panics
  claim terminates
  claim sweeps.tile(result, rows.size)
  claim only_sweeps(result) == only_sweeps(found)

  // Every row is in exactly one sweep or is listed as unused, for the reason that `split` gave.
  claim every at in 0..rows.size {
    roles_of(result, at).size == 1 and roles_of(result, at) == roles_of(found, at)
  }

  merge_unused(sweeps.split(rows, settings))
}

pub fn entries(selection: Selection, settings: Settings) -> List<Entry> {
  spec listed = stretches_of(selection.kept.rows, settings)
  claim never panics
  claim terminates

  // Every row is listed exactly once: first those that are kept, and then those that are skipped.
  claim rows_of(result) == selection.kept.rows + selection.skipped.flat_map(run => run)

  // Each stretch has one entry, in order, with its own rows and no others. The sweeps among them
  // are numbered from 1. Then each run of skipped rows has one.
  claim result.size == listed.size + selection.skipped.size
  claim every i, stretch in listed {
    result[i].stands_for(stretch, only_sweeps(listed[..i + 1]).size, selection.kept.rows)
  }

  claim every i, run in selection.skipped { result[listed.size + i].stands_for_skipped(run) }

  stretches = stretches_of(selection.kept.rows, settings)
  var all = List<Entry>(), sweep_count = 0
  all.reserve(stretches.size + selection.skipped.size)
  for done, stretch in stretches {
    invariant all.size == done and sweep_count == only_sweeps(listed[..done]).size
    invariant rows_of(all) == selection.kept.rows[..listed[..done].last()?.end else 0]
    invariant every i in 0..done {
      all[i].stands_for(listed[i], only_sweeps(listed[..i + 1]).size, selection.kept.rows)
    }

    rows = selection.kept.rows[stretch.start..stretch.end]
    match stretch.role {
      :sweep(direction) => {
        sweep_count += 1
        all.push(:sweep(Sweep { number: sweep_count, direction, rows }))
      }
      :unused(reason) => all.push(:unused(Unused { rows, cause: :no_sweep(reason) }))
    }
  }

  skipped = selection.skipped.map(run => Entry.unused(Unused { rows: run, cause: :skipped }))
  prove rows_of(all) == selection.kept.rows
  prove rows_of(skipped) == selection.skipped.flat_map(run => run)
  all + skipped
}
