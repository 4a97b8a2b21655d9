// How sweeps and pairs are found. These records are read straight from the command line, so the
// comments beside their fields are printed by --help.
import cli
import ./logs { Axis, Micro, Milli }

pub type Tolerance = Micro where it > 0, "must be more than 0"
pub type RowCount = Int where it >= 1, "must be at least 1"
pub type MaxWait = Milli where it > 0, "must be more than 0"  // Seconds.

pub data Settings {
  tolerances: Tolerances,
  min_rows: RowCount = 4,   // list a shorter sweep as unused
  max_wait: MaxWait = 300,  // don't pair readings that are further apart in time
}

pub data Tolerances {
  temperature: Tolerance = 0.05,  // a smaller temperature wobble, peak to trough, starts no sweep
  field: Tolerance = 0.001,       // the same for the field
}

pub Settings is cli.Cli { min_rows as "--min-rows N", max_wait as "--max-wait SECONDS" }

pub Tolerances is cli.Cli {
  temperature as "--tolerance KELVINS", field as "--field-tolerance TESLAS"
}

pub fn Tolerances.along(self, axis: Axis) -> Tolerance {
  match axis {
    :temperature => @temperature
    :field => @field
  }
}
