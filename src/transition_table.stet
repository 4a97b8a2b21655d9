// The table of a log's transitions, as CSV.
import ./curves { Amplitude, Curve }
import ./logs { Axis, Coordinate }
import ./normal_state { Normal }
import ./number_formats { plain, scientific }
import ./outline { Entry, Sweep }
import ./settings { Settings, Tolerances }
import ./skips { Selection }
import ./transitions { Fall, Transition }
import ./wording { title, unit, unused_entry }

// A CSV has no place to list the rows that are in no sweep, so they come beside it.
pub data Table { csv: Text, unused: List<Text> }

const header =
  "sweep,direction,current_A,normal_ohm,temperature_K,field_T,onset,foot,width,unit,note\n"

// A sweep with no curve has no current, and a curve with no normal resistance has no transition.
data Line { current: Amplitude?, transition: Transition? }

table Note      | words: Str {
  no_pairs      | "no pairs"
  no_normal_end | "no normal end"
  above_half    | "above half"
  below_half    | "below half"
  negative      | "negative"
  hole          | "hole"
}

fn is_in_hole(fall: Fall) -> Bool { fall is :between(place) and place.is_in_hole }

fn Line.note(self) -> Note? {
  if @current is none { return :no_pairs }
  found = @transition else return :no_normal_end
  match found.midpoint {
    :after_last => :above_half
    :before_first => if found.is_negative { :negative } else { :below_half }
    :between(_) => {
      falls = [found.onset, found.midpoint, found.foot]
      if falls.any(fall => is_in_hole(fall)) { :hole } else { none }
    }
  }
}

fn coordinate_of(fall: Fall, axis: Axis) -> Coordinate? {
  :between(place) = fall else return none
  place.along(axis)
}

fn cell(coordinate: Coordinate?) -> Text { coordinate.map(value => plain(value)) else "" }

// The cells from temperature_K to width, which are all empty without a midpoint.
fn Line.position_cells(self, swept: Axis) -> Text {
  (some(found), some(:between(midpoint))) = (@transition, @transition?.midpoint) else return ",,,,"
  (onset, foot) = (coordinate_of(found.onset, swept), coordinate_of(found.foot, swept))
  width = if (onset, foot) is (some(from), some(to)) { plain((to - from).abs()) } else { "" }
  "{plain(midpoint.temperature)},{plain(midpoint.field)},{cell(onset)},{cell(foot)},{width}"
}

fn Line.csv(self, sweep: Sweep) -> Text {
  current = @current.map(amperes => plain(amperes)) else ""
  normal = @transition.map(found => scientific(found.normal.ohms)) else ""
  swept = sweep.direction.swept
  "{sweep.number},{title(sweep.direction)},{current},{normal},{@position_cells(swept)},"
    + "{unit(swept)},{@note()?.words else ""}\n"
}

fn as_csv(lines: [Line], sweep: Sweep) -> Text { lines.map(line => line.csv(sweep)).join("") }

fn curve_lines(curve: Curve, normal: Normal?, tolerances: Tolerances) -> List<Line> {
  spec found = transitions.find(curve, normal, tolerances)
  claim result.size == transitions.part_count(curve, tolerances.field)
  claim every i, line in result {
    line.current == curve.current and identical(line.transition, found[i])
  }

  // A curve or half that's noted as below half is never as far below zero as that, and one that's
  // noted as negative always is.
  claim every i, points in transitions.parts(curve, tolerances.field) {
    if found[i] is some(transition) {
      stays_above = every point in points { point.ohms > -transition.normal.midpoint }
      is_low = transition.midpoint is :before_first
      (result[i].note() == :below_half) == (is_low and stays_above)
        and (result[i].note() == :negative) == (is_low and not stays_above)
    } else {
      result[i].note() == :no_normal_end
    }
  }

  transitions.find(curve, normal, tolerances)
    .map(transition => Line { current: curve.current, transition })
}

fn sweep_lines(all: [Curve], normal: Normal?, tolerances: Tolerances) -> List<Line> {
  // Every sweep is in the table, and every curve has exactly one line, or two if it's halved.
  claim result.size >= 1
  claim if all.is_empty() {
    result.size == 1 and result[0].note() == :no_pairs
  } else {
    identical(result, all.flat_map(curve => curve_lines(curve, normal, tolerances)))
      and result.size == all.sum(curve => transitions.part_count(curve, tolerances.field))
  }

  if all.is_empty() { return [Line { current: none, transition: none }] }
  all.flat_map(curve => curve_lines(curve, normal, tolerances))
}

fn describe(entry: Entry, settings: Settings, normal: Normal?) -> Text {
  // A sweep's lines are made from its own rows, and unused rows get none.
  claim if entry is :sweep(sweep) {
    result
      == as_csv(sweep_lines(sweep.measure(settings).curves, normal, settings.tolerances), sweep)
  } else {
    result.is_empty()
  }

  :sweep(sweep) = entry else return ""
  found = sweep.measure(settings)
  as_csv(sweep_lines(found.curves, normal, settings.tolerances), sweep)
}

// The entries that `curves` lists as unused, but for an unfinished line.
fn unused_entries(entries: [Entry]) -> List<Text> {
  claim every entry in entries {
    if entry is :unused(unused) { result.has(unused_entry(unused)) }
  }

  claim result.size == entries.count(entry => entry is :unused(_))

  entries.filter_map(entry => {
    :unused(unused) = entry else return none
    unused_entry(unused)
  })
}

pub fn write(selection: Selection, settings: Settings, normal: Normal?) -> Table {
  spec listed = outline.entries(selection, settings)

  // The table has each sweep's lines, once and in order, under the number that `curves` gives it.
  claim result.csv
    == header.bytes + listed.flat_map(entry => describe(entry, settings, normal).bytes)
  claim result.unused == unused_entries(listed)

  entries = outline.entries(selection, settings)
  var csv = "{header}"
  for entry in entries { csv.add(describe(entry, settings, normal)) }

  Table { csv, unused: unused_entries(entries) }
}
