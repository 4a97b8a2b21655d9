// The table of a log's transitions, as CSV.
import ./curves { Amplitude, Curve }
import ./logs { Axis, Level, Row }
import ./normal_state { Normal }
import ./number_formats { plain, scientific }
import ./outline
import ./settings { Settings, Tolerances }
import ./skips { Selection }
import ./sweeps { Direction, Stretch }
import ./transitions { Fall, Transition }
import ./wording

// A CSV has no place to list the rows that are in no sweep, so they come beside it.
pub data Table { csv: Text, unused: List<Text> }

const header =
  "sweep,direction,current_A,normal_ohm,temperature_K,field_T,onset,foot,width,unit,note\n"

// A sweep with no curve has no current, and a curve with no normal resistance has no transition.
data Line { current: Amplitude?, transition: Transition? }

table Note      | words: Str {
  no_pairs      | "no pairs"
  no_normal_end | "no normal end"
  above_half    | "above half"
  below_half    | "below half"
  negative      | "negative"
  hole          | "hole"
}

fn is_in_hole(fall: Fall) -> Bool { fall is :between(place) and place.is_in_hole }

fn Line.note(self) -> Note? {
  if @current is none { return :no_pairs }
  found = @transition else return :no_normal_end
  match found.midpoint {
    :after_last => :above_half
    :before_first => if found.is_negative { :negative } else { :below_half }
    :between(_) => {
      falls = [found.onset, found.midpoint, found.foot]
      if falls.any(fall => is_in_hole(fall)) { :hole } else { none }
    }
  }
}

fn level_of(fall: Fall, axis: Axis) -> Level? {
  :between(place) = fall else return none
  place.level(axis)
}

fn cell(level: Level?) -> Text { level.map(value => plain(value)) else "" }

// The cells from temperature_K to width, which are all empty without a midpoint.
fn Line.position_cells(self, swept: Axis) -> Text {
  (some(found), some(:between(midpoint))) = (@transition, @transition?.midpoint) else return ",,,,"
  (onset, foot) = (level_of(found.onset, swept), level_of(found.foot, swept))
  width = if (onset, foot) is (some(from), some(to)) { plain((to - from).abs()) } else { "" }
  "{plain(midpoint.temperature)},{plain(midpoint.field)},{cell(onset)},{cell(foot)},{width}"
}

fn Line.csv(self, number: Int, direction: Direction) -> Text {
  current = @current.map(amperes => plain(amperes)) else ""
  normal = @transition.map(found => scientific(found.normal.ohms)) else ""
  "{number},{wording.title(direction)},{current},{normal},{@position_cells(direction.swept)},"
    + "{wording.unit(direction.swept)},{@note()?.words else ""}\n"
}

fn as_csv(lines: [Line], number: Int, direction: Direction) -> Text {
  lines.map(line => line.csv(number, direction)).join("")
}

fn curve_lines(curve: Curve, normal: Normal?, tolerances: Tolerances) -> List<Line> {
  spec found = transitions.find(curve, normal, tolerances)
  claim result.size == transitions.part_count(curve, tolerances.field)
  claim every i, line in result {
    line.current == curve.current and identical(line.transition, found[i])
  }

  // A curve or half that's noted as below half is never as far below zero as that, and one that's
  // noted as negative always is.
  claim every i, points in transitions.parts(curve, tolerances.field) {
    if found[i] is some(transition) {
      stays_above = every point in points { point.ohms > -transition.normal.midpoint }
      is_low = transition.midpoint is :before_first
      (result[i].note() == :below_half) == (is_low and stays_above)
        and (result[i].note() == :negative) == (is_low and not stays_above)
    } else {
      result[i].note() == :no_normal_end
    }
  }

  transitions.find(curve, normal, tolerances)
    .map(transition => Line { current: curve.current, transition })
}

fn sweep_lines(all: [Curve], normal: Normal?, tolerances: Tolerances) -> List<Line> {
  // Every sweep is in the table, and every curve has exactly one line, or two if it's halved.
  claim result.size >= 1
  claim if all.is_empty() {
    result.size == 1 and result[0].note() == :no_pairs
  } else {
    identical(result, all.flat_map(curve => curve_lines(curve, normal, tolerances)))
      and result.size == all.sum(curve => transitions.part_count(curve, tolerances.field))
  }

  if all.is_empty() { return [Line { current: none, transition: none }] }
  all.flat_map(curve => curve_lines(curve, normal, tolerances))
}

// `number` is that of the latest sweep.
fn describe(
  stretch: Stretch,
  number: Int,
  rows: [Row],
  settings: Settings,
  normal: Normal?,
) -> Text {
  require stretch.start < stretch.end <= rows.size

  // A sweep's lines are made from its own rows, and unused rows get none.
  claim if stretch.role is :sweep(direction) {
    measured = curves.measure(rows[stretch.start..stretch.end], direction, settings)
    result == as_csv(sweep_lines(measured.curves, normal, settings.tolerances), number, direction)
  } else {
    result.is_empty()
  }

  :sweep(direction) = stretch.role else return ""
  own = rows[stretch.start..stretch.end]
  found = curves.measure(own, direction, settings)
  as_csv(sweep_lines(found.curves, normal, settings.tolerances), number, direction)
}

// The text for the first `count` stretches.
spec fn entries(
  stretches: [Stretch],
  count: Int,
  rows: [Row],
  settings: Settings,
  normal: Normal?,
) -> [u8] {
  range_list(0, count).flat_map(i => {
    describe(
      stretches[i],
      outline.only_sweeps(stretches[..i + 1]).size,
      rows,
      settings,
      normal,
    ).bytes
  })
}

// The entries that `curves` lists as unused, but for an unfinished line.
fn unused_entries(listed: [Stretch], selection: Selection) -> List<Text> {
  proved require sweeps.tile(listed, selection.kept.rows.size)
  claim every stretch in listed {
    if stretch.role is :unused(reason) {
      result.has(wording.unused_entry(selection.kept.rows[stretch.start..stretch.end], reason))
    }
  }

  claim every run in selection.skipped { result.has(wording.skipped_entry(run)) }
  claim result.size == listed.count(stretch => stretch.role is :unused(_)) + selection.skipped.size

  unswept = listed.filter_map(stretch => {
    :unused(reason) = stretch.role else return none
    wording.unused_entry(selection.kept.rows[stretch.start..stretch.end], reason)
  })

  unswept + selection.skipped.map(run => wording.skipped_entry(run))
}

pub fn write(selection: Selection, settings: Settings, normal: Normal?) -> Table {
  spec listed = outline.stretches_of(selection.kept.rows, settings)

  // The table has each sweep's lines, once and in order, under the number that `curves` gives it.
  claim result.csv
    == header.bytes + entries(listed, listed.size, selection.kept.rows, settings, normal)

  // Every row is in exactly one stretch, which is one of those sweeps or is listed as unused.
  claim every at in 0..selection.kept.rows.size {
    listed.count(stretch => stretch.start <= at < stretch.end) == 1
  }

  claim result.unused == unused_entries(listed, selection)

  stretches = outline.stretches_of(selection.kept.rows, settings)
  var csv = "{header}", sweep_count = 0
  for done, stretch in stretches {
    invariant sweep_count == outline.only_sweeps(listed[..done]).size
    invariant csv == header.bytes + entries(listed, done, selection.kept.rows, settings, normal)

    if stretch.role is :sweep(_) { sweep_count += 1 }
    csv.add(describe(stretch, sweep_count, selection.kept.rows, settings, normal))
  }

  Table { csv, unused: unused_entries(stretches, selection) }
}
