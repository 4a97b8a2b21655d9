// The report of a log's sweeps. Every line but a curve's points begins with "#", so that a plotting
// program can read the report as it is.
import ./crossings { Crossing }
import ./curves { Curve, Measurement, PositiveOhms }
import ./logs { Axis }
import ./number_formats { counted, plain, scientific }
import ./outline { Entry, Sweep }
import ./settings { Settings, Tolerances }
import ./skips { Selection }
import ./wording { line_range, title, unused_entry, with_unit }

// What the report says of each curve.
pub data Contents { threshold: PositiveOhms, shows_points: Bool }

fn heading(sweep: Sweep) -> Text {
  (rows, swept, held) = (sweep.rows, sweep.direction.swept, sweep.direction.held)
  from = with_unit(rows[0].along(swept), swept)
  to = with_unit(rows[rows.size - 1].along(swept), swept)
  median = with_unit(rows.map(row => row.along(held)).sorted()[rows.size / 2], held)
  kind = title(sweep.direction)
  "Sweep {sweep.number}, {line_range(rows)}: {kind} from {from} to {to} at {median}"
}

// For a curve with no crossing, whose points are all on the side that its first is. The sweep may
// go on past its points, as when the normal state overloads the meter.
fn describe_side(curve: Curve, threshold: PositiveOhms) -> Text {
  (first, last) = (curve.points[0], curve.points[curve.points.size - 1])
  swept = curve.direction.swept
  (from, to) = (with_unit(first.along(swept), swept), with_unit(last.along(swept), swept))
  if not first.is_below(threshold) {
    return "is never below {threshold} ohm where it has pairs, from {from} to {to}"
  }

  text = "is always below {threshold} ohm where it has pairs, from {from} to {to}"
  if not curves.reach_minus(curve.points, threshold) { return text }
  "{text} (but reaches -{threshold} ohm, so check the leads)"
}

fn describe_crossing(crossing: Crossing, threshold: PositiveOhms, swept: Axis) -> Text {
  verb = if crossing.falls { "falls below" } else { "rises to" }
  phrase = "{verb} {threshold} ohm at {with_unit(crossing.coordinate, swept)}"
  hole = crossing.hole else return phrase
  "{phrase} (no points from {with_unit(hole.low, swept)} to {with_unit(hole.high, swept)})"
}

// Says where the curve crosses the threshold, or else which side of it the curve stays on.
fn verdict(curve: Curve, threshold: PositiveOhms, tolerances: Tolerances) -> Text {
  require not curve.points.is_empty()

  // A curve is marked just if it's always below the threshold and reaches minus it.
  spec is_always_below = every point in curve.points { point.ohms < threshold }
  claim result.ends_with("so check the leads)")
    == (is_always_below and any point in curve.points { point.ohms <= -threshold })

  found = crossings.find(curve, threshold, tolerances)
  if found.is_empty() { return describe_side(curve, threshold) }

  phrases = found.map(crossing => describe_crossing(crossing, threshold, curve.direction.swept))

  // The last phrase ends with a unit, so a curve with a crossing has no mark.
  spec final = phrases[phrases.size - 1]
  prove final.ends_with("K")
    or final.ends_with("T")
    or final.ends_with("K)")
    or final.ends_with("T)")
  prove phrases.join(", then ").ends_with(final)
  phrases.join(", then ")
}

// A curve only names its current if the sweep has others.
fn verdicts(all: [Curve], threshold: PositiveOhms, tolerances: Tolerances) -> List<Text> {
  match all {
    [] => ["has no paired readings"]
    [only] => [verdict(only, threshold, tolerances)]
    else => all.map(curve => "at {plain(curve.current)} A: {verdict(curve, threshold, tolerances)}")
  }
}

fn add_points(edit text: Text, curve: Curve) {
  text.add("# temperature_K       field_T       current_A  resistance_ohm\n")
  for point in curve.points {
    ohms = scientific(point.ohms)
    text.add("{point.temperature.text().pad_start(15)} {point.field.text().pad_start(13)} ")
    text.add("{plain(point.current).pad_start(15)} {ohms.pad_start(15)}\n")
  }

  text.add("\n")
}

fn describe_sweep(
  sweep: Sweep,
  found: Measurement,
  settings: Settings,
  contents: Contents,
) -> Text {
  // Both readings of each printed point are among the rows that the heading names, and each of
  // those rows is accounted for.
  proved require found.stays_within(sweep.rows, settings.max_wait)
  proved require found.row_count() == sweep.rows.size

  var text = "# {heading(sweep)}\n"
  for line in verdicts(found.curves, contents.threshold, settings.tolerances) {
    text.add("#   {line}\n")
  }

  if not found.unpaired_lines.is_empty() {
    text.add("#   unpaired lines: {found.unpaired_lines.map(line => "{line}").join(", ")}\n")
  }

  if contents.shows_points {
    for curve in found.curves { add_points(edit text, curve) }
  }

  text
}

fn describe(entry: Entry, settings: Settings, contents: Contents) -> Text {
  // A sweep's text is made from its own rows, and no others.
  claim if entry is :sweep(sweep) {
    result == describe_sweep(sweep, sweep.measure(settings), settings, contents)
  }

  match entry {
    :sweep(sweep) => describe_sweep(sweep, sweep.measure(settings), settings, contents)
    :unused(unused) => "# Unused, {unused_entry(unused)}\n"
  }
}

// Lists a last line that's unfinished, and gives the totals.
fn ending(selection: Selection, sweep_count: Int, used: Int) -> Text {
  var text = "", unused = selection.kept.rows.size - used + selection.skipped.sum(run => run.size)
  if selection.kept.unfinished_line is some(line) {
    unused += 1
    text.add("# Unused, line {line}: it has no line ending, so it may be cut short\n")
  }

  total = counted(used + unused, "row")
  text + "# {total}: {used} in {counted(sweep_count, "sweep")}, {unused} unused\n"
}

spec fn rows_in_sweeps(entries: [Entry]) -> Int {
  entries.sum(entry => if entry is :sweep(sweep) { sweep.rows.size } else { 0 })
}

pub fn write(selection: Selection, settings: Settings, contents: Contents) -> Text {
  spec listed = outline.entries(selection, settings)

  // The report is each entry's text, once and in order, and then the totals.
  claim result
    == listed.flat_map(entry => describe(entry, settings, contents).bytes)
      + ending(selection, listed.count(entry => entry is :sweep(_)), rows_in_sweeps(listed)).bytes

  var text = "", sweep_count = 0, used = 0
  for done, entry in outline.entries(selection, settings) {
    invariant sweep_count == listed[..done].count(it => it is :sweep(_))
    invariant used == rows_in_sweeps(listed[..done])
    invariant text == listed[..done].flat_map(it => describe(it, settings, contents).bytes)

    text.add(describe(entry, settings, contents))
    if entry is :sweep(sweep) {
      sweep_count += 1
      used += sweep.rows.size
    }
  }

  text + ending(selection, sweep_count, used)
}
