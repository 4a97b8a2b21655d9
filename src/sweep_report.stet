// The report of a log's sweeps. Every line but a curve's points begins with "#", so that a plotting
// program can read the report as it is.
part sweep_report_rules

import ./curves { Curve, Measurement, Threshold }
import ./logs { Row }
import ./number_formats { counted, plain, scientific }
import ./outline { only_sweeps }
import ./settings { Settings, Tolerances }
import ./skips { Selection }
import ./sweeps { Direction, Stretch }
import ./wording { line_range, skipped_entry, title, unused_entry, with_unit }

// What the report says of each curve.
pub data Contents { threshold: Threshold, shows_points: Bool }

fn heading(number: Int, rows: [Row], direction: Direction) -> Text {
  (swept, held) = (direction.swept, direction.held)
  from = with_unit(swept.level(rows[0]), swept)
  to = with_unit(swept.level(rows[rows.size - 1]), swept)
  median = with_unit(rows.map(row => held.level(row)).sorted()[rows.size / 2], held)
  "Sweep {number}, {line_range(rows)}: {title(direction)} from {from} to {to} at {median}"
}

fn transition(curve: Curve, threshold: Threshold, tolerances: Tolerances) -> Text {
  require not curve.points.is_empty()

  // A curve is marked just if it's always below the threshold and reaches minus it.
  spec is_always_below = every point in curve.points { point.ohms < threshold }
  claim result.ends_with("so check the leads)")
    == (is_always_below and any point in curve.points { point.ohms <= -threshold })

  (first, last) = (curve.points[0], curve.points[curve.points.size - 1])
  swept = curve.direction.swept
  crossings = curve.crossings(threshold, tolerances)
  if crossings.is_empty() {
    // The sweep may go on past its points, as when the normal state overloads the meter.
    side = if first.is_below(threshold) { "always" } else { "never" }
    (from, to) = (with_unit(first.level(swept), swept), with_unit(last.level(swept), swept))
    verdict = "is {side} below {threshold} ohm where it has pairs, from {from} to {to}"
    if not curves.reach_minus(curve.points, threshold) { return verdict }
    return "{verdict} (but reaches -{threshold} ohm, so check the leads)"
  }

  phrases = crossings.map(crossing => {
    verb = if crossing.falls { "falls below" } else { "rises to" }
    phrase = "{verb} {threshold} ohm at {with_unit(crossing.level, swept)}"
    hole = crossing.hole else return phrase
    "{phrase} (no points from {with_unit(hole.low, swept)} to {with_unit(hole.high, swept)})"
  })

  // The last phrase ends with a unit, so a curve with a crossing has no mark.
  spec final = phrases[phrases.size - 1]
  prove final.ends_with("K")
    or final.ends_with("T")
    or final.ends_with("K)")
    or final.ends_with("T)")
  prove phrases.join(", then ").ends_with(final)
  phrases.join(", then ")
}

// A curve only names its current if the sweep has others.
fn verdicts(all: [Curve], threshold: Threshold, tolerances: Tolerances) -> List<Text> {
  match all {
    [] => ["has no paired readings"]
    [only] => [transition(only, threshold, tolerances)]
    else =>
      all.map(curve => "at {plain(curve.current)} A: {transition(curve, threshold, tolerances)}")
  }
}

fn add_points(edit text: Text, curve: Curve) {
  text.add("# temperature_K       field_T       current_A  resistance_ohm\n")
  for point in curve.points {
    ohms = scientific(point.ohms)
    text.add("{point.temperature.text().pad_start(15)} {point.field.text().pad_start(13)} ")
    text.add("{plain(point.current).pad_start(15)} {ohms.pad_start(15)}\n")
  }

  text.add("\n")
}

fn describe_sweep(
  number: Int,
  rows: [Row],
  direction: Direction,
  found: Measurement,
  settings: Settings,
  contents: Contents,
) -> Text {
  // Both readings of each printed point are among the rows that the heading names, and each of
  // those rows is accounted for.
  proved require found.stays_within(rows, settings.max_wait)
  proved require found.row_count() == rows.size

  var text = "# {heading(number, rows, direction)}\n"
  for verdict in verdicts(found.curves, contents.threshold, settings.tolerances) {
    text.add("#   {verdict}\n")
  }

  if not found.unpaired_lines.is_empty() {
    text.add("#   unpaired lines: {found.unpaired_lines.map(line => "{line}").join(", ")}\n")
  }

  if contents.shows_points {
    for curve in found.curves { add_points(edit text, curve) }
  }

  text
}

// `number` is that of the latest sweep.
fn describe(
  stretch: Stretch,
  number: Int,
  selection: Selection,
  settings: Settings,
  contents: Contents,
) -> Text {
  require stretch.start < stretch.end <= selection.kept.rows.size

  // A sweep's entry is made from its own rows, and no others.
  claim if stretch.role is :sweep(direction) {
    own = selection.kept.rows[stretch.start..stretch.end]
    measured = curves.measure(own, direction, settings)
    result == describe_sweep(number, own, direction, measured, settings, contents)
  }

  rows = selection.kept.rows[stretch.start..stretch.end]
  match stretch.role {
    :sweep(direction) => {
      found = curves.measure(rows, direction, settings)
      describe_sweep(number, rows, direction, found, settings, contents)
    }
    :unused(reason) => "# Unused, {unused_entry(rows, reason)}\n"
  }
}

fn describe_skipped(run: [Row]) -> Text { "# Unused, {skipped_entry(run)}\n" }

// Lists a last line that's unfinished, and gives the totals.
fn ending(selection: Selection, sweep_count: Int, used: Int) -> Text {
  var text = "", unused = selection.kept.rows.size - used + selection.skipped.sum(run => run.size)
  if selection.kept.unfinished_line is some(line) {
    unused += 1
    text.add("# Unused, line {line}: it has no line ending, so it may be cut short\n")
  }

  total = counted(used + unused, "row")
  text + "# {total}: {used} in {counted(sweep_count, "sweep")}, {unused} unused\n"
}

pub fn write(selection: Selection, settings: Settings, contents: Contents) -> Text {
  spec listed = outline.stretches_of(selection.kept.rows, settings)

  // The report is each stretch's entry, once and in order, then each skipped run's, and then the
  // totals.
  claim result
    == entries(listed, listed.size, selection, settings, contents)
      + selection.skipped.flat_map(run => describe_skipped(run).bytes)
      + ending(selection, only_sweeps(listed).size, rows_in_sweeps(listed)).bytes

  var text = "", sweep_count = 0, used = 0
  for done, stretch in outline.stretches_of(selection.kept.rows, settings) {
    invariant sweep_count == only_sweeps(listed[..done]).size
    invariant used == rows_in_sweeps(listed[..done])
    invariant text == entries(listed, done, selection, settings, contents)

    if stretch.role is :sweep(_) {
      sweep_count += 1
      used += stretch.end - stretch.start
    }

    text.add(describe(stretch, sweep_count, selection, settings, contents))
  }

  for done, run in selection.skipped {
    invariant text
      == entries(listed, listed.size, selection, settings, contents)
        + selection.skipped[..done].flat_map(it => describe_skipped(it).bytes)

    text.add(describe_skipped(run))
  }

  text + ending(selection, sweep_count, used)
}
