#!/usr/bin/env python3
"""Runs the built program, $PROGRAM, on simulated measurements with negative fields, various orders
of currents and lost readings. Each report is checked against the log and the simulated sample."""

import unittest
from itertools import pairwise

from harness import FIRST_LINE, log_of, read_sweeps, report_on
from simulate import resistance, simulate

AMPERES = 1e-5
ROWS_PER_LEG = 480

# Where each leg ends, what it's called, and its true crossings from the warm or strong-field end.
LEGS = [
    ((4, 0), "cooling", [("falls below", 7.2, "K")]),
    ((4, -5), "field down", [("falls below", -3.2, "T")]),
    ((4, 4), "field up", [("falls below", -3.2, "T"), ("rises to", 3.2, "T")]),
    ((4, -6), "field down", [("falls below", -3.2, "T"), ("rises to", 3.2, "T")]),
    ((4, -2), "field up", [("falls below", -3.2, "T")]),
    ((10, -2), "warming", [("falls below", 5.2, "K")]),
]


def measure(multiples, rows_per_step=1):
    currents = [AMPERES * multiple for multiple in multiples]
    return list(simulate(ROWS_PER_LEG, [end for end, _, _ in LEGS], currents, rows_per_step))


class VariedMeasurementTest(unittest.TestCase):
    def check(self, rows):
        """Checks the report on these rows, and returns the positions of the unpaired ones."""
        sweeps = read_sweeps(report_on(log_of(rows)))

        by_line = dict(enumerate(rows, start=FIRST_LINE))
        self.assertEqual([line for sweep in sweeps for line in sweep.lines], list(by_line))
        self.assertEqual([sweep.direction for sweep in sweeps], [kind for _, kind, _ in LEGS])
        for sweep, leg in zip(sweeps, LEGS):
            self.check_against_log(sweep, by_line)
            for curve in sweep.curves:
                self.check_against_sample(sweep, curve, leg)
        return [line - FIRST_LINE for sweep in sweeps for line in sweep.unpaired]

    def check_against_log(self, sweep, by_line):
        """The sweep's lines, less the unpaired ones, give its points when they're taken in twos."""
        paired = [line for line in sweep.lines if line not in sweep.unpaired]
        pairs = zip(paired[::2], paired[1::2], strict=True)
        by_current = sorted(pairs, key=lambda pair: abs(by_line[pair[0]].current))
        points = [point for curve in sweep.curves for point in curve.points]
        self.assertEqual(
            [{current for _, _, current, _ in curve.points} for curve in sweep.curves],
            [{current} for current in sorted({current for _, _, current, _ in points})],
        )
        for (first, second), point in zip(by_current, points, strict=True):
            a, b = by_line[first], by_line[second]
            self.assertIn([by_line[line].current for line in range(first + 1, second)], ([], [0]))
            self.assertEqual(a.current, -b.current)
            expected = [
                (a.temperature + b.temperature) / 2,
                (a.field + b.field) / 2,
                abs(a.current),
                (a.voltage - b.voltage) / (a.current - b.current),
            ]
            # The log and the report each round to a millionth.
            for printed, value in zip(point, expected, strict=True):
                self.assertAlmostEqual(printed, value, delta=1.01e-6)

    def check_against_sample(self, sweep, curve, leg):
        """The thermometer's wobble can account for 0.01 K, or 0.07 ohm."""
        (kelvins, teslas), kind, crossings = leg
        self.assertAlmostEqual(sweep.held, kelvins if "field" in kind else teslas, delta=0.01)

        # Several points at a step that's right on a transition can cross the threshold back and
        # forth. So each true crossing has an odd number near it, and there are no others.
        below = [ohms < 1 for _, _, _, ohms in curve.points]
        self.assertEqual(len(curve.crossings), sum(a != b for a, b in pairwise(below)))
        explained = []
        for verb, at, unit in crossings:
            near = [found for found in curve.crossings if abs(found.coordinate - at) <= 0.02]
            self.assertEqual(len(near) % 2, 1)
            self.assertEqual((near[0].verb, near[0].unit), (verb, unit))
            explained += near
        self.assertEqual(explained, curve.crossings)

        for temperature, strength, _, ohms in curve.points:
            self.assertAlmostEqual(ohms, resistance(temperature, strength), delta=0.07)

    def test_every_reading_is_paired_in_any_order_of_reversals(self):
        for multiples in [(1, -1), (-1, 1), (1, -1, -1, 1), (1, -1, 3, -3), (2, -2, -1, 1)]:
            for rows_per_step in [1, 4]:
                with self.subTest(multiples=multiples, rows_per_step=rows_per_step):
                    self.assertEqual(self.check(measure(multiples, rows_per_step)), [])

    def test_readings_with_the_source_off_or_not_reversed_are_left_over(self):
        for odd_one in [0, 2]:
            with self.subTest(odd_one=odd_one):
                rows = measure((1, -1, odd_one))
                self.assertEqual(self.check(rows), list(range(2, len(rows), 3)))

    def test_only_the_rests_are_left_over_when_the_source_rests_after_each_reading(self):
        for multiples in [(1, 0, -1, 0), (0, -1, 0, 1), (3, 0, -3, 0, 1, 0, -1, 0)]:
            for rows_per_step in [1, 4]:
                with self.subTest(multiples=multiples, rows_per_step=rows_per_step):
                    rows = measure(multiples, rows_per_step)
                    rests = [at for at, row in enumerate(rows) if row.current == 0]
                    self.assertEqual(self.check(rows), rests)

    def test_a_reversal_between_two_sweeps_is_not_a_pair(self):
        rows = measure((1, 1, -1, -1))
        ends = [at for at in range(len(rows)) if at % ROWS_PER_LEG in (0, ROWS_PER_LEG - 1)]
        self.assertEqual(self.check(rows), ends)

    def test_an_overload_costs_one_pair(self):
        rows = measure((1, -1, -1, 1))
        overloaded = range(10, len(rows), 37)
        for at in overloaded:
            rows[at] = rows[at]._replace(voltage=None)
        lost = [at - at % 2 + half for at in overloaded for half in (0, 1)]
        self.assertEqual(self.check(rows), lost)

    def test_a_missed_reading_costs_one_pair_in_a_stepped_sweep(self):
        rows = measure((1, -1), rows_per_step=6)
        kept = [row for at, row in enumerate(rows) if at % 41 != 20]
        self.assertEqual(len(self.check(kept)), len(rows) - len(kept))


if __name__ == "__main__":
    unittest.main()
