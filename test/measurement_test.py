#!/usr/bin/env python3
"""Runs the built program, $PROGRAM, on simulated measurements whose true answers are known."""

import csv
import math
import re
import unittest

from harness import log_of, report_on, run
from simulate import LEGS, resistance, simulate

KINDS = ["cooling", "field up", "field down", "warming"]
TRANSITIONS = [7.2, 3.2, 3.2, 5.2]
WIDTH = 2 * 0.15 * math.atanh(0.8)  # From 90% to 10% of the sample's resistance.
SWEEP = re.compile(
    r"# Sweep \d+, lines (\d+)-(\d+) .*: (.*) from .*\n#   falls below 1 ohm at (\S+) [KT]"
)


def table_of(log):
    return list(csv.DictReader(run("transitions", log, "--no-compare").stdout.splitlines()))


class MeasurementTest(unittest.TestCase):
    def check(self, rows_per_leg, repeats, max_rows_off):
        legs = [*LEGS, (10, 0)] * repeats
        log = log_of(simulate(rows_per_leg, legs))
        report = report_on(log)
        total = rows_per_leg * len(legs)
        self.assertTrue(report.endswith(f"# {total} rows: {total} in {len(legs)} sweeps, 0 unused\n"))

        # The fifth leg only takes the field back to zero, and has no transition.
        sweeps = SWEEP.findall(report)
        self.assertEqual([kind for _, _, kind, _ in sweeps], KINDS * repeats)
        for index, (first, last, _, transition) in enumerate(sweeps):
            repeat, leg = divmod(index, len(KINDS))
            true_first = 2 + (repeat * 5 + leg) * rows_per_leg
            self.assertAlmostEqual(int(first), true_first, delta=max_rows_off)
            self.assertAlmostEqual(int(last), true_first + rows_per_leg - 1, delta=max_rows_off)
            self.assertAlmostEqual(float(transition), TRANSITIONS[leg], delta=0.02)

        # The stray voltage alone would look like 0.5 ohm. The wobble can account for 0.07.
        points = [line.split() for line in report.splitlines() if line.startswith(" ")]
        self.assertGreaterEqual(2 * len(points), total - 2 * len(legs))
        for temperature, field, _, ohms in points:
            true_ohms = resistance(float(temperature), float(field))
            self.assertAlmostEqual(float(ohms), true_ohms, delta=0.07)

        table = table_of(log)
        self.assertEqual([int(line["sweep"]) for line in table], list(range(1, len(legs) + 1)))
        for index, line in enumerate(table):
            leg = index % 5
            if leg == len(KINDS):
                self.assertEqual(line["note"], "above half")
                continue
            midpoint = line["temperature_K" if line["unit"] == "K" else "field_T"]
            self.assertEqual((line["direction"], line["note"]), (KINDS[leg], ""))
            self.assertAlmostEqual(float(line["normal_ohm"]), 2, delta=0.001)
            self.assertAlmostEqual(float(midpoint), TRANSITIONS[leg], delta=0.02)
            self.assertAlmostEqual(float(line["width"]), WIDTH, delta=0.02)

    # A sweep may be cut early or late by the rows that 0.05 K of tolerance and 0.02 K of wobble take.
    def test_a_short_run(self):
        self.check(rows_per_leg=200, repeats=1, max_rows_off=3)

    def test_a_long_run(self):
        self.check(rows_per_leg=2000, repeats=50, max_rows_off=24)

    def test_magnet_sweeps_at_close_temperatures_stay_whole(self):
        for spacing in [0.03, 0.06, 0.07, 0.08, 0.1]:
            with self.subTest(spacing=spacing):
                temperatures = [4 + spacing * index for index in range(20)]
                legs = []
                for index, temperature in enumerate(temperatures):
                    legs += [(temperature, 5 * (index % 2)), (temperature, 5 * (1 - index % 2))]

                # Each change of temperature is logged in just 20 rows.
                rows = simulate(200, legs)
                log = log_of(row for row in rows if row.time % 400 >= 200 or row.time % 20 < 2)
                report = report_on(log)
                self.assertEqual(report.count(": field "), len(temperatures))
                found = [at for _, _, kind, at in SWEEP.findall(report) if "field" in kind]
                for teslas, temperature in zip(found, temperatures, strict=True):
                    self.assertAlmostEqual(float(teslas), 7.2 - temperature, delta=0.02)

    def test_only_a_transition_that_was_jumped_over_is_marked(self):
        rows = simulate(200, [(4, 0), (6, 0), (12, 0), (4, 0)])
        report = report_on(log_of(row for row in rows if not 400 <= row.time < 598))
        verdicts = [line for line in report.splitlines() if "falls below" in line]
        self.assertEqual(["no points" in verdict for verdict in verdicts], [False, True, False])
        low, high = re.search(r"\(no points from (\S+) K to (\S+) K\)$", verdicts[1]).groups()
        self.assertAlmostEqual(float(low), 6, delta=0.05)
        self.assertAlmostEqual(float(high), 12, delta=0.05)

    def test_a_sweep_with_a_new_current_for_every_pair(self):
        currents = [sign * size * 1e-9 for size in range(100_000, 0, -1) for sign in (1, -1)]
        rows = simulate(len(currents), [(4, 0)], currents)
        log = log_of(row._replace(temperature=10 - row.time // 2 * 1e-5) for row in rows)
        report = report_on(log)
        listed = re.findall(r"^#   at (\S+) A: ", report, re.MULTILINE)
        self.assertEqual([round(float(text) * 1e9) for text in listed], list(range(1, 100_001)))
        self.assertEqual(report.count("# temperature_K"), len(listed))
        self.assertEqual([line["current_A"] for line in table_of(log)], listed)


if __name__ == "__main__":
    unittest.main()
