#!/usr/bin/env python3
"""Runs the built program, $PROGRAM, with --skip. Its answers are compared with those for a log that
the old module wrote without the skipped rows."""

import random
import re
import unittest

from harness import FIRST_LINE, log_of, report_on, run
from simulate import simulate

SKIPPED = re.compile(r"^# Unused, lines? (\d+)(?:-(\d+) \(\d+ rows\))?: skipped with --skip\n", re.M)
UNUSED = re.compile(r"^# Unused, (.*\n)", re.M)
TOTALS = re.compile(r"^# (\d+) rows?: (\d+ in \d+ sweeps?), (\d+) unused\n", re.M)
NAMED_LINES = re.compile(r"(?<=line )\d+|(?<=lines )\d+-\d+|(?<=unpaired lines: ).*")


def as_options(ranges, per_option):
    items = [f"{first}" if first == last else f"{first}-{last}" for first, last in ranges]
    starts = range(0, len(items), per_option)
    return [word for at in starts for word in ("--skip", ",".join(items[at : at + per_option]))]


def renumber(report, lines):
    """Gives each row of the shorter log the line that it has in the whole one."""

    def original(number):
        return str(lines[int(number[0]) - FIRST_LINE])

    return NAMED_LINES.sub(lambda named: re.sub(r"\d+", original, named[0]), report)


class SkipTest(unittest.TestCase):
    def check(self, rows, ranges, per_option):
        by_line = dict(enumerate(rows, start=FIRST_LINE))
        named = {line for first, last in ranges for line in range(first, last + 1)}
        kept = [line for line in by_line if line not in named]
        whole, shorter = log_of(rows), log_of(by_line[line] for line in kept)
        skip = as_options(ranges, per_option)

        table = run("transitions", whole, "--no-compare", *skip)
        self.assertEqual(table.stdout, run("transitions", shorter, "--no-compare").stdout)

        report = report_on(whole, "--no-compare", *skip)
        expected = renumber(report_on(shorter, "--no-compare"), kept)
        self.assertEqual(TOTALS.sub("", SKIPPED.sub("", report)), TOTALS.sub("", expected))

        warnings = [f"untangle: unused, {entry}" for entry in UNUSED.findall(report)]
        self.assertEqual(table.stderr, "".join(warnings))

        # Each skipped row is listed once, and counted as unused.
        runs = [range(int(first), int(last or first) + 1) for first, last in SKIPPED.findall(report)]
        listed = [line for lines in runs for line in lines]
        self.assertEqual(listed, [line for line in by_line if line in named])
        _, in_sweeps, unused = TOTALS.search(expected).groups()
        self.assertEqual(
            TOTALS.search(report).groups(), (str(len(rows)), in_sweeps, str(int(unused) + len(listed)))
        )

    def test_random_lines_of_logs_with_bad_readings(self):
        for seed in range(100):
            with self.subTest(seed=seed):
                chance = random.Random(seed)
                multiples = chance.choice([(1, -1), (1, 0, -1, 0), (1, -1, -2, 2)])
                currents = [1e-5 * multiple for multiple in multiples]
                rows = list(simulate(60, currents=currents, rows_per_step=chance.choice([1, 4])))

                # Some of the bad readings are skipped, and so are some good ones.
                ranges = []
                for at in chance.sample(range(len(rows)), 6):
                    fault = chance.choice([{"temperature": 9}, {"field": 1}, {"voltage": None}])
                    rows[at] = rows[at]._replace(**fault)
                    if chance.random() < 0.7:
                        ranges.append((at + FIRST_LINE, at + FIRST_LINE))
                for _ in range(chance.randrange(8)):
                    first = chance.randint(1, len(rows) + 10)
                    ranges.append((first, first + chance.choice([0, 1, 2, 10, 100])))
                self.check(rows, ranges, per_option=chance.randint(1, 5))

    def test_many_items_in_a_long_log(self):
        rows = list(simulate(50_000))
        firsts = random.Random(1).sample(range(1, len(rows)), 40_000)
        self.check(rows, [(first, first + first % 2) for first in firsts], per_option=5000)


if __name__ == "__main__":
    unittest.main()
