#!/usr/bin/env python3
"""Tests the old Python module by itself."""

import io
import sys
import unittest
from pathlib import Path

sys.path.insert(0, str(Path(__file__).resolve().parent.parent / "legacy"))
from cryolog import LogError, Row, Writer, read

ROWS = [
    Row(0, 10, 0, 1e-3, 0.002003),
    Row(1, 10, 0, -1e-3, -0.001997),
    Row(1, 10, 0, -1e-3, -0.001997),
    Row(2.5, 9.95, 0, 1e-3, None),
]
LOG = """\
CRYOLOG 1
# Sample 7
t=0 T=10 B=0 I=0.001 V=0.002003
t=1 I=-0.001 V=-0.001997
=
t=2.5 T=9.95 I=0.001 V=OVER
"""


def written(rows):
    file = io.StringIO()
    writer = Writer(file)
    writer.comment("Sample 7")
    for row in rows:
        writer.write(row)
    return file.getvalue()


class CryologTest(unittest.TestCase):
    def test_the_writer_omits_unchanged_columns(self):
        self.assertEqual(written(ROWS), LOG)

    def test_the_reader_fills_them_in(self):
        self.assertEqual(read(LOG.encode()), ROWS)
        self.assertEqual(read(LOG.replace("\n", "\r\n").encode()), ROWS)

    def test_a_change_too_small_to_log_is_omitted(self):
        log = written([Row(0, 4.2, 0, 0, 0), Row(0, 4.2000001, -1e-9, 0, 0)])
        self.assertTrue(log.endswith("\n=\n"))

    def test_the_writer_refuses_what_the_reader_could_not_read(self):
        for voltage in [1000, float("nan"), float("inf")]:
            with self.assertRaises(ValueError):
                written([Row(0, 0, 0, 0, voltage)])

    def test_an_unfinished_line_is_not_read(self):
        self.assertEqual(read((LOG + "t=3 T=9").encode()), ROWS)

    def test_damage_is_reported_by_line(self):
        damaged = [("", 1), ("CRYOLOG 1\nt=0\n", 2)]
        damaged += [(f"{LOG}{row}\n", 7) for row in ["X=1", "T=1 T=2", "T=1e3", "T=OVER", "T"]]
        for log, line in damaged:
            with self.assertRaises(LogError) as caught:
                read(log.encode())
            self.assertEqual(caught.exception.line, line)


if __name__ == "__main__":
    unittest.main()
