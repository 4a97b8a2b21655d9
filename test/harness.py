"""Runs the built program, $PROGRAM, for the scripts in this folder, and reads what it prints."""

import io
import os
import re
import subprocess
import sys
import tempfile
from collections import namedtuple
from fractions import Fraction
from pathlib import Path

# This also lets a script import `simulate`, once it has imported this module.
sys.path.insert(0, str(Path(__file__).resolve().parent.parent / "demo"))
from simulate import write_log

FIRST_LINE = 2  # Of the rows that `log_of` writes.
HEADING = re.compile(r"# Sweep (\d+), lines (\d+)-(\d+) .*: (.*) from .* ([KT]) at (\S+) [KT]")
CROSSING = re.compile(r"(falls below|rises to) 1 ohm at (\S+) ([KT])")

Sweep = namedtuple("Sweep", "number lines direction unit held curves unpaired")
Curve = namedtuple("Curve", "crossings points")
Crossing = namedtuple("Crossing", "verb coordinate unit")
Point = namedtuple("Point", "temperature field current ohms")


def log_of(rows):
    """The text that the old module writes for these rows."""
    file = io.StringIO()
    write_log(file, rows)
    return file.getvalue()


def run(command, log, *options):
    """Runs a command, which has to succeed, on a file that has the text `log`."""
    with tempfile.NamedTemporaryFile("w", suffix=".cryo", dir=".") as file:
        file.write(log)
        file.flush()
        arguments = [os.environ["PROGRAM"], command, file.name, *options]
        return subprocess.run(arguments, check=True, capture_output=True, text=True)


def report_on(log, *options):
    """What `curves` prints, for a threshold of 1 ohm."""
    return run("curves", log, "--threshold", "1", *options).stdout


def read_sweeps(report):
    """The sweeps in an answer of `report_on`, with their numbers as exact fractions."""
    sweeps = []
    for line in report.splitlines():
        if heading := HEADING.fullmatch(line):
            number, first, last, direction, unit, held = heading.groups()
            lines = range(int(first), int(last) + 1)
            sweeps.append(Sweep(int(number), lines, direction, unit, Fraction(held), [], []))
        elif line.startswith("#   unpaired lines: "):
            sweeps[-1].unpaired.extend(map(int, re.findall(r"\d+", line)))
        elif " 1 ohm " in line:
            found = CROSSING.findall(line)
            crossings = [Crossing(verb, Fraction(at), unit) for verb, at, unit in found]
            sweeps[-1].curves.append(Curve(crossings, []))
        elif line.startswith("# temperature_K"):
            curve = next(curve for curve in sweeps[-1].curves if not curve.points)
        elif line.startswith(" "):
            curve.points.append(Point(*map(Fraction, line.split())))
    return sweeps
