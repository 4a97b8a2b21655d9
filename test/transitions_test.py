#!/usr/bin/env python3
"""Checks the table of the built program, $PROGRAM, against a slow model in exact fractions. The
model takes its sweeps and points from what `curves` prints for the same log."""

import math
import random
import unittest
from decimal import Decimal
from fractions import Fraction
from itertools import pairwise
from statistics import median_low

from harness import read_sweeps, report_on, run

HEADER = "sweep,direction,current_A,normal_ohm,temperature_K,field_T,onset,foot,width,unit,note"
TOLERANCES = {"K": Fraction("0.05"), "T": Fraction("0.2")}
OPTIONS = ["--no-compare", "--field-tolerance", "0.2"]


def random_log(chance, leads):
    """Noisy sweeps with holes and overloads. Many points are right on a level, or 10% too high.
    `leads` is -1 if the voltage leads are swapped, and 1 if they aren't."""
    lines = ["CRYOLOG 1"]
    for index in range(300):
        count = chance.choice([2, 4, 5, 6, 12, 30, 51, 75, 120])
        currents = chance.choice([["0.001"], ["0.003"], ["0.007", "0.002"]])
        normal = leads * Decimal(chance.choice(["1.1", "2", "3", "0.7"]))
        is_magnet, sign = chance.random() < 0.6, chance.choice([1, -1])
        noise, is_overloaded = chance.choice([0, 0.1, 0.5]), chance.random() < 0.05
        middle = chance.uniform(0, count / 10)

        # Both quantities jump between one sweep and the next.
        temperature = Decimal(100 + 200 * (index % 2))
        field = Decimal(-sign * chance.randrange(count + 1)) / 10 if is_magnet else Decimal(90)
        coldest = temperature if sign > 0 else temperature - Decimal(count) / 10
        for _ in range(count):
            step = sign * Decimal(chance.choice(["0.1"] * 12 + ["0", "-0.01", "0.5", "0.6"]))
            if is_magnet:
                field += step
                temperature += Decimal(chance.randint(-1, 1)) / 1000
            else:
                temperature += step
            height = abs(field) if is_magnet else temperature - coldest
            for amperes in map(Decimal, currents):
                tenths = min(max(round(5 + 20 * (float(height) - middle)), 0), 10)
                if chance.random() < noise:
                    tenths = chance.choice([-1, 0, 1, 5, 9, 10, 11, 12])
                for current in [amperes, -amperes]:
                    volts = "OVER" if is_overloaded else f"{current * normal * tenths / 10:f}"
                    lines.append(f"t=0 T={temperature} B={field} I={current} V={volts}")
    return "\n".join(lines) + "\n"


def plain(number):
    return "" if number is None else f"{Decimal(number.numerator) / number.denominator:f}"


def parts(sweep, points):
    if sweep.unit == "K":
        first, last = points[0].temperature, points[-1].temperature
        starts_warm = sweep.direction == "cooling" if first == last else first > last
        return [points if starts_warm else points[::-1]]
    first, last = points[0].field, points[-1].field
    if first * last < 0 and min(abs(first), abs(last)) >= TOLERANCES["T"]:
        strengths = [abs(point.field) for point in points]
        weakest = strengths.index(min(strengths))
        return [points[: weakest + 1], points[weakest:][::-1]]
    return [points[::-1] if abs(last) > abs(first) else points]


def normal_resistance(points):
    end = [point.ohms for point in points[: max(math.ceil(len(points) / 10), 5)]]
    median = median_low(end)
    close = [ohms for ohms in end if abs(ohms - median) <= median / 10]
    return median if len(end) >= 5 and median > 0 and len(close) >= 0.75 * len(end) else None


def best_cut(points, level):
    below = [point.ohms < level for point in points]
    wrong = [below[:cut].count(True) + below[cut:].count(False) for cut in range(len(points) + 1)]
    return wrong.index(min(wrong))


def interpolate(a, b, level, quantity):
    """A crossing is worked out in floats, which decide a tie between two millionths."""
    start, end = getattr(a, quantity), getattr(b, quantity)
    share = (float(level) - float(a.ohms)) / (float(b.ohms) - float(a.ohms))
    offset = Decimal(int((end - start) * 10**6) * share).to_integral_value("ROUND_HALF_UP")
    return start + Fraction(offset) / 10**6


def judge(sweep, whole, points, normal):
    """The five cells from temperature_K to width, and the note."""
    if normal is None:
        return [None] * 5, "no normal end"
    cut = best_cut(points, normal / 2)
    if cut == 0 and min(point.ohms for point in points) <= -normal / 2:
        return [None] * 5, "negative"
    if cut in (0, len(points)):
        return [None] * 5, "above half" if cut else "below half"

    swept = "temperature" if sweep.unit == "K" else "field"
    distances = {(a, b): abs(getattr(a, swept) - getattr(b, swept)) for a, b in pairwise(points)}
    median = median_low(abs(getattr(a, swept) - getattr(b, swept)) for a, b in pairwise(whole))
    cells, note = [], ""
    for tenths, quantity in [(5, "temperature"), (5, "field"), (9, swept), (1, swept)]:
        level = normal * tenths / 10
        cut = best_cut(points, level)
        if cut in (0, len(points)):
            cells.append(None)
            continue
        a, b = points[cut - 1], points[cut]
        cells.append(interpolate(a, b, level, quantity))
        if distances[a, b] >= TOLERANCES[sweep.unit] and distances[a, b] > 5 * median:
            note = "hole"
    return [*cells, None if None in cells else abs(cells[2] - cells[3])], note


def expected_table(sweeps, given):
    yield HEADER
    for sweep in sweeps:
        start = f"{sweep.number},{sweep.direction}"
        if not sweep.curves:
            yield f"{start},,,,,,,,{sweep.unit},no pairs"
        for _, whole in sweep.curves:
            for points in parts(sweep, whole):
                normal = Fraction(given) if given else normal_resistance(points)
                cells, note = judge(sweep, whole, points, normal)
                ohms = f"{float(normal):e}" if normal else ""
                current = plain(whole[0].current)
                yield ",".join([start, current, ohms, *map(plain, cells), sweep.unit, note])


class TransitionsTest(unittest.TestCase):
    def check(self, leads):
        """Compares the tables of a random log with the model's, and returns their notes."""
        log = random_log(random.Random(1), leads)
        sweeps = read_sweeps(report_on(log, *OPTIONS))
        notes = set()
        for given in [None, "1.1", "3"]:
            normal = ["--normal", given] if given else []
            printed = run("transitions", log, *OPTIONS, *normal).stdout.splitlines()
            for line, expected in zip(printed, expected_table(sweeps, given), strict=True):
                self.assertEqual(line, expected)
            notes |= {line.split(",")[-1] for line in printed[1:]}

        self.assertTrue(any(len(parts(s, whole)) == 2 for s in sweeps for _, whole in s.curves))
        return notes

    def test_the_table_matches_the_model(self):
        notes = self.check(leads=1)
        self.assertEqual(notes, {"", "no pairs", "no normal end", "above half", "below half", "hole"})

    def test_it_matches_with_the_leads_swapped(self):
        self.assertLessEqual({"below half", "negative"}, self.check(leads=-1))


if __name__ == "__main__":
    unittest.main()
