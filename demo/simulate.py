"""Prints the log of a simulated measurement, as written by the old module.

    python3 demo/simulate.py [ROWS_PER_LEG] > sample.cryo

The sample has 2 ohms when it's normal, and half of that at 7.2 K less 1 K for each tesla. The
thermometer wobbles by 0.02 K, and a stray voltage drifts around a quarter of the signal.
"""

import math
import random
import sys
from pathlib import Path

sys.path.insert(0, str(Path(__file__).resolve().parent.parent / "legacy"))
import cryolog

START = (10, 0)
LEGS = [(4, 0), (4, 5), (4, 2), (10, 2)]  # The temperature and the field at which each leg ends.


def resistance(temperature, field):
    return 1 + math.tanh((temperature - (7.2 - abs(field))) / 0.15)


def simulate(rows_per_leg, legs=LEGS, currents=(1e-5, -1e-5), rows_per_step=1):
    """The source cycles through `currents`, and a sweep moves once in each `rows_per_step`."""
    noise = random.Random(1)
    time = 0
    for start, end in zip([START, *legs], legs):
        for row in range(rows_per_leg):
            step = (row // rows_per_step + 1) * rows_per_step
            temperature, field = (a + (b - a) * step / rows_per_leg for a, b in zip(start, end))
            current = currents[time % len(currents)]
            stray = 5e-6 + 1e-6 * math.sin(time / 5000)
            voltage = current * resistance(temperature, field) + stray + noise.gauss(0, 1e-9)
            reading = temperature + noise.uniform(-0.01, 0.01)
            yield cryolog.Row(time, reading, field, current, voltage)
            time += 1


def write_log(file, rows):
    writer = cryolog.Writer(file)
    for row in rows:
        writer.write(row)


if __name__ == "__main__":
    write_log(sys.stdout, simulate(int(sys.argv[1]) if len(sys.argv) > 1 else 200))
