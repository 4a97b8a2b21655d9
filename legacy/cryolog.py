"""Writes and reads cryostat logs. This is the old module, whose reader `untangle` replaces.

A log is a header, and then a line for each row:

    CRYOLOG 1
    # Sample 7, contacts 2-3
    t=0 T=10 B=0 I=0.001 V=0.002003
    t=1 I=-0.001 V=-0.001997
    t=2 T=9.95 I=0.001 V=OVER

The columns are the time t (s), the temperature T (K), the field B (T), the current I that the
source was set to (A), and the voltage V (V), which is OVER if the meter was overloaded.

- The first row has every column. A later row has only those that changed, in any order, with one
  space between them. A row in which nothing changed is a lone "=".
- A number is a plain decimal. COLUMNS has the most digits that may follow its point, and the rest
  of its 15 digits may come before.
- Empty lines, and lines that begin with "#", aren't rows.
- A line ends with LF or CR LF. A last line with no ending isn't read, since the writer may have
  been stopped in the middle of a number.
"""

import re
from collections import namedtuple

HEADER = "CRYOLOG 1"
UNCHANGED = "="
OVERLOAD = "OVER"
DIGITS = 15  # A float keeps this many exactly.
COLUMNS = {"t": 3, "T": 6, "B": 6, "I": 12, "V": 12}
NUMBERS = {
    key: re.compile(rf"-?[0-9]{{1,{DIGITS - places}}}(\.[0-9]{{1,{places}}})?")
    for key, places in COLUMNS.items()
}

# The voltage is None if the meter was overloaded.
Row = namedtuple("Row", "time temperature field current voltage")


class LogError(ValueError):
    def __init__(self, line, message):
        super().__init__(f"line {line}: {message}")
        self.line = line


def _format(key, value):
    if key == "V" and value is None:
        return OVERLOAD
    text = f"{value:z.{COLUMNS[key]}f}".rstrip("0").rstrip(".")
    if not NUMBERS[key].fullmatch(text):
        raise ValueError(f"{key}={value} doesn't fit in a log")
    return text


class Writer:
    """Writes a log to a file that's open for text."""

    def __init__(self, file):
        self._file = file
        self._previous = {}
        file.write(HEADER + "\n")

    def comment(self, text):
        for line in text.splitlines():
            self._file.write(f"# {line}\n")

    def write(self, row):
        cells = {key: _format(key, value) for key, value in zip(COLUMNS, row, strict=True)}
        changed = [f"{key}={text}" for key, text in cells.items() if self._previous.get(key) != text]
        self._file.write((" ".join(changed) or UNCHANGED) + "\n")
        self._previous = cells


def _read_changes(number, line):
    changes = {}
    if line == UNCHANGED:
        return changes
    for cell in line.split(" "):
        key, _, text = cell.partition("=")
        if key not in COLUMNS or key in changes:
            raise LogError(number, f"unknown or repeated column in {cell!r}")
        if key == "V" and text == OVERLOAD:
            changes[key] = None
        elif NUMBERS[key].fullmatch(text):
            changes[key] = float(text)
        else:
            raise LogError(number, f"bad number in {cell!r}")
    return changes


def read(data):
    """Returns the rows in a log's bytes, with the omitted columns filled in."""
    lines = [line.removesuffix("\r") for line in data.decode("latin-1").split("\n")[:-1]]
    if lines[:1] != [HEADER]:
        raise LogError(1, "not a cryostat log")

    rows = []
    latest = {}
    for number, line in enumerate(lines[1:], start=2):
        if not line or line.startswith("#"):
            continue
        latest.update(_read_changes(number, line))
        if len(latest) < len(COLUMNS):
            raise LogError(number, "the first row must have every column")
        rows.append(Row(*(latest[key] for key in COLUMNS)))
    return rows
