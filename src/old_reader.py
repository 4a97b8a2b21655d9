"""The Python side of old_reader.stet."""

import cryolog
from stet import OldRow, Refused


def read(contents: bytes) -> list[OldRow]:
    try:
        return [OldRow(*row) for row in cryolog.read(contents)]
    except cryolog.LogError as error:
        raise Refused(error.line) from error
