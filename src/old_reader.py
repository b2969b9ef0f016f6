"""The Python side of old_reader.stet."""

import fieldbook
from stet import OldOutline, OldPoint, OldReading


def read_job(text: str) -> OldReading:
    points, outlines = fieldbook.read(text)
    return OldReading(
        [OldPoint(number, *place) for number, place in points.items()],
        [OldOutline(each["label"], each["numbers"], each["area"]) for each in outlines],
    )
