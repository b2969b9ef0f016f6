"""The firm's older writer and reader of survey jobs.

A job is a text file with one record to a line. Lengths are in meters, angles in decimal degrees.

    JOB,name
    CTL,name,east,north,level                    a control point
    PEG,name,number                              that earlier shot is a control point from here on
    STN,control,height,backsight,reading         the instrument is set up over a control point
    POLE,height                                  the pole's height from here on
    PT,number,horizontal,zenith,distance,code    a shot
    FIX,first,last,height                        those shots were really taken with this pole height
    DEL,number                                   that shot was a mistake
    CODE,number,code                             that shot really had this code
    END

The writer kept up with the field teams, but the reader didn't. It uses a job's first setup and
first pole height throughout, skips PEG, FIX, DEL and CODE, doesn't know the cancel code or the end
code, and gives an area to any outline that was closed, even one that crosses itself.
"""

import math
import re


class Writer:
    """Writes a job's records to a text stream, and numbers its shots."""

    def __init__(self, stream, name, first_number=1):
        self.stream = stream
        self.next_number = first_number
        self._record("JOB", name)

    def control(self, name, east, north, level):
        self._record("CTL", name, f"{east:.3f}", f"{north:.3f}", f"{level:.3f}")

    def peg(self, name, number):
        self._record("PEG", name, number)

    def setup(self, control, height, backsight, reading=0.0):
        self._record("STN", control, f"{height:.3f}", backsight, _degrees(reading))

    def pole(self, height):
        self._record("POLE", f"{height:.3f}")

    def shot(self, horizontal, zenith, distance, code):
        """Returns the number that the shot was given."""
        number = self.next_number
        self._record("PT", number, _degrees(horizontal), _degrees(zenith), f"{distance:.3f}", code)
        self.next_number += 1
        return number

    def correct_pole(self, first, last, height):
        self._record("FIX", first, last, f"{height:.3f}")

    def delete(self, number):
        self._record("DEL", number)

    def correct_code(self, number, code):
        self._record("CODE", number, code)

    def end(self):
        self._record("END")

    def _record(self, kind, *fields):
        fields = [str(field) for field in fields]
        if any("," in field for field in fields):
            raise ValueError(f"a comma in a {kind} record's field")
        if any("\n" in field or "\r" in field for field in fields):
            raise ValueError(f"a line break in a {kind} record")
        self.stream.write(",".join([kind, *fields]) + "\n")


def _degrees(angle):
    # Rounding comes before the last wrap, so that 359.99999 isn't written as 360.0000.
    return f"{round(angle % 360, 4) % 360:.4f}"


_OUTLINE_CODE = re.compile(r"([WPT])0*([0-9]+)(?:\s+(ST|CL))?")


def read(text):
    """Returns (points, outlines).

    `points` maps each shot's number to (east, north, level). Each outline is a dict of its "label",
    its point "numbers" and its "area", which is None unless it was closed.
    """
    controls, points, outlines, open_outlines = {}, {}, [], {}
    instrument = pole = None
    for line in text.removeprefix("\ufeff").split("\n"):
        kind, *fields = [field.strip() for field in line.split(",")]
        if kind == "CTL":
            controls[fields[0]] = [float(field) for field in fields[1:]]
        elif kind == "STN" and instrument is None:
            east, north, level = controls[fields[0]]
            back_east, back_north, _ = controls[fields[2]]
            bearing = math.degrees(math.atan2(back_east - east, back_north - north))
            instrument = (east, north, level + float(fields[1]), bearing - float(fields[3]))
        elif kind == "POLE" and pole is None:
            pole = float(fields[0])
        elif kind == "PT":
            if instrument is None or pole is None:
                raise ValueError(f"shot {fields[0]} comes before the setup or the pole height")
            number = int(fields[0])
            points[number] = _reduce(instrument, pole, *map(float, fields[1:4]))
            code = _OUTLINE_CODE.fullmatch(fields[4].upper())
            if code is None:
                continue
            label, action = code[1] + code[2], code[3]
            if action == "ST" or label not in open_outlines:
                open_outlines[label] = {"label": label, "numbers": [], "area": None}
                outlines.append(open_outlines[label])
            open_outlines[label]["numbers"].append(number)
            if action == "CL":
                outline = open_outlines.pop(label)
                outline["area"] = _area([points[each] for each in outline["numbers"]])
    return points, outlines


def _reduce(instrument, pole, horizontal, zenith, distance):
    east, north, level, orientation = instrument
    bearing, tilt = math.radians(horizontal + orientation), math.radians(zenith)
    flat = distance * math.sin(tilt)
    return (
        round(east + flat * math.sin(bearing), 3),
        round(north + flat * math.cos(bearing), 3),
        round(level + distance * math.cos(tilt) - pole, 3),
    )


def _area(corners):
    # Measuring from the first corner keeps the products small on a national grid.
    offsets = [(east - corners[0][0], north - corners[0][1]) for east, north, _ in corners]
    pairs = zip(offsets, offsets[1:])
    return round(abs(sum(x1 * y2 - x2 * y1 for (x1, y1), (x2, y2) in pairs)) / 2, 3)
