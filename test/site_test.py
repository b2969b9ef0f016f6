#!/usr/bin/env python3
"""Surveys made-up sites with the old writer, and checks that $PROGRAM recovers what's really there.

The sites are laid out in coordinates, and the shots are worked backward from them, so the answers
don't depend on either reader.
"""

import collections
import decimal
import io
import json
import math
import os
import pathlib
import random
import subprocess
import sys

sys.dont_write_bytecode = True
sys.path.insert(0, str(pathlib.Path(__file__).resolve().parent.parent / "legacy"))
import fieldbook

EAST, NORTH = 32_451_000, 5_806_000
CONTROLS = {
    "A": (EAST - 20, NORTH - 20, 50),
    "B": (EAST + 120, NORTH - 15.5, 52.25),
    "C": (EAST + 40, NORTH + 130, -3),
}


class Crew:
    """Shoots places on the ground. Unless it's careful, it also moves and makes mistakes."""

    def __init__(self, rng, is_careful):
        self.rng, self.is_careful = rng, is_careful
        self.job = fieldbook.Writer(io.StringIO(), "Made up")
        self.places, self.canceled, self.slips = {}, [], {}
        self.controls, self.pegs = dict(CONTROLS), []
        self.gone_back = []  # the shots that follow a corrected one, with no POLE between
        for name, place in CONTROLS.items():
            self.job.control(name, *place)
        self.move()
        self.change_pole()

    def move(self):
        control, backsight = self.rng.sample(list(self.controls), 2)
        height, reading = self.rng.randint(1200, 1700) / 1000, self.rng.randrange(360)
        self.job.setup(control, height, backsight, reading)
        east, north, level = self.controls[control]
        self.eye = (east, north, level + height)
        self.zero = self.bearing_to(self.controls[backsight]) - reading

    def knock_in_peg(self):
        """Picks a place that rounding can't shift, so that errors don't add up from peg to peg."""
        while True:
            place = (low + self.rng.randrange(100_000) / 1000 for low in (EAST, NORTH, 0))
            east, north, level = place
            distance = math.dist((east, north, level + self.pole), self.eye)
            if abs(distance - round(distance, 3)) < 0.0001:
                break
        number = self.record(east, north, "LEVEL peg", self.pole, level)
        self.job.peg(f"K{number}", number)
        self.controls[f"K{number}"] = (east, north, level)
        self.pegs.append(number)

    def bearing_to(self, place):
        return 90 - math.degrees(math.atan2(place[1] - self.eye[1], place[0] - self.eye[0]))

    def change_pole(self):
        self.pole = self.either_way_up(self.rng.randint(100, 3000) / 1000)
        self.state_pole()

    def state_pole(self):
        self.job.pole(self.pole)
        self.is_pole_in_doubt = False

    def either_way_up(self, height):
        return self.rng.choice([height, -height])

    def sometimes(self):
        return not self.is_careful and self.rng.random() < 0.03

    def shoot(self, east, north, code):
        if self.sometimes():
            self.knock_in_peg()
        if self.sometimes():
            self.move()
        if self.sometimes():
            self.change_pole()
        if self.sometimes():
            self.canceled.append(self.record(east + 5, north, code, self.pole))
            self.job.delete(self.canceled[-1])
        real_pole = self.either_way_up(4.5) if self.sometimes() else self.pole
        typed = self.rng.choice(["", "W0 X", "P1 CL"]) if self.sometimes() else code
        number = self.record(east, north, typed, real_pole)
        if typed != code:
            self.job.correct_code(number, code)
            self.slips[number] = typed
        if real_pole != self.pole:
            self.job.correct_pole(number, number, real_pole)
            self.is_pole_in_doubt = True
            if self.rng.random() < 0.5:
                self.state_pole()
        return number

    def record(self, east, north, code, pole, level=None):
        if level is None:
            level = self.rng.uniform(45, 50)
        prism = (east, north, level + pole)
        distance = math.dist(prism, self.eye)
        zenith = math.degrees(math.acos((prism[2] - self.eye[2]) / distance))
        number = self.job.shot(self.bearing_to(prism) - self.zero, zenith, distance, code)
        self.places[number] = (east, north, level)
        if self.is_pole_in_doubt:
            self.gone_back.append(number)
        self.is_pole_in_doubt = False
        return number


def trace(crew, label, corner_count, fates, features):
    """Shoots a regular polygon, and yields after each point so that others can come between."""
    fate = crew.rng.choice([each for each in fates if not (label[0] == "P" and "line" in each)])
    east, north = EAST + crew.rng.uniform(0, 100), NORTH + crew.rng.uniform(0, 100)
    radius = crew.rng.uniform(1, 5) if corner_count < 100 else 100
    step = math.tau / corner_count
    angles = [index * step for index in range(corner_count)]
    if "crossed" in fate:
        angles[1], angles[2] = angles[2], angles[1]
    ending = {"open": "", "canceled": " X", "line": " EN", "crossed line": " EN"}.get(fate, " CL")
    numbers = []
    for angle, suffix in zip(angles, [" ST", *[""] * (corner_count - 2), ending]):
        place = (east + radius * math.cos(angle), north + radius * math.sin(angle))
        numbers.append(crew.shoot(*place, label + suffix))
        yield True
    if fate == "canceled":
        crew.canceled += numbers
    else:
        area = corner_count * radius**2 * math.sin(step) / 2 if fate == "good" else None
        length = (corner_count - 1) * 2 * radius * math.sin(step / 2) if fate == "line" else None
        features.append((numbers, label, area, length, math.tau * radius))


def exact_length(points):
    """Adds up the edges between the printed corners to 28 digits, and then rounds."""
    corners = [(round(point["east"] * 1000), round(point["north"] * 1000)) for point in points]
    edges = [(x2 - x1, y2 - y1) for (x1, y1), (x2, y2) in zip(corners, corners[1:])]
    return round(sum(decimal.Decimal(x * x + y * y).sqrt() for x, y in edges)) / 1000


def check_site(seed, corner_counts, is_careful, fates=("good", "line")):
    if not is_careful:
        fates += ("good", "crossed", "crossed line", "open", "canceled")
    crew = Crew(random.Random(seed), is_careful)
    features, finds, in_progress = [], [], []
    waiting = collections.deque(enumerate(corner_counts))
    while waiting or in_progress:
        if waiting and len(in_progress) < 5:
            index, corner_count = waiting.popleft()
            label = f"{'WPT'[index % 3]}{index}"
            in_progress.append(trace(crew, label, corner_count, fates, features))
            finds.append(crew.shoot(EAST + index % 100, NORTH, "FIND sherd"))
        outline = crew.rng.choice(in_progress)
        if not next(outline, False):
            in_progress.remove(outline)
    crew.job.end()

    command = [os.environ["PROGRAM"], "--json"]
    run = subprocess.run(command, input=crew.job.stream.getvalue(), capture_output=True, text=True)
    flawed = sum(area is None and length is None for _, _, area, length, _ in features)
    listed = len(crew.gone_back) + flawed
    assert run.returncode == (1 if listed else 0), (seed, run.returncode, run.stderr)
    survey = json.loads(run.stdout)
    assert len(survey["recheck"]) == listed, (seed, survey["recheck"])
    for number, item in zip(crew.gone_back, survey["recheck"]):
        assert f": point {number} goes back" in item, (seed, number, item)
    assert (survey["old_reader"] == "agrees") == is_careful, (seed, survey["old_reader"])

    def check_points(points, numbers):
        assert [point["number"] for point in points] == numbers, (seed, points, numbers)
        for point in points:
            place = (point["east"], point["north"], point["level"])
            # The records and the results are each rounded, to millimeters and to 0.0001 degrees.
            assert math.dist(place, crew.places[point["number"]]) < 0.002, (seed, point)
            assert point.get("was") == crew.slips.get(point["number"]), (seed, point)

    check_points(survey["alone"], sorted(finds + crew.pegs))
    check_points(survey["canceled"], sorted(crew.canceled))
    for found, expected in zip(survey["features"], sorted(features), strict=True):
        numbers, label, area, length, perimeter = expected
        check_points(found["points"], numbers)
        assert found["label"] == label and ("area" in found) == (area is not None), (seed, found)
        assert area is None or abs(found["area"] - area) < 0.002 * perimeter, (seed, found, area)
        assert ("length" in found) == (length is not None), (seed, found)
        if length is not None:
            assert abs(found["length"] - length) < 0.002 * len(numbers), (seed, found, length)
            assert found["length"] == exact_length(found["points"]), (seed, found)


for seed in range(10):
    check_site(seed, range(4, 24), is_careful=True)
    check_site(seed, range(4, 24), is_careful=False)

# Each of these is far more than a season's work: 100,000 points, and an outline of 10,000.
check_site(10, [9] * 10_000, is_careful=True)
check_site(11, [9] * 10_000, is_careful=False)
check_site(12, [10_000], is_careful=True, fates=("good",))
check_site(13, [10_000], is_careful=True, fates=("line",))
