#!/usr/bin/env python3
"""Scores long, jittery recordings with the built program, $PROGRAM, and checks every cell of the
table against a plain version that's written with regular expressions."""
import csv
import hashlib
import json
import os
import random
import re
import subprocess
from fractions import Fraction

STAY = 4
MAX_GAP_MS = 500


def point(x, y):
    return {"x": x, "y": y}


ZONES = {
    "wedge": (
        {"kind": "polygon", "corners": [point(0, 0), point(60, 0), point(0, 60)]},
        lambda x, y: x + y <= 60,
    ),
    "center": (
        {"kind": "circle", "center": point(50, 50), "rim": point(75, 50)},
        lambda x, y: (x - 50) ** 2 + (y - 50) ** 2 <= 25**2,
    ),
    "toy": (
        {"kind": "ring", "center": point(70, 30), "rim": point(75, 30), "other_rim": point(70, 50)},
        lambda x, y: 5**2 <= (x - 70) ** 2 + (y - 30) ** 2 <= 20**2,
    ),
}

# Each camera turns and scales by a complex number. One more zone, a circle, is drawn on this one's
# recording, with a center and a rim that the drawing's millionths can't hold.
ANGLED = 3 + 2j
SPOT = [(60, -50), (85, -50)]


def filmed(camera, x, y):
    a, b = int(camera.real), int(camera.imag)
    return a * x - b * y + 7, b * x + a * y - 300


def fit(camera):
    return {
        "drawing": {"first": point(0, 0), "second": point(100, 100)},
        "recording": {"first": point(*filmed(camera, 0, 0)), "second": point(*filmed(camera, 100, 100))},
    }


def spot_holds(camera):
    """The circle is as drawn for its own camera, and is rounded to the drawing for any other."""

    def seen(x, y):
        if camera == ANGLED:
            return x, y
        x, y = x - 7, y + 300
        return filmed(camera, round(Fraction(3 * x + 2 * y, 13), 6), round(Fraction(3 * y - 2 * x, 13), 6))

    (cx, cy), (rx, ry) = (seen(*at) for at in SPOT)

    def holds(x, y):
        x, y = filmed(camera, x, y)
        return (x - cx) ** 2 + (y - cy) ** 2 <= (rx - cx) ** 2 + (ry - cy) ** 2

    inside = {(x, y) for x in range(101) for y in range(101) if holds(x, y)}
    return lambda x, y: (x, y) in inside


def walk(rng, count):
    """Returns (ms, position) rows at 30 a second. A position is None while the mouse is lost."""
    rows, x, y, lost = [], 50, 50, rng.randrange(20)
    for frame in range(count):
        x = min(max(x + rng.randint(-2, 2), 0), 100)
        y = min(max(y + rng.randint(-2, 2), 0), 100)
        lost = rng.randrange(30) if rng.random() < 0.002 else max(lost - 1, 0)
        rows.append((frame * 1000 // 30, None if lost else (x, y)))
    return rows


def seconds(ms):
    return f"{ms // 1000}.{ms % 1000:03}"


def expected_cells(rows, camera):
    stretches = []
    for ms, position in rows:
        if position:
            if not stretches or ms - stretches[-1][-1][0] > MAX_GAP_MS:
                stretches.append([])
            stretches[-1].append((ms, position))

    length = rows[-1][0]
    tracked = sum(stretch[-1][0] - stretch[0][0] for stretch in stretches)
    cells, order = [str(STAY), seconds(MAX_GAP_MS), seconds(length)], []
    tests = {name: holds for name, (_, holds) in ZONES.items()} | {"spot": spot_holds(camera)}
    for name, holds in tests.items():
        visits = []
        for stretch in stretches:
            marks = "".join("i" if holds(*position) else "o" for _, position in stretch)
            for visit in re.finditer("i{%d,}(o{1,%d}i+)*" % (STAY, STAY - 1), marks):
                last = min(visit.end(), len(stretch) - 1)
                visits.append((stretch[visit.start()][0], stretch[last][0]))

        inside = sum(end - start for start, end in visits)
        cells += [str(len(visits)), *map(seconds, [inside, tracked - inside, length - tracked])]
        order += [(start, name) for start, _ in visits]

    return cells + [" > ".join(name for _, name in sorted(order, key=lambda visit: visit[0]))]


def check_table(batch, expected, stand_in):
    """The tracker writes `stand_in` for both x and y when it's lost the mouse, or else blanks."""
    recordings, lost = {}, ("", "") if stand_in is None else (stand_in, stand_in)
    for name, camera, rows in batch:
        lines = [f"{seconds(ms)},%s,%s\n" % (filmed(camera, *at) if at else lost) for ms, at in rows]
        contents = ("time,x,y\n" + "".join(lines)).encode()
        with open(f"mice/{name}", "wb") as file:
            file.write(contents)

        recordings[hashlib.sha256(contents).hexdigest()] = {"file": name, "fit": fit(camera)}

    with open("design.json", "w") as file:
        zones = [{"name": name, "shape": shape} for name, (shape, _) in ZONES.items()]
        spot = {"kind": "circle", "center": point(*SPOT[0]), "rim": point(*SPOT[1])}
        zones.append({"name": "spot", "shape": spot, "drawn_on": fit(ANGLED)})
        rules = {"min_samples": STAY, "max_gap": MAX_GAP_MS / 1000}
        setting = {} if stand_in is None else {"stand_in": stand_in}
        json.dump({"zones": zones, "rules": rules, "recordings": recordings} | setting, file)

    table = subprocess.check_output([os.environ["PROGRAM"], "design.json", "mice", "--table"])
    found = list(csv.reader(table.decode("utf-8-sig").splitlines()))[1:]
    assert found == expected, ([row[:-1] for row in found], [row[:-1] for row in expected])


os.mkdir("mice")

# The third recording is six hours long.
cameras = [(1, 108_000), (3 + 4j, 108_000), (-2j, 648_000), (ANGLED, 108_000)]
batch = [
    (f"mouse{number}.csv", camera, walk(random.Random(number), count))
    for number, (camera, count) in enumerate(cameras)
]
expected = [[name, "scored", *expected_cells(rows, camera)] for name, camera, rows in batch]
check_table(batch, expected, None)

# Some real positions have an x of 7, but no camera can see one whose y is 7 as well.
check_table(batch, expected, 7)
