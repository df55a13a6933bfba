#!/usr/bin/env python3
"""Scores long, jittery recordings with the built program, $PROGRAM, and checks every cell of the
table against a plain version that's written with regular expressions."""
import csv
import hashlib
import json
import os
import random
import re
import subprocess

STAY = 4
MAX_GAP_MS = 500


def point(x, y):
    return {"x": x, "y": y}


ZONES = {
    "wedge": (
        {"kind": "polygon", "corners": [point(0, 0), point(60, 0), point(0, 60)]},
        lambda x, y: x + y <= 60,
    ),
    "center": (
        {"kind": "circle", "center": point(50, 50), "rim": point(75, 50)},
        lambda x, y: (x - 50) ** 2 + (y - 50) ** 2 <= 25**2,
    ),
    "toy": (
        {"kind": "ring", "center": point(70, 30), "rim": point(75, 30), "other_rim": point(70, 50)},
        lambda x, y: 5**2 <= (x - 70) ** 2 + (y - 30) ** 2 <= 20**2,
    ),
}


def walk(rng, count):
    """Returns (ms, position) rows at 30 a second. A position is None while the mouse is lost."""
    rows, x, y, lost = [], 50, 50, rng.randrange(20)
    for frame in range(count):
        x = min(max(x + rng.randint(-2, 2), 0), 100)
        y = min(max(y + rng.randint(-2, 2), 0), 100)
        lost = rng.randrange(30) if rng.random() < 0.002 else max(lost - 1, 0)
        rows.append((frame * 1000 // 30, None if lost else (x, y)))
    return rows


def seconds(ms):
    return f"{ms // 1000}.{ms % 1000:03}"


def expected_cells(rows):
    stretches = []
    for ms, position in rows:
        if position:
            if not stretches or ms - stretches[-1][-1][0] > MAX_GAP_MS:
                stretches.append([])
            stretches[-1].append((ms, position))

    length = rows[-1][0]
    tracked = sum(stretch[-1][0] - stretch[0][0] for stretch in stretches)
    cells, order = [str(STAY), seconds(MAX_GAP_MS), seconds(length)], []
    for name, (_, holds) in ZONES.items():
        visits = []
        for stretch in stretches:
            marks = "".join("i" if holds(*position) else "o" for _, position in stretch)
            for visit in re.finditer("i{%d,}(o{1,%d}i+)*" % (STAY, STAY - 1), marks):
                last = min(visit.end(), len(stretch) - 1)
                visits.append((stretch[visit.start()][0], stretch[last][0]))

        inside = sum(end - start for start, end in visits)
        cells += [str(len(visits)), *map(seconds, [inside, tracked - inside, length - tracked])]
        order += [(start, name) for start, _ in visits]

    return cells + [" > ".join(name for _, name in sorted(order, key=lambda visit: visit[0]))]


os.mkdir("mice")
recordings, expected = {}, []

# Each camera turns and scales by a complex number. The last recording is six hours long.
for number, (camera, count) in enumerate([(1, 108_000), (3 + 4j, 108_000), (-2j, 648_000)]):
    name, rows = f"mouse{number}.csv", walk(random.Random(number), count)

    def filmed(x, y):
        seen = complex(x, y) * camera + (7 - 300j)
        return int(seen.real), int(seen.imag)

    lines = [f"{seconds(ms)},%s,%s\n" % (filmed(*at) if at else ("", "")) for ms, at in rows]
    contents = ("time,x,y\n" + "".join(lines)).encode()
    with open(f"mice/{name}", "wb") as file:
        file.write(contents)

    fit = {
        "drawing": {"first": point(0, 0), "second": point(100, 100)},
        "recording": {"first": point(*filmed(0, 0)), "second": point(*filmed(100, 100))},
    }
    recordings[hashlib.sha256(contents).hexdigest()] = {"file": name, "fit": fit}
    expected.append([name, "scored", *expected_cells(rows)])

with open("design.json", "w") as file:
    zones = [{"name": name, "shape": shape} for name, (shape, _) in ZONES.items()]
    rules = {"min_samples": STAY, "max_gap": MAX_GAP_MS / 1000}
    json.dump({"zones": zones, "rules": rules, "recordings": recordings}, file)

table = subprocess.check_output([os.environ["PROGRAM"], "design.json", "mice", "--table"])
found = list(csv.reader(table.decode("utf-8-sig").splitlines()))[1:]
assert found == expected, ([row[:-1] for row in found], [row[:-1] for row in expected])
