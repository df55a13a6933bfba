#!/usr/bin/env python3
"""Scores long, jittery recordings with the built program, $PROGRAM, and checks every cell of the
table against a plain version that's written with regular expressions."""
import bisect
import csv
import hashlib
import json
import os
import random
import re
import subprocess
from fractions import Fraction

STAY = 4
MAX_GAP_MS = 500


def point(x, y):
    return {"x": x, "y": y}


ZONES = {
    "wedge": (
        {"kind": "polygon", "corners": [point(0, 0), point(60, 0), point(0, 60)]},
        lambda x, y: x + y <= 60,
    ),
    "center": (
        {"kind": "circle", "center": point(50, 50), "rim": point(75, 50)},
        lambda x, y: (x - 50) ** 2 + (y - 50) ** 2 <= 25**2,
    ),
    "toy": (
        {"kind": "ring", "center": point(70, 30), "rim": point(75, 30), "other_rim": point(70, 50)},
        lambda x, y: 5**2 <= (x - 70) ** 2 + (y - 30) ** 2 <= 20**2,
    ),
}

# Each camera turns and scales by a complex number. One more zone, a circle, is drawn on this one's
# recording, with a center and a rim that the drawing's millionths can't hold.
ANGLED = 3 + 2j
SPOT = [(60, -50), (85, -50)]

# The last zone is all of these joined. Some of them overlap, and some were drawn on other cameras.
JOINED = ["spot", "toy", "center"]


def filmed(camera, x, y):
    a, b = int(camera.real), int(camera.imag)
    return a * x - b * y + 7, b * x + a * y - 300


def fit(camera):
    return {
        "drawing": {"first": point(0, 0), "second": point(100, 100)},
        "recording": {"first": point(*filmed(camera, 0, 0)), "second": point(*filmed(camera, 100, 100))},
    }


def spot_holds(camera):
    """The circle is as drawn for its own camera, and is rounded to the drawing for any other."""

    def seen(x, y):
        if camera == ANGLED:
            return x, y
        x, y = x - 7, y + 300
        return filmed(camera, round(Fraction(3 * x + 2 * y, 13), 6), round(Fraction(3 * y - 2 * x, 13), 6))

    (cx, cy), (rx, ry) = (seen(*at) for at in SPOT)

    def holds(x, y):
        x, y = filmed(camera, x, y)
        return (x - cx) ** 2 + (y - cy) ** 2 <= (rx - cx) ** 2 + (ry - cy) ** 2

    inside = {(x, y) for x in range(101) for y in range(101) if holds(x, y)}
    return lambda x, y: (x, y) in inside


def walk(rng, count):
    """Returns (ms, position) rows at 30 a second. A position is None while the mouse is lost."""
    rows, x, y, lost = [], 50, 50, rng.randrange(20)
    for frame in range(count):
        x = min(max(x + rng.randint(-2, 2), 0), 100)
        y = min(max(y + rng.randint(-2, 2), 0), 100)
        lost = rng.randrange(30) if rng.random() < 0.002 else max(lost - 1, 0)
        rows.append((frame * 1000 // 30, None if lost else (x, y)))
    return rows


def seconds(ms):
    return f"{ms // 1000}.{ms % 1000:03}"


def find_visits(rows, camera):
    """Returns the spans in which the mouse was tracked, and each zone's visits, as (from, to)."""
    stretches = []
    for ms, position in rows:
        if position:
            if not stretches or ms - stretches[-1][-1][0] > MAX_GAP_MS:
                stretches.append([])
            stretches[-1].append((ms, position))

    zones = {}
    tests = {name: holds for name, (_, holds) in ZONES.items()} | {"spot": spot_holds(camera)}
    tests["joined"] = lambda x, y: any(tests[name](x, y) for name in JOINED)
    for name, holds in tests.items():
        zones[name] = []
        for stretch in stretches:
            marks = "".join("i" if holds(*position) else "o" for _, position in stretch)
            for visit in re.finditer("i{%d,}(o{1,%d}i+)*" % (STAY, STAY - 1), marks):
                last = min(visit.end(), len(stretch) - 1)
                zones[name].append((stretch[visit.start()][0], stretch[last][0]))

    return [(stretch[0][0], stretch[-1][0]) for stretch in stretches], zones


def time_in(spans, low, high):
    near = spans[max(bisect.bisect(spans, (low,)) - 1, 0) : bisect.bisect(spans, (high,))]
    return sum(max(min(to, high) - max(since, low), 0) for since, to in near)


def expected_rows(name, length, tracked, zones, start, duration, bin_length):
    wanted = start + duration if duration else length
    end = min(wanted, length)
    status = f"scored, {seconds(wanted - end)} s short" if wanted > end else "scored"
    periods = {"all": (start, end)}
    if bin_length:
        for number, low in enumerate(range(start, end, bin_length), 1):
            periods[number] = (low, min(low + bin_length, end))

    orders = {label: [] for label in periods}
    latencies = {}
    visits = [(*visit, zone) for zone in zones for visit in zones[zone]]
    for since, to, zone in sorted(visits, key=lambda visit: visit[0]):
        begins = start if since < start < to else since
        if start <= begins < end or begins == end == length:
            orders["all"].append(zone)
            latencies.setdefault(zone, seconds(begins - start))
            if bin_length:
                orders[min((begins - start) // bin_length + 1, len(periods) - 1)].append(zone)

    for label, (low, high) in periods.items():
        cells = [name, status, str(STAY), seconds(MAX_GAP_MS), str(label), *map(seconds, [low, high, high - low])]
        seen = time_in(tracked, low, high)
        for zone, spans in zones.items():
            inside = time_in(spans, low, high)
            cells += [str(orders[label].count(zone)), *map(seconds, [inside, seen - inside, high - low - seen])]
            cells.append(latencies.get(zone, "") if label == "all" else "")

        yield cells + [" > ".join(orders[label])]


def check_table(batch, found_visits, stand_in=None, starts=(0, 0, 0, 0), duration=None, bin_length=None):
    """The tracker writes `stand_in` for both x and y when it's lost the mouse, or else blanks."""
    recordings, lost = {}, ("", "") if stand_in is None else (stand_in, stand_in)
    expected, saved_starts = [], {}
    for (name, camera, rows), visits, start in zip(batch, found_visits, starts):
        lines = [f"{seconds(ms)},%s,%s\n" % (filmed(camera, *at) if at else lost) for ms, at in rows]
        contents = ("time,x,y\n" + "".join(lines)).encode()
        with open(f"mice/{name}", "wb") as file:
            file.write(contents)

        fingerprint = hashlib.sha256(contents).hexdigest()
        recordings[fingerprint] = {"file": name, "fit": fit(camera)}
        if start:
            saved_starts[fingerprint] = start / 1000

        expected += expected_rows(name, rows[-1][0], *visits, start, duration, bin_length)

    with open("design.json", "w") as file:
        zones = [{"name": name, "shape": shape} for name, (shape, _) in ZONES.items()]
        spot = {"kind": "circle", "center": point(*SPOT[0]), "rim": point(*SPOT[1])}
        zones.append({"name": "spot", "shape": spot, "drawn_on": fit(ANGLED)})
        parts = [{key: zone[key] for key in zone if key != "name"} for zone in zones if zone["name"] in JOINED]
        zones.append({"stet_version": 2, "name": "joined", "parts": parts})
        rules = {"min_samples": STAY, "max_gap": MAX_GAP_MS / 1000}
        settings = {
            "stand_in": stand_in,
            "starts": saved_starts,
            "duration": duration and duration / 1000,
            "bin_length": bin_length and bin_length / 1000,
        }
        setting = {key: value for key, value in settings.items() if value}
        json.dump({"zones": zones, "rules": rules, "recordings": recordings} | setting, file)

    table = subprocess.check_output([os.environ["PROGRAM"], "design.json", "mice", "--table"])
    found = list(csv.reader(table.decode("utf-8-sig").splitlines()))[1:]
    for row, expected_row in zip(found, expected, strict=True):
        assert row == expected_row, (row[:-1], expected_row[:-1])


os.mkdir("mice")

# The third recording is six hours long.
cameras = [(1, 108_000), (3 + 4j, 108_000), (-2j, 648_000), (ANGLED, 108_000)]
batch = [
    (f"mouse{number}.csv", camera, walk(random.Random(number), count))
    for number, (camera, count) in enumerate(cameras)
]
found_visits = [find_visits(rows, camera) for _, camera, rows in batch]
check_table(batch, found_visits)

# Some real positions have an x of 7, but no camera can see one whose y is 7 as well.
check_table(batch, found_visits, stand_in=7)

# The last recording ends too soon for the ten minutes.
starts = (0, 20_600, 1_234_567, 3_300_001)
check_table(batch, found_visits, starts=starts, duration=600_000, bin_length=59_999)
check_table(batch, found_visits, starts=starts, bin_length=1000)

# The most bins that a test may have.
longest = [(name, camera, rows[:900] + [(100_000_000, (5, 5))]) for name, camera, rows in batch[:1]]
for name, _, _ in batch[1:]:
    os.remove(f"mice/{name}")
check_table(longest, [find_visits(rows, camera) for _, camera, rows in longest], bin_length=1000)
