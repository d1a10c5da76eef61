#!/usr/bin/env python3
"""Combines full files with the built program, and checks the rules from the bytes that it writes."""
import math
import os
import random
import subprocess
import sys
from collections import defaultdict

sys.dont_write_bytecode = True
from plotter_files import GROUND, NEW, OLD, ROCK, WRECK, Mark, Route, read, write

TOLERANCE = 25
rng = random.Random(1)


def meters_between(a, b):
    """Uses the ellipsoid's local radii, which isn't the program's method, and suits short ways."""
    latitude = math.radians(a.latitude + b.latitude) / 2
    squash = 1 - 0.00669437999014 * math.sin(latitude) ** 2
    north = 6_335_439.327 / squash**1.5 * math.radians(a.latitude - b.latitude)
    east = 6_378_137 / squash**0.5 * math.cos(latitude) * math.radians(a.longitude - b.longitude)
    return math.hypot(north, east)


def is_close(a, b):
    return a.kind == b.kind and meters_between(a, b) <= TOLERANCE + 1e-6


def write_boat(path, revision, places, hazard_count, scatter):
    """Fills a file with sightings of the places, each up to `scatter` degrees north or south."""
    marks = []
    for index, (latitude, longitude) in enumerate(places[: revision.marks]):
        kind = WRECK + index % 3 if index < hazard_count else ROCK + 1 + index % 4
        name = "SKJÆR" if revision is OLD else f"Østre Storholmen ved lykt {index % 1000}"
        position = latitude + rng.uniform(-scatter, scatter), longitude + rng.uniform(-scatter, scatter)
        is_private = index % 50 == 49
        marks.append(Mark("HEMMELIG" if is_private else name, kind, *position, is_private))
    shared = [index for index, mark in enumerate(marks) if not mark.is_private]
    routes = [
        Route("HJEM", rng.choices(shared, k=rng.choice([2, 10, 30, revision.stops])))
        for _ in range(revision.routes - 1)
    ]
    write(path, revision, marks, routes + [Route("PRIVAT", [0, 49, 1])])
    return read(path, revision)


def retraces(written, original):
    reached = {-1}
    for mark in original:
        steps = {at + step for at in reached for step in (0, 1) if 0 <= at + step < len(written)}
        reached = {at for at in steps if is_close(written[at], mark)}
        if not reached:
            return False
    return len(written) - 1 in reached


def check(boats, plotter, revision):
    command = [os.environ["PROGRAM"], "combine", *boats, "-p", plotter, "-t", str(TOLERANCE)]
    report = subprocess.run(command + ["-o", "out"], check=True, stdout=subprocess.PIPE).stdout.decode()
    marks, routes = read("out", revision)
    assert len(marks) == revision.marks and routes
    assert len({mark.name.casefold() for mark in marks}) == len(marks)
    assert len({route.name.casefold() for route in routes}) == len(routes)
    assert not any(mark.is_private or mark.name.startswith("HEMM") for mark in marks)
    assert "HEMM" not in report and not any(route.name.startswith("PRIV") for route in routes)

    bands = defaultdict(list)
    for mark in marks:
        for step in (-1, 0, 1):
            bands[round(mark.latitude * 2000) + step, mark.kind].append(mark)
    shared = [mark for own, _ in boats.values() for mark in own if not mark.is_private]
    missing = [
        mark
        for mark in shared
        if not any(is_close(mark, near) for near in bands[round(mark.latitude * 2000), mark.kind])
    ]
    assert all(mark.kind > ROCK for mark in missing)
    listed = report.split("Marks left out for lack of room:\n")[1].split("\n\n")[0].splitlines()
    assert 0 < len(missing) <= len(listed)

    by_first_stop = defaultdict(list)
    for own_marks, own_routes in boats.values():
        for route in own_routes:
            trip = [own_marks[stop] for stop in route.stops]
            by_first_stop[round(trip[0].latitude * 2000)].append(trip)
    for route in routes:
        trip = [marks[stop] for stop in route.stops]
        band = round(trip[0].latitude * 2000)
        assert any(retraces(trip, own) for step in (-1, 0, 1) for own in by_first_stop[band + step])


places = [(rng.uniform(58, 80), rng.uniform(-5, 31)) for _ in range(NEW.marks)]
fleet = {
    f"boat{number}": write_boat(f"boat{number}", revision, places, 150, 0.0002)
    for number, revision in enumerate([NEW, OLD] * 5)
}
check(fleet, "old", OLD)
check(fleet, "new", NEW)

# Each of these marks is close to the next, in a chain that's 200 km long, and they share one name.
chain = [Mark("Garn", GROUND, 70 + index * 0.00009, 20) for index in range(NEW.marks)]
write("chain", NEW, chain, [])
subprocess.run([os.environ["PROGRAM"], *"combine chain -p new -t 25 -o out".split()], check=True)
kept, _ = read("out", NEW)
assert all(is_close(mark, kept[index // 3]) for index, mark in enumerate(chain))
