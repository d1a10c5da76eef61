#!/usr/bin/env python3
"""Combines thirty full files with an area, and checks the area's rules from the bytes it writes."""
import math
import os
import random
import subprocess
import sys
from collections import defaultdict

sys.dont_write_bytecode = True
from plotter_files import NEW, OLD, ROCK, TURN, WRECK, Mark, Route, read, write

BOATS, COLUMNS = 30, 750
rng = random.Random(1)


def write_boat(number):
    """Each boat has every 30th spot of a grid, so no two marks merge. A mark's name is its number.

    The first routes are short trips. The rest zigzag over the whole grid, and have too many hazards.
    """
    marks = []
    for spot in range(number, BOATS * NEW.marks, BOATS):
        row, column = divmod(spot, COLUMNS)
        # These are whole units of both plotters, so no mark moves.
        latitude = 67.5 + (row * 16 + rng.randrange(8)) / 20_000
        longitude = 13 + (column * 44 + rng.randrange(20)) / 20_000
        kind = rng.randint(WRECK, ROCK) if rng.random() < 0.15 else rng.randint(ROCK + 1, TURN)
        marks.append(Mark(str(spot), kind, latitude, longitude, spot % 97 == 0))
    shared = [index for index, mark in enumerate(marks) if not mark.is_private]
    row = COLUMNS // BOATS
    routes = []
    for index in range(NEW.routes):
        if index < 100:
            start = rng.randrange(370, 430) * row + rng.randrange(10, 14)
            stops = [start + rng.randrange(-20, 20) * row + rng.randrange(2) for _ in range(3)]
        else:
            stops = rng.choices(shared, k=NEW.stops)
        routes.append(Route(f"{number}-{index}", stops))
    write(f"boat{number}", NEW, marks, routes)
    return [marks[index] for index in shared]


def point(mark):
    latitude, longitude = math.radians(mark.latitude), math.radians(mark.longitude)
    normal = 6_378_137 / math.sqrt(1 - 0.00669437999014 * math.sin(latitude) ** 2)
    out = normal * math.cos(latitude)
    return out * math.cos(longitude), out * math.sin(longitude), normal * 0.99330562 * math.sin(latitude)


def meters_from_leg(spot, start, end):
    """Measures to the straight line through the Earth, which suits legs of a few kilometers."""
    share = sum((s - a) * (b - a) for s, a, b in zip(spot, start, end)) / math.dist(start, end) ** 2
    share = min(max(share, 0), 1)
    return math.dist(spot, [a + share * (b - a) for a, b in zip(start, end)])


def hazards_along(trip):
    """Maps the name of each hazard that could be near the trip to its distance."""
    rows = [int(stop.name) // COLUMNS for stop in trip]
    legs = [(point(start), point(end)) for start, end in zip(trip, trip[1:])]
    return {
        name: min(meters_from_leg(spot, *leg) for leg in legs)
        for row in range(min(rows) - 8, max(rows) + 9)
        for name, longitude, spot in hazards_by_row[row]
        if abs(longitude - trip[0].longitude) < 0.1
    }


def check(plotter, revision, area, south, west, north, east, spare=0):
    command = [os.environ["PROGRAM"], "combine", *(f"boat{number}" for number in range(BOATS))]
    options = ["-p", plotter, "-t", "25", "--area", area, "-o", plotter]
    options += ["--replace", "--spare", str(spare)] if spare else []
    report = subprocess.run(command + options, check=True, stdout=subprocess.PIPE, text=True).stdout
    marks, routes = read(plotter, revision)
    written = {mark.name for mark in marks}
    inside = {
        mark.name: mark
        for mark in shared
        if south <= mark.latitude <= north and west <= mark.longitude <= east
    }
    assert all(name in written for name, mark in inside.items() if mark.kind <= ROCK)
    room = revision.marks - len(marks)
    assert room == spare or (room > spare and written >= inside.keys())
    assert (f"Left room for {room:,} more marks.\n" in report) == (spare > 0)

    needed = set()
    for route in routes:
        trip = [marks[stop] for stop in route.stops]
        assert any(stop.name in inside for stop in trip)
        distances = hazards_along(trip)
        assert all(name in written for name, meters in distances.items() if meters <= 500)
        needed.update(name for name, meters in distances.items() if meters <= 505)
        needed.update(stop.name for stop in trip)
    brought = written - inside.keys()
    assert len(brought) > 2 * len(routes) > 0 and brought <= needed
    assert f"Left out {len(shared) - len(inside) - len(brought):,} places and " in report
    assert f"E  {len(inside):,} places\n" in report and "no room for its marks" in report


shared = [mark for number in range(BOATS) for mark in write_boat(number)]
hazards_by_row = defaultdict(list)
for mark in shared:
    if mark.kind <= ROCK:
        hazards_by_row[int(mark.name) // COLUMNS].append((mark.name, mark.longitude, point(mark)))

# No mark is on an edge, where floats could put it on either side.
small = "67:48.001N,13:45.001E,67:49.501N,13:49.001E", 67.80001, 13.75001, 67.82501, 13.81668
check("old", OLD, *small)
check("old", OLD, *small, spare=100)
check("new", NEW, "67:42.001N,13:30.001E,67:48.001N,13:48.001E", 67.70001, 13.50001, 67.80001, 13.80001)
