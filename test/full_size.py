#!/usr/bin/env python3
"""Combines full files with the built program, and checks the rules from the bytes that it writes."""
import math
import os
import random
import re
import subprocess
import sys
from collections import defaultdict, deque
from itertools import groupby

sys.dont_write_bytecode = True
from plotter_files import GROUND, NEW, OLD, ROCK, WRECK, Mark, Route, read, write

TOLERANCE = 25
LABELS = [
    "wreck", "snagged gear", "rock", "harbor approach", "anchorage", "fishing ground", "turning point"
]
rng = random.Random(1)


def meters_between(a, b):
    """Uses the ellipsoid's local radii, which isn't the program's method, and suits short ways."""
    latitude = math.radians(a.latitude + b.latitude) / 2
    squash = 1 - 0.00669437999014 * math.sin(latitude) ** 2
    north = 6_335_439.327 / squash**1.5 * math.radians(a.latitude - b.latitude)
    east = 6_378_137 / squash**0.5 * math.cos(latitude) * math.radians(a.longitude - b.longitude)
    return math.hypot(north, east)


def is_close(a, b):
    return a.kind == b.kind and meters_between(a, b) <= TOLERANCE + 1e-6


def write_boat(path, revision, places, hazard_count, scatter):
    """Fills a file with sightings of the places, each up to `scatter` degrees north or south.

    Most names have a number, which outlasts shortening, and so shows where a new name came from.
    """
    marks = []
    for index, (latitude, longitude) in enumerate(places[: revision.marks]):
        kind = WRECK + index % 3 if index < hazard_count else ROCK + 1 + index % 4
        name = "SKJÆR" if revision is OLD else f"Østre Storholmen ved lykt {index % 1000}"
        position = latitude + rng.uniform(-scatter, scatter), longitude + rng.uniform(-scatter, scatter)
        is_private = index % 50 == 49
        marks.append(Mark("HEMMELIG" if is_private else name, kind, *position, is_private))
    shared = [index for index, mark in enumerate(marks) if not mark.is_private]
    routes = [
        Route(f"HJEM {index % 97}", rng.choices(shared, k=rng.choice([2, 10, 30, revision.stops])))
        for index in range(revision.routes - 1)
    ]
    write(path, revision, marks, routes + [Route("PRIVAT", [0, 49, 1])])
    return read(path, revision)


def retraces(written, original):
    reached = {-1}
    for mark in original:
        steps = {at + step for at in reached for step in (0, 1) if 0 <= at + step < len(written)}
        reached = {at for at in steps if is_close(written[at], mark)}
        if not reached:
            return False
    return len(written) - 1 in reached


def sections_of(report):
    """Maps each heading to its rows' cells."""
    blocks = [block.splitlines() for block in report.split("\n\n")[1:]]
    return {lines[0]: [re.split("  +", line.strip()) for line in lines[1:]] for lines in blocks}


def is_printed_at(text, mark):
    """Is this the mark's position, to the thousandth of a minute? All latitudes here are north."""
    *numbers, side = re.fullmatch(r"(\d+)°([\d.]+)'N (\d+)°([\d.]+)'([EW])", text).groups()
    north, north_minutes, east, east_minutes = map(float, numbers)
    latitude = north * 60 + north_minutes
    longitude = (east * 60 + east_minutes) * (1 if side == "E" else -1)
    return max(abs(latitude - mark.latitude * 60), abs(longitude - mark.longitude * 60)) < 0.000501


def is_named_after(written, original):
    stem = written.name.split("#")[0]
    number = re.findall(r"\d+", original.name)
    return re.findall(r"\d+", stem) == number if number else original.name.startswith(stem.upper())


def check_marks_listed(boats, marks, sections):
    """Each shared mark is listed once, as kept or as left out. Returns each kept one's new mark."""
    left_out = deque(sections["Marks left out for lack of room:"])
    kept = deque(sections["Marks kept:"])
    by_name = {mark.name: mark for mark in marks}
    became, named = {}, set()
    for path, (own_marks, _) in boats.items():
        for index, own in enumerate(own_marks):
            if own.is_private:
                continue
            cells = [path, own.name, LABELS[own.kind - 1]]
            if left_out and left_out[0][:3] == cells and is_printed_at(left_out[0][3], own):
                assert own.kind > ROCK
                left_out.popleft()
                continue
            file, name, new_name, moved = kept.popleft()
            written = became[path, index] = by_name[new_name.removeprefix("-> ")]
            assert (file, name) == (path, own.name) and is_close(written, own)
            assert -1e-6 <= float(moved.split()[1]) - meters_between(written, own) <= 0.101
            if written not in named:
                assert is_named_after(written, own) and meters_between(written, own) < 1.4
                named.add(written)
    assert not left_out and not kept and named == set(marks)
    return became


def check_routes_listed(boats, marks, routes, revision, became, sections):
    """Each route is listed once: as kept if there was room for it, and otherwise with the reason."""
    left_out, kept, withheld = [], [], []
    taken, written = {mark for mark in marks if mark.kind <= ROCK}, {}
    for path, (own_marks, own_routes) in boats.items():
        for number, own in enumerate(own_routes, 1):
            if any(own_marks[stop].is_private for stop in own.stops):
                withheld.append([path, f"route {number}", "it uses a private mark"])
                continue
            # The marks of one boat are far apart here, so each that's left out is a place of its own.
            visits = [became.get((path, stop), stop) for stop in own.stops]
            trip = tuple(place for place, _ in groupby(visits))
            if len(trip) < 2:
                left_out.append([path, own.name, "it has fewer than two places after merging"])
            elif trip in written:
                kept.append([path, own.name, f"-> {written[trip].name}"])
            elif len(trip) > revision.stops:
                left_out.append([path, own.name, f"no room for more than {revision.stops} stops"])
            elif len(written) == revision.routes:
                left_out.append([path, own.name, f"no room for more than {revision.routes} routes"])
            elif len(taken) + len(set(trip) - taken) > revision.marks:
                left_out.append([path, own.name, "no room for its marks"])
            else:
                route = written[trip] = routes[len(written)]
                assert tuple(marks[stop] for stop in route.stops) == trip
                assert is_named_after(route, own)
                kept.append([path, own.name, f"-> {route.name}"])
                taken.update(trip)
    assert len(written) == len(routes)
    assert sections["Routes kept:"] == kept and sections["Routes left out:"] == left_out + withheld


def check(boats, plotter, revision, spare=0):
    command = [os.environ["PROGRAM"], "combine", *boats, "-p", plotter, "-t", str(TOLERANCE), "--details"]
    options = ["-o", plotter] + (["--replace", "--spare", str(spare)] if spare else [])
    report = subprocess.run(command + options, check=True, stdout=subprocess.PIPE).stdout.decode()
    marks, routes = read(plotter, revision)
    assert len(marks) == revision.marks - spare and routes
    assert report.splitlines()[2] == (f"Left room for {spare:,} more marks." if spare else "")
    assert len({mark.name.casefold() for mark in marks}) == len(marks)
    assert len({route.name.casefold() for route in routes}) == len(routes)
    assert not any(mark.is_private or mark.name.startswith("HEMM") for mark in marks)
    assert "HEMM" not in report and "PRIV" not in report
    assert not any(route.name.startswith("PRIV") for route in routes)

    bands = defaultdict(list)
    for mark in marks:
        for step in (-1, 0, 1):
            bands[round(mark.latitude * 2000) + step, mark.kind].append(mark)
    shared = [mark for own, _ in boats.values() for mark in own if not mark.is_private]
    missing = [
        mark
        for mark in shared
        if not any(is_close(mark, near) for near in bands[round(mark.latitude * 2000), mark.kind])
    ]
    assert all(mark.kind > ROCK for mark in missing)
    sections = sections_of(report)
    assert 0 < len(missing) <= len(sections["Marks left out for lack of room:"])
    became = check_marks_listed(boats, marks, sections)
    check_routes_listed(boats, marks, routes, revision._replace(marks=len(marks)), became, sections)

    by_first_stop = defaultdict(list)
    for own_marks, own_routes in boats.values():
        for route in own_routes:
            trip = [own_marks[stop] for stop in route.stops]
            by_first_stop[round(trip[0].latitude * 2000)].append(trip)
    for route in routes:
        trip = [marks[stop] for stop in route.stops]
        band = round(trip[0].latitude * 2000)
        assert any(retraces(trip, own) for step in (-1, 0, 1) for own in by_first_stop[band + step])


places = [(rng.uniform(58, 80), rng.uniform(-5, 31)) for _ in range(NEW.marks)]
fleet = {
    f"boat{number}": write_boat(f"boat{number}", revision, places, 150, 0.0002)
    for number, revision in enumerate([NEW, OLD] * 5)
}
check(fleet, "old", OLD)
check(fleet, "new", NEW)
check(fleet, "old", OLD, spare=30)
check(fleet, "new", NEW, spare=15_000)

# Each of these marks is close to the next, in a chain that's 200 km long, and they share one name.
chain = [Mark("Garn", GROUND, 70 + index * 0.00009, 20) for index in range(NEW.marks)]
write("chain", NEW, chain, [])
subprocess.run([os.environ["PROGRAM"], *"combine chain -p new -t 25 -o new --replace".split()], check=True)
kept, _ = read("new", NEW)
assert all(is_close(mark, kept[index // 3]) for index, mark in enumerate(chain))
