"""A second reader and writer of the files, made from FORMAT.md, for the scripts to check against."""
import struct
import zlib
from collections import namedtuple

Mark = namedtuple("Mark", "name kind latitude longitude is_private", defaults=[False])
Route = namedtuple("Route", "name stops")  # The stops are indexes into the marks.
Revision = namedtuple("Revision", "number order per_degree marks routes stops")

OLD = Revision(1, ">", 60_000, 500, 20, 30)
NEW = Revision(2, "<", 10_000_000, 20_000, 500, 200)
WRECK, SNAG, ROCK, APPROACH, ANCHORAGE, GROUND, TURN = range(1, 8)


def write(path, revision, marks, routes):
    def pack(layout, *values):
        return struct.pack(revision.order + layout, *values)

    def name(text):
        if revision is OLD:
            return text.translate(str.maketrans("ÆØÅ", "[\\]")).ljust(8).encode("ascii")
        return bytes([len(text.encode())]) + text.encode()

    ids = [65_000 - 3 * index for index in range(len(marks))]
    out = bytearray(b"FPLT" + pack("BHH", revision.number, len(marks), len(routes)))
    for mark_id, mark in zip(ids, marks):
        position = (round(angle * revision.per_degree) for angle in (mark.latitude, mark.longitude))
        out += pack("HiiBB", mark_id, *position, mark.kind, mark.is_private) + name(mark.name)
    for route in routes:
        out += name(route.name) + bytes([len(route.stops)])
        out += b"".join(pack("H", ids[stop]) for stop in route.stops)
    with open(path, "wb") as file:
        file.write(out + pack("I", zlib.crc32(out)))


def read(path, revision):
    with open(path, "rb") as file:
        data = file.read()
    at = 0

    def unpack(layout):
        nonlocal at
        values = struct.unpack_from(revision.order + layout, data, at)
        at += struct.calcsize(revision.order + layout)
        return values

    def name():
        if revision is OLD:
            return unpack("8s")[0].decode("ascii").rstrip().translate(str.maketrans("[\\]", "ÆØÅ"))
        (size,) = unpack("B")
        assert size <= 32
        return unpack(f"{size}s")[0].decode()

    magic, number, mark_count, route_count = unpack("4sBHH")
    assert (magic, number) == (b"FPLT", revision.number)
    assert mark_count <= revision.marks and route_count <= revision.routes
    marks, routes, index_of = [], [], {}
    for index in range(mark_count):
        mark_id, latitude, longitude, kind, flags = unpack("HiiBB")
        assert index_of.setdefault(mark_id, index) == index
        position = latitude / revision.per_degree, longitude / revision.per_degree
        marks.append(Mark(name(), kind, *position, flags == 1))
    for _ in range(route_count):
        route_name, (stop_count,) = name(), unpack("B")
        assert stop_count <= revision.stops
        routes.append(Route(route_name, [index_of[stop] for stop in unpack(f"{stop_count}H")]))
    assert unpack("I") == (zlib.crc32(data[:-4]),) and at == len(data)
    return marks, routes
