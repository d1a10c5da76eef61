"""Writes the two invented boats' files of examples/ into the current folder."""
from plotter_files import APPROACH, GROUND, NEW, OLD, ROCK, SNAG, TURN, WRECK, Mark, Route, write

write(
    "havbris.wpt",
    NEW,
    [
        Mark("Vrak ved Storholmen", WRECK, 68.1502113, 14.3011407),
        Mark("Vrak ved Storholmsund", WRECK, 68.1621950, 14.3420981),
        Mark("Innseiling Svolvær", APPROACH, 68.2201534, 14.5703318),
        Mark("Nordre bøye", TURN, 68.1904471, 14.5102206),
        Mark("Bestefars plass", GROUND, 68.0870012, 14.2205873, is_private=True),
    ],
    [Route("Hjem til Svolvær", [3, 2]), Route("Ut på feltet", [2, 3, 4])],
)
write(
    "terna.wpt",
    OLD,
    [
        Mark("VRAK", WRECK, 68.15033, 14.30130),
        Mark("HEFT 1", SNAG, 68.15025, 14.30120),
        Mark("FLUA", ROCK, 68.20110, 14.54020),
        Mark("SVOLVÆR", APPROACH, 68.22010, 14.57050),
        Mark("BØYE", TURN, 68.19050, 14.51010),
        Mark("HØLA", GROUND, 68.17000, 14.60000),
    ],
    [Route("HJEM", [4, 3]), Route("HØLA", [3, 4, 5])],
)
