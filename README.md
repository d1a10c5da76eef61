# plotmerge

Combines fishing boats' waypoint and route files into one file to share. It merges nearby marks of
the same kind, relinks the routes that use them, gives everything a short name of its own, fits it
all into the plotter that you choose, and lists what was left out. [FORMAT.md](FORMAT.md) describes
the two plotters' files, and [NOTES.md](NOTES.md) has the finer rules.

Build it with `stet release -o out/plotmerge`, and try it on the two boats in examples/:

```text
$ out/plotmerge combine examples/havbris.wpt examples/terna.wpt -p old -t 25 -o shared.wpt
Merged 10 marks into 7 places. The farthest move is 14.8 m.
Wrote 7 marks and 2 routes for the old plotter, which holds 500 and 20.

Routes left out:
  examples/havbris.wpt  Ut på feltet  it uses a private mark

Withheld as private:
  examples/havbris.wpt  1 mark, including 0 hazards
$ out/plotmerge show shared.wpt
A file for the old plotter, with 7 marks and 2 routes.

Marks:
  STORHOLM  wreck            68°09.013'N 014°18.068'E
  STORHO#2  wreck            68°09.732'N 014°20.526'E
  HEFT 1    snagged gear     68°09.015'N 014°18.072'E
  FLUA      rock             68°12.066'N 014°32.412'E
  N BØYE    turning point    68°11.427'N 014°30.613'E
  SVOLVÆR   harbor approach  68°13.209'N 014°34.220'E
  HØLA      fishing ground   68°10.200'N 014°36.000'E

Routes:
  HJE SVOL  N BØYE > SVOLVÆR
  HØLA      SVOLVÆR > N BØYE > HØLA
```

- `-p` or `--plotter` is `old` or `new`. The inputs may be from either.
- `-t` or `--tolerance` is the farthest that a mark may move, in whole meters.
- `-o` or `--out` is the file to write. It's replaced if it exists, and can't be one of the inputs.
- `--details` also lists what each kept mark and route is now called, and how far each mark moved.

Put the most trusted file first, since the first mark of a place gives it its position and name.

| Exit code | Meaning |
|-|-|
| 0 | The file was written, even if some things were left out. |
| 1 | Nothing was written: the hazards don't fit, or the plotter's units can't meet the tolerance. |
| 2 | Nothing was written: an option is wrong, or an input is missing or damaged. |
| 3 | The file or the report couldn't be written. |

## How sure it is

**Proved,** from the files' marks and routes to the chart that's saved:
- A mark that's kept is of its own kind, and within the tolerance of where its boat put it.
- A shared mark is left out only if it's no hazard and the plotter is full.
- Private marks are removed before any merging or naming, and every mark in the chart is at the
  rounded position of one that isn't private.
- Every route in the chart visits all the places of a boat's route, in the same order.
- The chart has no more marks, routes or stops than the plotter holds, and its names are distinct.
- The program saves nothing but such a chart.

**Checked on every run:** the new file is read back before it's saved, and has to give exactly that
chart. This also covers the length and the letters of its names.

**Only tested:**
- Reading the files, and passing them and the options on. A second reader and writer checks the
  formats, on ten full files at once.
- The measure of distance that the proofs rely on, and which kinds are hazards.
- That marks which could merge do, which routes and other marks get room, and how names are chosen.
- That the report lists all that was left out, and names no private mark.
- That an input is never replaced, and that a crash leaves the old output or the new one.
