# plotmerge

plotmerge is for skippers who share their chart plotters' marks and routes, as those in a boat mutual
do. It combines the boats' files into one that your plotter can load, whether that's the old model,
which holds 500 marks and 20 routes, or the new one, which holds 20,000 and 500.

It merges nearby marks of the same kind into one *place*, leads the routes through those places, and
gives everything a short name of its own. No mark moves farther than the tolerance that you choose.
If there isn't room for everything, it lists what it left out.

Wrecks, snagged gear and rocks are *hazards*. They're never left out to make room, unless you choose an
area and they lie outside it. The other kinds of mark are harbor approaches, anchorages, fishing
grounds and turning points. A mark that's flagged as private is never written, even if it's a hazard
or your own.

[FORMAT.md](FORMAT.md) describes the two plotters' files, and [NOTES.md](NOTES.md) has the finer rules.

## Combining files

Build the program with `stet release -o out/plotmerge`, in this folder. This command then combines the
two boats in examples/ for the old plotter, and moves no mark more than 25 m:

```text
$ out/plotmerge combine examples/havbris.wpt examples/terna.wpt -p old -t 25 -o shared.wpt
Merged 10 marks into 7 places. The farthest move is 14.8 m.
Wrote 7 marks and 2 routes for the old plotter, which holds 500 and 20.

Routes left out:
  examples/havbris.wpt  route 2  it uses a private mark

Withheld as private:
  examples/havbris.wpt  1 mark, including 0 hazards
```

The result is shared.wpt, which you load into the plotter. To see what's in it first, use `show`. It
lists the marks and routes in any plotter's file, and changes nothing. In a boat's own file it lists the
private marks too, so take care who sees that.

```text
$ out/plotmerge show shared.wpt
A file for the old plotter, with 7 marks and 2 routes.

Marks:
  STORHOLM  wreck            68°09.013'N 014°18.068'E
  STORHO#2  wreck            68°09.732'N 014°20.526'E
  HEFT 1    snagged gear     68°09.015'N 014°18.072'E
  FLUA      rock             68°12.066'N 014°32.412'E
  N BØYE    turning point    68°11.427'N 014°30.613'E
  SVOLVÆR   harbor approach  68°13.209'N 014°34.220'E
  HØLA      fishing ground   68°10.200'N 014°36.000'E

Routes:
  HJE SVOL  N BØYE > SVOLVÆR
  HØLA      SVOLVÆR > N BØYE > HØLA
```

`combine` needs the first three of these options:
- `-p` or `--plotter` is `old` or `new`. The inputs may be from either.
- `-t` or `--tolerance` is the farthest that a mark may move, in whole meters.
- `-o` or `--out` is the file to write. It can't be one of the inputs, or the file or pipe that the
  report is sent to. If it's an ordinary file that already exists, by any name or link, the run is
  refused. `/dev/null` is fine.
- `--replace` lets that file be replaced, unless it's a plotter's file with a private mark, or can't
  be read to find out. **A boat's file that has no private marks and isn't an input is replaced like
  any other.** So is a damaged file, whatever it once held.
- `--area` keeps to one stretch of sea, as shown below.
- `--spare` keeps some of the plotter's slots free for new marks, as shown below.
- `--details` also lists what each kept mark and route is now called, and how far each mark moved.

Put the most trusted file first, since the first mark of a place gives it its position and name.
Start from the boats' own files each time. The tolerance is for one run, so a combined file that's
combined again can have its marks moved again.

**"Private" covers only the flagged mark and the names of the routes that use it.** The same spot is
still shared if any file has it unflagged, and so are the turns on the way to it, however near. Flag
those too if they would give the place away. A route that uses a private mark is left out, and the
report lists it by its number: `route 2` is the second that `show` lists for that file.

| Exit code | Meaning |
|-|-|
| 0 | The file was written, even if some things were left out. |
| 1 | Nothing was written: the hazards don't fit (try `--area`, a smaller one, or a lower `--spare`), or the plotter's units can't meet the tolerance. |
| 2 | Nothing was written: an option is wrong, an input is missing or damaged, the area has no shared mark, or `--out` mustn't be replaced. |
| 3 | The file or the report couldn't be written. |

## One stretch of sea

If the fleet has more hazards than your plotter holds, choose your waters with
`--area SOUTH,WEST,NORTH,EAST`:

```text
$ out/plotmerge combine examples/havbris.wpt examples/terna.wpt -p old -t 25 --area 68:08N,14:33E,68:11.5N,14:40E -o home.wpt
Merged 10 marks into 7 places. The farthest move is 8.9 m.
Wrote 4 marks and 1 route for the old plotter, which holds 500 and 20.
Left out 3 places and 2 routes outside the area.

Area:
  68°08.000'N 014°33.000'E  68°11.500'N 014°40.000'E  1 place

Brought from outside the area:
  HØLA  3 marks, including 1 hazard

Routes left out:
  examples/havbris.wpt  route 2  it uses a private mark

Withheld as private:
  examples/havbris.wpt  1 mark, including 0 hazards
```

Each edge is degrees, a colon, two-digit minutes with up to three decimals, and N, S, E or W. A box
includes its edges, runs east from WEST, even across 180°, and is at most 180° wide. Repeat `--area`
to make one area of several boxes.

The hazards inside get room first. Then each route with a place inside comes whole, with every hazard
within 500 m of its legs, or else it's listed as left out. The other places inside share the rest.

**Outside the area, the plotter shows only the routes and their nearby hazards. Sea that looks empty
there may not be clear.** What's left out there is counted, and isn't listed. The 500 m are measured
between positions as written, so a hazard that a boat put nearer can be missing if merging moved it or
the route. Keep the tolerance small.

## Room for new marks

A large fleet fills the plotter, and then you can't save a mark at sea. `--spare N` leaves room for at
least N more, so with `-p old --spare 30`, the file has at most 470 marks. N is a whole number, from 0
to one less than the marks that the plotter holds. It works with `--area` too.

```text
$ out/plotmerge combine examples/terna.wpt -p old -t 25 --spare 30 -o roomy.wpt
Merged 6 marks into 6 places. The farthest move is 0.0 m.
Wrote 6 marks and 2 routes for the old plotter, which holds 500 and 20.
Left room for 494 more marks.
```

The third line has the room that's really left. A file that leaves enough anyway, like this one, is the
same as without `--spare`. Otherwise the marks that got room last give way, and those inside your area
are listed as left out for lack of room.

If that isn't enough, **a route that no longer fits is left out whole,** and listed, and what room it
leaves goes to later routes and other places. The hazards inside your area never give way. If they
don't leave the room, you get no file, and the message says how far to lower `--spare`.

## Short names

The old plotter has 8 letters for a name, and the new one 32 bytes. A name that doesn't fit is
shortened, and one that clashes gets #2, #3 and so on. It keeps its first "ikke" above all, and then
its numbers. A number, or a compass point's initials, stays or goes whole.

| The boat's name for snagged gear | On the old plotter | A second of that name |
|-|-|-|
| `Ikke ankre nord` | `IKKE N` | `IKKE N#2` |
| `Heft søraust av Røst` | `SØ RØST` | `SØ RØS#2` |
| `Heft 1987 0,75 nm` | `1987` | `1987#2` |
| `Heft 20240109` | `20240109` | `HEFT#2` |
| `Heft 12'5` | `12 5` | `12 5#2` |

**Look through the names with `--details`,** since there are limits:
- No other word of warning is protected, such as "aldri" or "forbudt". Nor is the word that "ikke" is
  about, so `Ikkje trål her` is `IKKE HER`.
- `nord øst`, with a space, is two compass points, and a tight name can lose one of them.
- A place name such as `Nordøstbåen` or `Nord-Fugløy` is trimmed like any word.
- The old plotter loses a sign such as `½`.
- A date such as `12.03.2024` can lose its last parts, and a first number that's longer than the
  plotter's whole name can lose its last digits.

## How sure it is

A rule that's *proved* has been shown by the compiler to hold for every input. One that's *only tested*
has held for the inputs that were tried. `stet prove` and `stet test --scripts` run those checks.

Below, a place is *inside* if a boat put any of its marks in your area. A route is *wanted* if it has a
place inside. With no `--area`, every place is inside and every route is wanted. The slots that
`--spare` keeps free count as taken.

### What's proved

These rules are proved from the command line and the bytes of the files that it names, to the bytes
that are saved. src/promises.stet states the main ones, and the top of src/main.stet ties them to the
run.

Marks
- Each shared mark inside your area has a mark of its kind in the new file, within your tolerance of
  where its boat put it. One can be missing only if it's no hazard and the plotter is full.
- Nothing in a new mark comes from a private one. It takes its kind, its rounded position and its name
  from the first shared mark of its place. The name may be shortened, and get a # and a number.
- Marks of one kind at the very same position are merged into one place.

Routes
- Each route in the new file is one of the boats' routes that has no private mark, and takes its name
  from it. It visits all of that route's stops in order, each within the tolerance.
- Only wanted routes are written. One without a private mark is left out only if it has fewer than two
  places or too many stops, or if the hazards inside and the earlier routes have left no room for it
  and its hazards. Routes over the same places, in the same order, count as one.
- Each route comes with all the hazards that were found near its legs. Finding them is only tested.
  Apart from those hazards and the routes' stops, no place outside the area is written.

Room
- The new file has no more marks, routes or stops than the plotter holds. No two marks, or two
  routes, have the same name.
- A file written with `--spare N` has room for at least N more marks.
- Merging and fitting refuse only if the plotter's units can't store a mark within the tolerance,
  the area has no shared mark, or the hazards inside don't fit after merging.

The report
- A combine that exits with 0 has saved its file and printed what it left out. With `--spare`, it has
  also printed the room that's really left.
- If a place inside is left out, each of its marks is listed, by file and name. So is each wanted route
  that's left out. A route that uses a private mark is listed by its number, and not its name.

Your files
- Only `--out` is written. It's never an input, or the file or pipe that the report goes to.
- An ordinary file is replaced only if you said `--replace`, and never if it's an undamaged plotter's
  file with a private mark. That's checked just before the save, so a file that another program puts
  there during the save can still be replaced.

The proofs are about runs that don't stop at an internal error, or *panic*. They take the library's word
for the command line, the files' bytes and whether two paths are one file.

### What's checked on every run

The new file is read back before it's saved, and has to give exactly the chart that was made. That's
why the proofs reach its bytes, and it also covers the length and the letters of its names.

### What's only tested

The proofs rely on these parts, so a mistake in one could break a proved rule:
- A second reader and writer, on ten full files at once, checks what a file's bytes mean, and each
  plotter's units and limits.
- The measure of distance is compared with Vincenty's formula, and tests check the rounding to units.
- Tests check how `--area` is read, which positions a box has, and which routes are wanted.
- The search near a leg should find every hazard within 500 m, and none beyond 505 m. Its measure is
  compared with a simulated boat's, on legs up to half way round the Earth. Whole runs are compared
  with a plain model, and checked on thirty full files.
- Tests check how a name is spelled and shortened, and which names count as the same. Generated names
  show that "ikke" is kept, that no number or compass point is cut into another, and that no numbers
  are joined.
- Tests read the report's text back, and match each row to the boats' files and the new one, for small
  generated fleets and for ten full files.

These rules are also tested, and not proved:
- Marks of one kind that are near each other, and not at the very same position, merge as NOTES.md says.
- The room that hazards and routes leave goes to the other places in the order that NOTES.md gives,
  and the new file has its marks in the order that they got room.
- `--spare` changes nothing in a file that leaves enough room anyway. Otherwise the last marks are the
  ones to give way.
- A name that fits as it is stays with the first in the file to have it, and the others that clash with
  it get numbers.
- The report has the right summary, order of lines, counts for the area and of private marks, words
  for its reasons, and `--details`.
- Nothing that `combine` prints depends on a private mark's name or position, or on the name of a
  route that uses one.
- A link to an input is refused as `--out`, and a crash leaves the old output or the new one.
- `--replace` does replace the files that it may.
- A valid command line and valid files are accepted.
- `show` lists what a file holds, and each failure has the right message and exit code.
