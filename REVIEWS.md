# Reviews

## 2027-01-09, at f5caf6a

One small bug, in names. I found none in positions, hazards, routes, privacy, room or saving.

### Bug: an apostrophe between two numbers joins them into another number
Input: a file for the new plotter, with three snagged-gear marks about 1 km apart, named in this order
`Heft 12'5`, `Heft 125` and `Heft 68°09'5`. The apostrophe is the sign for minutes, as in the
program's own positions. Run `combine a.wpt -p old -t 25 -o out.wpt --details`.

| Name | Right | Written |
|-|-|-|
| `Heft 12'5` | 12 and 5 kept apart, as in `12 5` | `HEFT 125` |
| `Heft 125` | `HEFT 125` | `125#2` |
| `Heft 68°09'5` | 09 and 5 kept apart, as in `68 09 5` | `68 095` |

NOTES.md says that what the old plotter can't show becomes a space, and that numbers go whole.
README.md says that a name keeps its numbers. Here the first mark gets a number that it never had,
and takes the name of the real `Heft 125`, which lies elsewhere. The run exits with 0, and only
`--details` shows it. `’` does the same, and so does a route's name: `Led 3'5` became `LED 35`.
`Per's` as `PERS` is tested on purpose, and isn't part of this.

### For the owner to decide
- **`--spare` can cost a whole route, to save one slot.** With 468 wrecks, a route over 3 turning
  points and 40 fishing grounds, `-p old --spare 30` leaves out the route and lists it, and gives its
  room to two fishing grounds. This is the open question in NOTES.md.
- **A name that clashes can lose digits.** Two snags named `Heft 20240109` become `20240109` and
  `202401#2`. NOTES.md lets only a number that's "too long by itself" lose digits, and this one is too
  long only beside the `#2`. Would you rather have `HEFT#2`?
- **A repeated option silently takes its last value,** so `--spare 30 --spare 0` keeps no slot free.
- NOTES.md says that no other letter has a stand-in, but Đ, Ð, Ŋ, Ŧ, Þ and ß have them: `Þór` is `TOR`.
  The program seems right, and the note incomplete.

These gaps can hurt too, but you've settled them as built. Each did what the notes say:
- With `-t 100 --area`, a wreck 420 m from a leg merged into one 515 m off, and was only counted.
- `--replace` replaced a boat's file that had a private mark, once one stray byte was added to it.
- A private rock on a shared route's leg was withheld and counted, and the route was written.
- A private mark's spot and name were shared, since an unflagged copy had them.
- Two runs at 25 m, one fed from the other, moved a wreck 48 m.

### What I tried
- 4,000 generated fleets against a model of my own, comparing marks, routes, exit codes, left-out rows
  and the room left. They had both plotters, `--spare` at and around the hazards' count, private marks
  and up to two boxes, off Norway, at the equator, across 180° and near the pole. All agreed, apart
  from two with a distance too near a limit for my model to judge, and one box past the pole, which
  was rightly refused.
- The edges of `--spare` and text that's no whole number, an empty file, and one file given twice.
- 300 files of odd Unicode and clashing names, each combined for both plotters and then again.
- `--out` as a link, a hard link, a dangling link, a folder, a pipe, a full disk, standard output and
  an input on standard input. An input cut short, a private file that arrives at `--out` during the
  run, and four runs at once for one name, of which exactly one wrote each time.
- Thirty full files with long routes, tolerances from 2 m to the largest, and 100 boxes, and 20,000
  marks of one name. No run took over 5 s.

## 2027-01-09, a second review, at fc051f8

It looked where the one above didn't, and found one more small bug in names. The apostrophe bug above
is still open.

### Bug: a decimal number is cut at its comma or point, and becomes another number
Input: a file for the new plotter, with three snagged-gear marks about 1 km apart, named in this order
`Heft 2023 12,5 m`, `Heft 2023 12 m` and `Heft 1987 0,75 nm`. Run
`combine a.wpt -p old -t 25 -o out.wpt --details`.

| Name | Right | Written |
|-|-|-|
| `Heft 2023 12,5 m` | `2023`, since 12,5 doesn't fit whole | `2023 12` |
| `Heft 2023 12 m` | `2023 12` | `2023#2` |
| `Heft 1987 0,75 nm` | `1987` | `1987 0` |

NOTES.md says that numbers "go whole", and that only a first number that's too long by itself loses
digits. Here 0,75 becomes 0, and 12,5 becomes 12 and takes the name of the mark that really says 12.
The run exits with 0. A point does the same, and so does a route's name: `Trekk 2024 10.5 nm` became
`2024 10`. A clash can do it to a first number: the second `Heft 68,15023` became `68#2`.
`Vrak 12.03.2024` as `12.03` is a date, is tested on purpose, and isn't part of this.

### For the owner to decide
NOTES.md lets words be dropped or trimmed, so these break no rule. But each can mislead at sea.
- **A warning can become its opposite.** `Ikke ankre nord` ("don't anchor north") becomes `ANKRE N`.
  Of two marks named `Ikke ankre`, the first is `IKK ANKR` and the second `ANKRE#2`. Should "ikke"
  outlast the other words?
- **Some compass points are trimmed like any word, and then point another way.** `Heft nord-øst av
  Røst` becomes `NOR RØST`, and `Heft søraust av Røst` becomes `SØR RØST`. `Heft ØNØ av Skrova 2`
  loses its bearing. `Heft nordvest Skrova` is `NV SKROV`, as it should be.
- **A fraction sign is lost,** since the old plotter can't show it. `Heft 1½` becomes `HEFT 1`, and a
  real `Heft 1` after it becomes `HEFT 1#2`.

### What I tried
Apart from names, all of this gave the right answer.
- The search near a leg, against Vincenty's formula: 2,500 legs from 0 m to 19,900 km, including the
  poles and 180°, with about 450,000 rocks beside them and past their ends, most at 499.9 m or 505.1 m.
- The report's numbers, on 1,500 generated fleets with up to three boxes: the summary, each box, what
  was left out or brought from outside, the private counts and the marks in `--details`. In 73 refused
  runs I took the advice to lower `--spare`. It always worked, and one more never did.
- 8,000 files with changed bytes and a correct checksum, through `show`, and through `combine` if they
  were accepted. None caused a panic or printed a control code. Also files of under 12 bytes, and two
  files joined.
- Eleven odd forms of `--area`. File names with a newline, a dash or bytes that aren't UTF-8. `--out`
  as a loop of links, as standard error, and as a private file reached by `/`, `/.` or `..`.
- Thirty full files whose routes all pass the same thousands of hazards, 2,000 full old files, and
  20,000 names that are slow to shorten or number. No run took over 3 s or 520 MB.
- About 100 names, most as a skipper might write them, with depths, years, bearings and boats' numbers.
