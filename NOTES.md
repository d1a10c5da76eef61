# Notes

## Rules that must always hold
1. No mark ends up farther than my tolerance from where its boat put it, however many marks merge,
   and counting the rounding to the plotter's units. It never becomes another kind of mark.
2. Every shared hazard inside my area, or within 500 m of a route in the file, is in the file. If
   those inside don't fit, I get no file. With no `--area`, everything is inside.
3. A route in the file takes me through all of its places, in the same order. It's whole or absent.
4. My private marks never enter the file, and nor do their names or positions. Nothing that `combine`
   prints or writes depends on where one lies, or on the name of a route that uses one.
5. The plotter can load the file: it's within the plotter's limits, and no two marks, or two routes,
   have the same name.
6. Nothing that I asked for is left out for lack of room without my being told, or while there's
   still room for it, beyond what I keep free with `--spare`.
7. No file of mine is replaced unless I said `--replace`. An input never is, and nor is a plotter's
   file with a private mark. I never get half a file.
8. Nothing outside my area takes room, unless a route in the file needs it.
9. A file written with `--spare N` has room for at least N more marks, and the report says truly how
   many.
10. A name that says "ikke" still says it, however it's shortened or numbered.
11. A short name never cuts a compass point or a number into another, or joins two numbers, apart from
    a date and a first number that's longer than the plotter's whole name.

## Other rules
These are the ones that neither SPEC.md nor README.md gives.

Options
- A repeated option, apart from `--area`, takes its last value.
- In `--area`, degrees may have leading zeros. The letters are capitals, and a point needs a decimal
  after it.
- A `--spare` that's out of range is refused before any file is read.

Merging
- Marks are taken in the order given. Each joins the nearest place so far of its kind that's within the
  tolerance, or the earlier one in a tie. If there's none, it starts a place, which never moves. But a
  mark of the same kind and position as an earlier one goes where that one went.
- Names play no part, and no other grouping is tried, even if it would save room or let the hazards
  fit. So marks that are almost but not exactly the same may join one place each.
- All marks are merged before the area is looked at, so one outside it can give a place its name and
  position, and count among its files.
- If a mark starts a place that the plotter's units can't store within the tolerance, the run is
  refused, even if that place would have been left out. That comes before "no shared mark". A tolerance
  of 2 m is always enough.

Area
- 180°E and 180°W are one meridian, and a box that reaches a pole has a mark at that pole, whatever its
  longitude.
- A route that only crosses the area isn't wanted, and nor is one with no stops.
- A leg is the shortest line on WGS 84. Stops on opposite sides of the Earth can have several, and then
  one of them is used.

Routes
- Stops in a row that became one place are visited once.
- Routes that count as one have the first one's name. A route's reverse is another route.

Room
- After the hazards inside, wanted routes get room in the order given, each with its stops and then its
  hazards in the order given. One that doesn't fit doesn't stop a later one.
- The rest goes to the harbor approaches, anchorages, fishing grounds and then turning points inside.
  Within a kind, a place that more files have comes first, and then the order given.
- The marks in the file get new ids.

The report
- Whenever `--spare` is given, even as 0, the report has its line, before any about the area.
- The outside stops of a wanted route that was left out are only counted, like other outside places.
- Private marks and their routes are reported wherever they lie, and are in none of the area's counts.
- The report is printed after the file is saved. If it can't be printed, the new file stays.

Saving
- A file that mustn't be replaced is refused after the inputs are read, and before they're merged.
- A link to nothing needs no `--replace`. The file is made where it leads.

Spelling
- Neither plotter gets control or invisible characters.
- The old plotter gets capitals, with ÆØÅ. Ä and Ö become Æ and Ø, Đ and Ð are D, Ǥ is G, Ł is L, Ŋ is
  N, Ŧ and Þ are T, ß is SS, and a comma is a point. Other letters lose their accents, and a separate
  accent (any combining mark) that can't be joined to its letter is dropped. Anything else that it
  can't show, such as Ʒ, Ǯ, Œ or Ħ, becomes a space.
- The old plotter drops `'` and `’`, but gets a space where that would join two numbers, or join
  "ikke" to its neighbor. So `12''5` is `12 5`, and `09',5` is `09 .5`.

Shortening
- A name that's too long loses small words such as "ved", has compass points cut to initials, and has
  "ikke" for "ikkje". Then it loses the word for its own kind, such as "Vrak", and then words are
  dropped or trimmed. Initials outlast ordinary words. Numbers go last, even inside a word, and from
  the end.
- The "ikke" that's kept may be in any case, with anything but a letter beside it, and stays in its
  place. A later one is a word like any other.
- The sixteen compass points are spelled with nord, sør or syd, øst or aust, and vest, with or without
  hyphens, and may end in østre, austre or vestre. "Nordre", "søre", "søndre" and the initials count
  too.
- A compass point that's joined to another word by a sign, as in `Værøy-sør`, or to a number, is cut to
  its initials only when trimming reaches it. But one direction and a hyphen that begin a word are part
  of a place name.
- Two runs of digits joined by a comma, point or slash are one number, as is `1½` on the new plotter.
  Of three or more, as in a date, each run is a number.
- A first number that has no room loses digits only if it has the plotter's whole name to itself, so
  `68,1502345` is `68.15023`. Beside a `#2` or "ikke", the name is shortened as if it had no numbers.
  One inside a word then leaves a space, and signs that it leaves with no letter go too.
- A name that's blank, or is blank once it's shortened, becomes the Norwegian word for its kind, or
  "Rute".
- Names clash whatever their case, but a route may have the same name as a mark.
