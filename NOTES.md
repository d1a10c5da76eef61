# Notes

## Rules that must always hold
1. No mark ends up farther than my tolerance from where its boat put it, however many marks merge,
   and counting the rounding to the plotter's units. It never becomes another kind of mark.
2. Every shared hazard inside my area, or within 500 m of a route in the file, is in the file. If
   those inside don't fit, I get no file. With no `--area`, everything is inside.
3. A route in the file takes me through all of its places, in the same order. It's whole or absent.
4. My private marks never enter the file, and nor do their names or positions. Nothing that `combine`
   prints or writes depends on where one lies, or on the name of a route that uses one.
5. The plotter can load the file: it's within the plotter's limits, and no two marks, or two routes,
   have the same name.
6. Nothing that I asked for is left out for lack of room without my being told, or while there's
   still room for it, beyond what I keep free with `--spare`.
7. No file of mine is replaced unless I said `--replace`. An input never is, and nor is a plotter's
   file with a private mark. I never get half a file.
8. Nothing outside my area takes room, unless a route in the file needs it.
9. A file written with `--spare N` has room for at least N more marks, and the report says truly how
   many.
10. A name that says "ikke" still says it, however it's shortened or numbered.
11. A short name never cuts a compass point or a number into another, or joins two numbers, apart from
    a date and a first number that's longer than the plotter's whole name.

## Other rules
Options
- A repeated option, apart from `--area`, takes its last value.

Privacy
- Every combined file is a shared file, so a skipper's own private marks are missing from it too.
- A private hazard is withheld like any private mark, and the report counts it.
- "Private" reaches the flagged mark and the names of the routes that use it. The same spot is shared
  if any file has it unflagged, and so are the turns on the way to it.

Merging
- The tolerance is for one run: a move is measured from the files that this run is given.
- A mark joins the nearest place so far of its kind that's within the tolerance, or the earlier one
  in a tie. If there's none, it starts a place, which never moves. Names play no part.
- Marks of one kind at the very same position are always one place: a copy goes where the first went.
- Marks are taken in the order given, and no other grouping is tried, even if it would save room or
  let the hazards fit. Marks that are almost but not exactly the same may join one place each.
- If a mark starts a place that the plotter's units can't store within the tolerance, the run is
  refused, even if that place would have been left out. A tolerance of 2 m is always enough.

Area
- A box includes its edges, and runs east from WEST. 180°E and 180°W are one meridian, and a box that
  reaches a pole has a mark at that pole, whatever its longitude.
- Degrees may have leading zeros. The letters are capitals, and a point needs a decimal after it.
- All marks are merged first, so one outside the area can give a place its name and position, count
  among its files, or be too exact for the plotter's units. That refusal comes before "no shared mark".
- A place is inside if any of its marks is, where its boat put it. If none is, the run is refused.
- A route is wanted if any of its places is inside. One that only crosses the area isn't, and nor is
  one with no stops.
- A wanted route needs its stops, and every hazard within 500 m of a leg, between positions as
  written. It takes none beyond 505 m. A leg is the shortest line on WGS 84. Stops on opposite sides
  of the Earth can have several, and then one of them is used.
- A boat's own position doesn't count toward the 500 m. So with `-t 100`, a wreck that one boat put
  420 m from a leg can merge into a place that's out of reach, and be left out.
- Routes that aren't wanted, and outside places that aren't written, are counted and never listed.
  That includes the outside stops of a wanted route that was left out.
- Private marks and their routes are reported wherever they lie, and are in none of the area's counts.

Routes
- Stops in a row that became one place are visited once. A route with fewer than two stops after
  that is left out and listed.
- Routes with the same places in the same order become one, with the first one's name. A route's
  reverse is another route.
- A route that uses a private mark is left out, and listed by its number, as `route 2`. That counts
  all of its own file's routes from 1, in the order that `show` lists them. Its other marks are shared.
- A route with too many stops for the plotter is left out and listed, and isn't split.

Room
- Hazards are wrecks, snagged gear and rocks.
- Hazards inside get room first. Then wanted routes do, in the order given, each with its stops and
  then its hazards in the order given, or with none of them. One that doesn't fit doesn't stop a later
  one.
- The rest goes to the harbor approaches, anchorages, fishing grounds and then turning points inside.
  Within a kind, a place that more files have comes first, and then the order given.
- The file has its marks in the order that they got room, with new ids.
- `--spare N` gives out room as if the plotter held N fewer marks. So once a route has given way, the
  file can have a route or a place that got no room without `--spare`.
- With `--spare`, a route that no longer fits is left out whole and listed. The hazards inside never
  give way, so there's no file if they don't leave the room.
- An N that's out of range is refused before any file is read.
- Whenever `--spare` is given, even as 0, the report has its line, before any about the area.

Saving
- A file that mustn't be replaced is refused after the inputs are read, and before they're merged.
- `--replace` replaces a damaged file, even one that once had private marks.
- A link to nothing needs no `--replace`. The file is made where it leads.
- The report is printed after the file is saved. If it can't be printed, the exit code isn't 0, but
  the new file stays.

Names
- The old plotter gets capitals, with ÆØÅ. Other letters lose their accents, Ä and Ö become Æ and Ø,
  Đ and Ð are D, Ǥ is G, Ł is L, Ŋ is N, Ŧ and Þ are T, ß is SS, and what it can't show becomes a
  space. But a separate accent (any combining mark) that can't be joined to its letter is dropped. No
  other letter has a stand-in, so Ʒ, Ǯ, Œ and Ħ become a space.
- The old plotter drops `'` and `’`, but gets a space where that would join two numbers, or join
  "ikke" to its neighbor. So `12'5` and `12''5` are `12 5`, and `09',5` is `09 .5`.
- Neither plotter gets control or invisible characters.
- A name that's too long loses small words such as "ved", has compass points cut to initials, and has
  "ikke" for "ikkje". Then it loses the word for its own kind, such as "Vrak", and then words are
  dropped or trimmed. Numbers go last, even inside a word, and go whole, from the end.
- A name's first "ikke", in any case and with anything but a letter beside it, stays whole and in its
  place, and outlasts even the numbers. A later one is a word like any other.
- The sixteen compass points are spelled with nord, sør or syd, øst or aust, and vest, with or without
  hyphens, and may end in østre, austre or vestre. "Nordre", "søre", "søndre" and the initials count
  too. Initials outlast ordinary words, and are kept whole or left out.
- A compass point that's joined to another word by a sign, as in `Værøy-sør`, or to a number, is cut to
  its initials only when trimming reaches it. One direction and a hyphen that begin a word, as in
  `Nord-Fugløy`, are part of a place name.
- Two runs of digits joined by a comma, point or slash are one number, as is `1½` on the new plotter.
  Of three or more, as in a date, each run is a number.
- If the first number has no room beside a `#2` or "ikke", the name is shortened as if it had no
  numbers. One inside a word leaves a space, and signs that it leaves with no letter go too.
- Digits are lost only from a first number that's longer than the plotter's whole name, and then only
  when it stands alone. They go from its end, so `68,1502345` is `68.15023`.
- A blank name becomes the Norwegian word for its kind, or "Rute". So does one that's blank once
  it's shortened.
- Names that clash, whatever their case, get #2, #3 and so on. A name that fits as it is stays with
  the first in the file to have it. A route may have the same name as a mark.
