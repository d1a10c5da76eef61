# Notes

## Open questions about the spec
- **Should `--replace` spare a damaged file that once had private marks?** We assume not, since any
  damaged file may be replaced. But one wrong byte makes a file damaged, and its private marks could
  often still be rescued. We could refuse a damaged file that begins like a plotter's.
- **Should more letters get a stand-in on the old plotter?** We assume not, since all other spelling
  stays. So Skolt Sámi's Ʒ and Ǯ, and letters such as Œ and Ħ, still become a space inside a name.

## Rules that must always hold
1. No mark ends up farther than my tolerance from where its boat put it, however many marks merge,
   and counting the rounding to the plotter's units. It never becomes another kind of mark.
2. No hazard is dropped to make room. If the hazards don't fit, I get no file.
3. A route in the file takes me through all of its places, in the same order. It's whole or absent.
4. My private marks never enter the file, and nor do their names or positions. Nothing that `combine`
   prints or writes depends on the name of a route that uses one.
5. The plotter can load the file: it's within the plotter's limits, and no two marks, or two routes,
   have the same name.
6. Nothing is left out for lack of room without my being told, or while there's still room for it.
7. No file of mine is replaced unless I said `--replace`. An input never is, and nor is a plotter's
   file with a private mark. I never get half a file.

## Other rules
Privacy
- Every combined file is a shared file, so a skipper's own private marks are missing from it too.
- A private hazard is withheld like any private mark, and the report counts it.
- "Private" reaches the flagged mark and the names of the routes that use it. The same spot is shared
  if any file has it unflagged, and so are the turns on the way to it.

Merging
- The tolerance is for one run: a move is measured from the files that this run is given.
- A mark joins the nearest place so far of its kind that's within the tolerance, or the earlier one
  in a tie. If there's none, it starts a place, which never moves. Names play no part.
- Marks of one kind at the very same position are always one place: a copy goes where the first went.
- Marks are taken in the order given, and no other grouping is tried, even if it would save room or
  let the hazards fit. Marks that are almost but not exactly the same may join one place each.
- If a mark starts a place that the plotter's units can't store within the tolerance, the run is
  refused, even if that place would have been left out. A tolerance of 2 m is always enough.

Routes
- Stops in a row that became one place are visited once. A route with fewer than two stops after
  that is left out and listed.
- Routes with the same places in the same order become one, with the first one's name. A route's
  reverse is another route.
- A route that uses a private mark is left out, and listed by its number, as `route 2`. That counts
  all of its own file's routes from 1, in the order that `show` lists them. Its other marks are shared.
- A route with too many stops for the plotter is left out and listed, and isn't split.

Room
- Hazards are wrecks, snagged gear and rocks.
- Hazards get room first. Then routes do, in the order given, each with all of its marks. One that
  doesn't fit doesn't stop a later one.
- The rest goes to harbor approaches, anchorages, fishing grounds and then turning points. Within a
  kind, a place that more files have comes first, and then the order given.
- The file has its marks in the order that they got room, with new ids.

Saving
- A file that mustn't be replaced is refused after the inputs are read, and before they're merged.
- A link to nothing needs no `--replace`. The file is made where it leads.
- The report is printed after the file is saved. If it can't be printed, the exit code isn't 0, but
  the new file stays.

Names
- The old plotter gets capitals, with ÆØÅ. Other letters lose their accents, Ä and Ö become Æ and Ø,
  Ł is L, Ǥ is G, and what it can't show becomes a space. But a separate accent (any combining mark)
  that can't be joined to its letter is dropped.
- Neither plotter gets control or invisible characters.
- A name that's too long loses small words such as "ved", and has compass points cut to initials.
  Then it loses the word for its own kind, such as "Vrak", and then words are dropped or trimmed.
  Numbers go last, even inside a word, and go whole, from the end. Only a first number that's too
  long by itself loses digits.
- A blank name becomes the Norwegian word for its kind, or "Rute". So does one that's blank once
  it's shortened.
- Names that clash, whatever their case, get #2, #3 and so on. A name that fits as it is stays with
  the first in the file to have it. A route may have the same name as a mark.
