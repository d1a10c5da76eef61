# Notes

## Open questions about the spec
- **Is any output not "a shared file"?** We assume not. Every combined file is treated as shared,
  so a skipper's own private marks are missing from it too.
- **What about a hazard that's private?** Privacy wins. "Never dropped" is only about making room.
  The report says how many of each file's private marks are hazards.
- **Does "a chain of merges" reach across runs?** We assume not. The files have no record of where a
  mark once was, so a move is measured from the files that this run is given. A combined file that's
  combined again can move its marks again, so start from the boats' own files each time.
- **Which kinds are hazards?** We take wrecks, snagged gear and rocks.

## Rules that must always hold
1. No mark ends up farther than my tolerance from where its boat put it, however many marks merge,
   and counting the rounding to the plotter's units. It never becomes another kind of mark.
2. No hazard is dropped to make room. If the hazards don't fit, I get no file.
3. A route in the file takes me through all of its places, in the same order. It's whole or absent.
4. My private marks never enter the file, and nor do their names or positions.
5. The plotter can load the file: it's within the plotter's limits, and no two marks, or two routes,
   have the same name.
6. Nothing is left out for lack of room without my being told, or while there's still room for it.
7. The boats' own files are never changed, and I never get half a file.
