# Notes

## Open questions about the spec
None.

## Rules that must always hold
1. A search lists exactly the spots that meet my conditions, each with exactly the plants that suit it,
   whatever order its tests run in. No spot inside a building is ever a match, as the buildings stand
   for that search or side.
2. Independent filters and the join run in order of the estimated cost per spot rejected that the
   report shows.
3. A saved result is reused only while its spot, the chosen sun directions and the buildings are
   unchanged.
4. A spot's shade is the hours of just those chosen sun directions that a building blocks. Without
   `--sun`, they're all chosen.
5. What a command has saved survives a crash or a power cut, and a change is never half made.
6. A damaged file never gives me a wrong answer.
7. The calculations that are reported as avoided really weren't made, and no search traces a spot
   twice.
8. If I run a search to its end and then run it again, with the store untouched in between, the second
   run traces no spot.
9. A comparison lists exactly the difference between the two searches that I'd get by really making
   each side's changes.
10. Putting, searching, comparing or removing a design never changes the site's own matches, and never
    costs the site or another design a saved result.
11. With `--sun`, standard output is exactly what I'd get without it from a store that had only the
    chosen sun directions.
12. Blank rows, padding and unused columns never change what's stored.

## Other rules

### Tables
- Names and soils are compared exactly, case included. Rows and matches are sorted by name, bytewise.
- A file with a bad or repeated row changes nothing, and nor does a `remove` with an unknown name.
- Spaces, tabs, line breaks and form feeds are ignored at either end of a cell's text, and around each of
  a plant's soils. So are spaces and tabs outside a cell's quotes, but a stray quote is refused.
- A row whose cells are all blank is ignored, however many it has, above or below the header.
- Only an unused column may be repeated. A header is trimmed like any row, so `name, name` is a repeat.
- Coordinates are within a billion meters of 0, and one sun direction stands for at most a year's 8784
  hours. A number with too many decimal places is refused, not rounded.
- A designs file needs all eight columns, and a row with just some of its six numbers is a bad row.
- A row that an earlier version stored with a line break or a form feed around a cell keeps it until the
  row is put again. If it's around the name, a row that's put with the bare name replaces that one, but
  `remove` needs the name as it's stored.

### Searches
- Only buildings cast shade, and a ray that just touches one is blocked. A spot on a roof, or on a wall
  that faces the sun, isn't shaded by that building. One inside is.
- A spot is inside a building if it's strictly between one box's limits in x and in y, with
  `min_z <= z < max_z`. If any would otherwise have matched, the report counts them just before its
  `Matches:` line. A comparison still prints both their shades.
- A limit that's given twice takes its last value.
- A direction counts once, with its own hours, however many `--sun` prefixes it starts with. Case matters,
  no character is special, and an empty prefix chooses them all.
- A search or a comparison is refused for the first of these that applies: no sun directions, no plants,
  an unknown `--plant`, a `--soil` that no spot has (unless there are no spots), a prefix that no direction
  starts with, a design that's unknown or takes away a building that isn't there, and another program's
  results.db. The message names the first one at fault, in the order that they were given.
- With no buildings, a search runs, and says so just before its plan, after any notice of damage.
- A comparison checks both sides, and then searches the first and the second from one reading of the
  tables. Each is a search like any other, so a design that's compared with itself reuses on the second
  side what it traced on the first.

### Plans
- The sample is the square root of the number of spots, rounded up, and is drawn with a fixed seed. A
  pass rate counts one more pass and one more rejection than were seen, so it's never 100%.
- A cost is a count of comparisons and box tests, and not a time. Soil costs 1 for each `--soil`. Slope
  costs 1, and so does the join, however many plants there are.
- Shade costs 1 if every spot has a result once the sample has been taken, and otherwise 1 plus the mean
  of the sample's box tests, rounded up. Those are a plain scan's, in which each ray tries the buildings
  in name order until one blocks it, so plans don't move when the tracer gets faster.
- Steps that tie run in the order soil, slope, shade, join.
- The join is on soil and slope, and the plants' ranges of shade are tested last. Spots inside a
  building are only left out after that, so they're sampled, traced and counted in the plan's table.

### Saved shade
- Only shade is saved, as hours, so it serves any later limits.
- "Unchanged" compares contents when a search begins, so the results survive putting the same rows
  again, or a change that's undone before then. Any other edit to a spot, even to its soil or slope, has
  it traced again. Any other change to the chosen suns, or to the buildings as they'd stand for that
  search, drops all the results, even if it's a rename.
- The site and each design keep separate results for the whole table of suns and for each season, and
  never use another's, even if their buildings are the same. The files are results.db, design-HASH.db,
  results-suns-HASH.db and design-HASH-suns-HASH.db, by the SHA-256 of the names.
- A season is the directions that `--sun` chooses, if it leaves any out. It's known by their names,
  whichever prefixes chose them, so adding, removing or renaming one makes a new season. Its results
  survive changes to the other directions, except that it's traced again when it starts or stops being
  the whole table.
- A removed design's results, for every season, are deleted by the next search or comparison that isn't
  refused. A design that's put back before then still has them. No other results file is ever deleted,
  even an old season's.
- A search saves its results about every 256 traces, and exits with 3 if it can't, as when their file is
  deleted just then. It traces the next batch while one is being saved, so a crash can lose two. Changes
  and other searches wait for it to finish.
- Damaged results are dropped, with a notice, and traced again. A damaged site.db stops every command,
  and is never written over.
- A results.db that doesn't begin with `shadeplan results`, and isn't empty or those words cut short, is
  taken for another program's and left alone. Only a command that would use it is refused, with 3. A
  design's or a season's file is always taken for the store's own.
- An earlier version's file is converted when it's next written. Versions from before designs can't read
  a site.db that this one wrote.
