# Notes

## Open questions about the spec
None.

## Rules that must always hold
1. A search lists exactly the spots that meet my conditions, each with exactly the plants that suit it,
   whatever order its tests run in. No spot inside a building is ever a match, as the buildings stand
   for that search or side.
2. Independent filters and the join run in order of the estimated cost per spot rejected that the
   report shows.
3. A saved result is reused only while its spot, the chosen sun directions and the buildings are
   unchanged.
4. A spot's shade is the hours of just those chosen sun directions that a building blocks. Without
   `--sun`, they're all chosen.
5. What a command has saved survives a crash or a power cut, and a change is never half made.
6. A damaged file never gives me a wrong answer.
7. The calculations that are reported as avoided really weren't made, and no search traces a spot
   twice.
8. If I run a search to its end and then run it again, with the store untouched in between, the second
   run traces no spot.
9. A comparison lists exactly the difference between the two searches that I'd get by really making
   each side's changes.
10. Putting, searching, comparing or removing a design never changes the site's own matches, and never
    costs the site or another design a saved result.
11. With `--sun`, standard output is exactly what I'd get without it from a store that had only the
    chosen sun directions.
12. Blank rows, padding and unused columns never change what's stored.

## Other rules

### Tables
- Names and soils are compared exactly, case included. Rows and matches are sorted by name, bytewise.
- A file with a bad or repeated row changes nothing, and nor does a `remove` with an unknown name.
- A header's cells are trimmed like any others, so `name, name` repeats a column.
- Coordinates are within a billion meters of 0, and one sun direction stands for at most a year's 8784
  hours. A number with too many decimal places is refused, not rounded.
- A designs file needs all eight columns, and a row with just some of its six numbers is a bad row.
- A row that an earlier version stored with a line break or a form feed around a cell keeps it until the
  row is put again. If it's around the name, a row that's put with the bare name replaces that one, but
  `remove` needs the name as it's stored.

### Searches
- Only buildings cast shade, and a ray that just touches one is blocked. A spot on a roof, or on a wall
  that faces the sun, isn't shaded by that building. One inside is.
- A limit that's given twice takes its last value.
- A refusal names the first plant, soil or prefix that's at fault, in the order that they were given.
- The notice that there are no buildings comes after any notice of damage.
- A comparison searches its first side and then its second, and each counts as a search like any other.
  So a design that's compared with itself reuses on the second side what it traced on the first.

### Plans
- The sample is the square root of the number of spots, rounded up, and is drawn with a fixed seed. A
  pass rate counts one more pass and one more rejection than were seen, so it's never 100%.
- A cost is a count of comparisons and box tests, and not a time. The join costs 1, however many plants
  there are. Shade costs 1 if every spot has a result once the sample has been taken, and otherwise 1
  plus the mean of the sample's box tests, rounded up.
- Steps that tie run in the order soil, slope, shade, join.
- The join is on soil and slope, and the plants' ranges of shade are tested last. Spots inside a
  building are only left out after that, so they're sampled, traced and counted in the plan's table.

### Saved shade
- Only shade is saved, as hours, so it serves any later limits.
- "Unchanged" compares contents when a search begins, so the results survive putting the same rows
  again, or a change that's undone before then. Any other edit to a spot, even to its soil or slope, has
  it traced again. Any other change to the chosen suns, or to the buildings as they'd stand for that
  search, drops all the results, even if it's a rename.
- The site and each design keep separate results for the whole table of suns and for each season, and
  never use another's, even if their buildings are the same.
- A season is the directions that `--sun` chooses, if it leaves any out. It's known by their names,
  whichever prefixes chose them, so adding, removing or renaming one makes a new season. Its results
  survive changes to the other directions, except that it's traced again when it starts or stops being
  the whole table.
- A removed design's results, for every season, are deleted by the next search or comparison that isn't
  refused. A design that's put back before then still has them.
- A search saves its results about every 256 traces, and fails if it can't. It traces the next batch
  while one is being saved, so a crash can lose two. Changes and other searches wait for it to finish.
- Damaged results are dropped, with a notice, and traced again. A damaged site.db stops every command,
  and is never written over.
- A results.db whose first words are damaged is taken for another program's. A design's or a season's
  file is always taken for the store's own, whatever it holds.
