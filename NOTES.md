# Notes

## Open questions about the spec
None.

## Rules that must always hold
1. A search lists exactly the outdoor spots that meet my conditions, each with exactly the plants that
   suit it, whatever order its tests run in.
2. Independent filters and the join run in order of the estimated cost per spot rejected that the
   report shows.
3. A saved result is reused only while its spot, the chosen sun directions and the buildings are
   unchanged.
4. A spot's shade is the hours of just those chosen sun directions that a building blocks. Without
   `--sun`, they're all chosen.
5. What a command has saved survives a crash or a power cut, and a change is never half made.
6. A damaged file never gives me a wrong answer.
7. The calculations that are reported as avoided really weren't made, and no search traces a spot
   twice.
8. If I run a search to its end and then run it again, with the store untouched in between, the second
   run traces no spot.
9. A comparison lists exactly the difference between the two searches that I'd get by really making
   each side's changes.
10. Putting, searching, comparing or removing a design never changes the site's own matches, and never
    costs the site or another design a saved result.
11. With `--sun`, standard output is exactly what I'd get without it from a store that had only the
    chosen sun directions.
12. No spot inside a building is ever a match, as the buildings stand for that search or side.
13. Blank rows, padding and unused columns never change what's stored.

## Other rules
- A ray that only touches a building is blocked, so no light slips between two that share a wall. A
  spot on a roof, or on a wall that faces the sun, isn't shaded by that building. One inside is.
- Being inside a building isn't a step of the plan. Such a spot is sampled, traced and counted in the
  plan's table like any other, and is only left out after the last step.
- Each box is taken by itself, so a spot on a wall that two of them share is inside neither.
- Only buildings cast shade. The ground doesn't.
- The join is on soil and slope. A plant's range of shade needs both the join and the shade, so it
  isn't an independent filter, and is tested last. A spot that no plant suits isn't a match.
- Names and soils are compared exactly, case included. Rows and matches are sorted by name, bytewise.
- A header's cells are trimmed like any others, so `name, name` repeats a column.
- A row that an earlier version stored with a line break or a form feed around a cell keeps it until the
  row is put again. If it's around the name, a row that's put with the bare name replaces that one, but
  `remove` needs the name as it's stored.
- A limit that's given twice takes its last value.
- A file with a bad or repeated row changes nothing, and nor does a `remove` with an unknown name.
- A search is refused if there are no sun directions, if there are no plants, if `--plant` names no
  stored plant, if there are spots and none has one of the `--soil` soils, or if no direction starts with
  one of the `--sun` prefixes. The first of those that applies gives the message, which names the first
  such plant, soil or prefix that was given.
- A search with no buildings runs, and says so just before its plan, after any notice of damage. Having
  no spots brings no refusal or notice of its own.
- A store that can't be written can't be searched, even if every result is saved.
- Coordinates are within a billion meters of 0, which keeps the tracing exact, and one sun direction
  stands for at most a year's hours. A number with too many decimal places is refused, not rounded.
- The sample is the square root of the number of spots, rounded up, and is drawn with a fixed seed. A
  pass rate counts one more pass and one more rejection than were seen, so it's never 100%.
- A cost is a count of comparisons and box tests, and not a time. A trace costs the box tests that a
  plain scan would make, in name order up to each ray's first blocker, so plans don't move when the
  tracer gets faster. The report gives that number, and says that it's a plain scan's.
- The join costs 1, however many plants there are.
- Shade costs 1 if every spot has a result once the sample has been taken. Otherwise it costs 1 plus
  one trace, which is the mean over the sample, rounded up.
- Steps that tie run in the order soil, slope, shade, join.
- Only shade is saved, as hours, so it serves any later limits. Soil and slope cost less to test than
  to look up.
- Any edit to a spot has it traced again, even one to just its soil or slope.
- "Unchanged" compares contents when a search begins. Putting the same rows again, in any order, keeps
  the results, and so does a change that's undone before the next search. Any other change to the chosen
  suns or the buildings, even a rename, drops them all.
- A search saves its results about every 256 traces, and fails if it can't. It traces the next batch
  while one is being saved, so a crash can lose two. Changes and other searches wait for it to finish.
- Damaged results are dropped, with a notice, and traced again. A damaged site.db stops every command,
  and is never written over.
- Damage to the first words of results.db can't be told from another program's file, and is treated as
  one. A design's or a season's file is always taken for the store's own, whatever it holds.
- A design's row with just some of its six numbers is a bad row. All eight columns have to be there,
  even if every row takes a building away.
- A design is refused after a search's own refusals, and a comparison checks both of its designs before
  it searches either side.
- The site and each design keep their own results, and never use another's, even if their buildings are
  the same. A design's are judged by its buildings as they'd stand, so they survive an edit to a building
  that it replaces, and putting it again unchanged.
- A comparison searches its first side and then its second, from one reading of the tables. So a design
  that's compared with itself reuses on the second side what it traced on the first.
- Comparing a design with the site counts as a search of the site, so like any other it drops the site's
  results if its suns or buildings have changed since they were saved.
- A removed design's results, for every season, are deleted by the next search or comparison that isn't
  refused. A design that's put back before then still has them.
- A season is the directions that `--sun` chooses, if it leaves any out. The site and each design keep
  separate results for each season, so asking about one never costs another, or the whole table, a
  saved result. Prefixes that choose every direction use the same results as no `--sun` does.
- A season is known by its directions' names, whichever prefixes chose them, so its results survive any
  change to the other directions. Adding, removing or renaming one of its own makes it a new season, and
  the old one's results stay on the disk.
