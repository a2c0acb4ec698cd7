# Notes

## Open questions about the spec
- **What joins a spot to a plant?** The spec doesn't say. Here a plant lists its soils, the steepest
  slope that it takes, and its range of shade. The join is on soil and slope. A plant's range of
  shade needs both the join and the shade, so it isn't an independent filter, and is tested last.
- **Is a spot "unchanged" if only its soil or slope is edited?** Its shade would be the same, but the
  spec says "its spot", so any edit to a spot has it traced again.
- **What is a cost?** Here it's a count of comparisons and ray-against-box tests, and not a time, so
  that the same store and the same search always get the same plan. A trace costs the box tests that
  a plain scan would make, in name order up to each ray's first blocker, and the report gives that
  number too. The tracer rules most boxes out in bulk, so this overstates shade beside the other steps.
  Should it count the tracer's own work? That would change plans and reports, but no match.
- **Should the join still cost a comparison for each plant?** It's costed so, but it makes just one,
  with the steepest slope that the soil's plants take. Where there are many plants and few buildings
  and suns, that puts shade first, and traces spots that no plant takes. With example/'s buildings and
  suns, 30 plants, and 10,000 spots of which 2,000 suit none, `--min-shade 6` traces all 10,000. At its
  true cost the join would go first there. That too would change plans and reports, but no match.
- **May running a search again trace more spots?** It can. Shade's cost is averaged over all spots, so
  it falls once most are saved, and shade may move ahead of a step that rejects just the unsaved ones.
  With 10 plants on that site, the search traces 8,027 spots, and the same search then traces the other
  1,973. The matches are the same. Avoiding that means giving up one cost for each step, which is what
  the spec's order is built on.
- **Should a search be refused if there are no plants or no buildings?** It isn't, so a forgotten `put`
  gives no matches, or no shade anywhere, with no warning. An open field does have no buildings.
- **Should a store that can't be written be searchable?** It isn't, even if every result is saved.

## Rules that must always hold
1. A search lists exactly the spots that meet my conditions, each with exactly the plants that suit
   it, whatever order its tests run in.
2. Independent filters run in order of estimated cost per row rejected.
3. A saved result is reused only while its spot, the sun directions and the buildings are unchanged.
4. A spot's shade is the hours of just those sun directions that a building blocks.
5. What a command has saved survives a crash or a power cut, and a change is never half made.
6. A damaged file never gives me a wrong answer.
7. The calculations that are reported as avoided really weren't made, and no search traces a spot
   twice.

## Other rules
- A ray that only touches a building is blocked, so no light slips between two that share a wall. A
  spot on a roof, or on a wall that faces the sun, isn't shaded by that building. One inside is.
- Only buildings cast shade. The ground doesn't.
- A spot that no plant suits isn't a match.
- Names and soils are compared exactly, case included. Rows and matches are sorted by name, bytewise.
- A file's columns may be in any order. Other columns, blank rows, and the spaces and tabs around a cell
  are ignored. A limit that's given twice takes its last value.
- A file with a bad or repeated row changes nothing, and nor does a `remove` with an unknown name.
- A search is refused if there are no sun directions, or if `--plant` names no stored plant. An unknown
  `--soil` just matches nothing.
- Coordinates are within a billion meters of 0, which keeps the tracing exact, and one sun direction
  stands for at most a year's hours. A number with too many decimal places is refused, not rounded.
- The sample is the square root of the number of spots, rounded up, and is drawn with a fixed seed. A
  pass rate counts one more pass and one more rejection than were seen, so it's never 100%.
- Steps that tie run in the order soil, slope, shade, join.
- Only shade is saved, as hours, so it serves any later limits. Soil and slope cost less to test than
  to look up.
- "Unchanged" compares contents when a search begins. Putting the same rows again, in any order, keeps
  the results, and so does a change that's undone before the next search. Any other change to the suns
  or the buildings, even a rename, drops them all.
- A search saves its results about every 256 traces, and fails if it can't. It traces the next batch
  while one is being saved, so a crash can lose two. Changes and other searches wait for it to finish.
- Damaged results are dropped, with a notice, and traced again. A damaged site.db stops every command,
  and is never written over.
