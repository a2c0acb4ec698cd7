# Notes

## Open questions about the spec
- **What joins a spot to a plant?** The spec doesn't say. Here a plant lists its soils, the steepest
  slope that it takes, and its range of shade. The join is on soil and slope. A plant's range of
  shade needs both the join and the shade, so it isn't an independent filter, and is tested last.
- **Is a spot "unchanged" if only its soil or slope is edited?** Its shade would be the same, but the
  spec says "its spot", so any edit to a spot has it traced again.
- **What is a cost?** Here it's a count of comparisons and ray-against-box tests, and not a time, so
  that the same store and the same search always get the same plan.

## Rules that must always hold
1. A search lists exactly the spots that meet my conditions, each with exactly the plants that suit
   it, whatever order its tests run in.
2. Independent filters run in order of estimated cost per row rejected.
3. A saved result is reused only while its spot, the sun directions and the buildings are unchanged.
4. A spot's shade is the hours of just those sun directions that a building blocks.
5. What a command has saved survives a crash or a power cut, and a change is never half made.
6. A damaged file never gives me a wrong answer.
7. The calculations that are reported as avoided really weren't made, and no search traces a spot
   twice.
