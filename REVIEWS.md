# Reviews

## 2027-01-07, at 0ca20ec

I found one small bug, and no wrong match, wrong shade, lost table or panic.

### Bugs

**1. A file is refused for spaces that should be ignored.** Nothing is lost, but the user has to find
and mend the line.

    printf 'name,x,y,z,soil,slope\na,1,2,3,loam,1\n \n' | tmp/main tmp/garden put spots -

That should store the spot and exit with 0, since NOTES.md says that "blank rows, and the spaces and
tabs around a cell are ignored". It exits with 1 and stores nothing, as it does with each of these as
its third line. An empty line, `,,,,,` and `"b, c", 1, 2, 3, loam, 1` are all accepted.

| Line 3 | The message |
|-|-|
| one space, or one tab | `a row has a different number of cells than the header` |
| `, , , , ,` | `name: can't be blank` |
| `b,1,2,3, "loam",1` | `an unquoted cell contains a quote` |
| `"b" ,1,2,3,loam,1` | `there's text after a cell's closing quote` |

The same rule says that other columns are ignored, but a file with two columns named `note` is refused,
with `two columns have the same name`.

### For the owner to decide

These follow from the written rules, or aren't covered by them, but could hurt a user. The first three
use the store in example/.

1. **A spot inside a building is offered for planting.** Put the design `shed,shed,43,13,0,47,17,3`, and
   `compare shed` prints `G1,fern,gained,45,15,5,12`, though G1 is under the shed. Likewise
   `search --design wing` lists ferns at E1 and E2, inside the wing. Should a covered spot be left out?
2. **A mistyped soil makes a design look harmless.** `compare wing --soil Loam` says `Lost: 0, gained: 0`
   with no warning, where `loam` gives 12 and 10. A mistyped plant or prefix is refused. Should a soil be?
3. **So does a mistyped building.** The design `low,hall,0,0,0,40,10,8` loses 14 and gains 6. With `Hall`
   it adds a building inside the old one, and gives 0 and 0. Should the report say which buildings a
   design adds, and which it replaces?
4. **A search writes over another program's results.db.** `put` accepts a folder that's already in use.
   With an SQLite file of that name in it, the first search replaced the file, and said only that some
   saved results were damaged. Should a file that doesn't look like a log be left alone?
5. **A season is traced again when it starts or stops being the whole table.** Search with `--sun 0`,
   remove all the other directions, and search again: all 41 spots are traced again. The same goes for
   adding the first other direction. NOTES.md says both that a season's results "survive any change to
   the other directions", and that prefixes which choose everything use the usual results.
6. **Old seasons' files pile up.** Five rounds of adding a direction to a season and searching it left
   five files, of which one is in use. Each holds a copy of the spots.
7. **A comparison is slow with a very long list of plants.** With 200,000 spots and all shade saved, it
   takes 2 s for 2,000 plants and 25 s for 30,000, even to compare a design with itself and print no
   row. That's well past the spec's "thousands" of spots.

### What I tried

- 805 random stores and 42,000 commands, against a model in exact fractions that I wrote separately.
  They mixed edits, designs, `--sun`, comparisons, odd names, rays along edges, the largest coordinates,
  and results files that were cut, altered or swapped. Every answer agreed, and no repeat traced a spot.
- Odd CSV and options, README.md's first search and comparison, and the stores from versions 1 and 2.
- site.db cut short at each byte, and with a bit flipped in each. Every one was refused.
- 40 rounds of killing overlapping commands on 200,000 spots, 80 puts at once, a lock held for 75 s, and
  results.db deleted or replaced during a search.
- A store behind a link, a hard-linked copy, one store inside another, `list` piped into `put`, and full
  or closed outputs. A site.db that links outside its folder is refused.
- A million spots with a soil each, 67,500 buildings that share walls, and 100,000 sun directions. The
  slowest was 27 s, for 40,000 spots that are 5 km apart among those buildings.

I didn't try a power cut or a read-only store.
