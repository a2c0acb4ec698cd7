# Reviews

## 2027-01-07, at 0ca20ec

I found one small bug, and no wrong match, wrong shade, lost table or panic.

### Bugs

**1. A file is refused for spaces that should be ignored.** Nothing is lost, but the user has to find
and mend the line.

    printf 'name,x,y,z,soil,slope\na,1,2,3,loam,1\n \n' | tmp/main tmp/garden put spots -

That should store the spot and exit with 0, since NOTES.md says that "blank rows, and the spaces and
tabs around a cell are ignored". It exits with 1 and stores nothing, as it does with each of these as
its third line. An empty line, `,,,,,` and `"b, c", 1, 2, 3, loam, 1` are all accepted.

| Line 3 | The message |
|-|-|
| one space, or one tab | `a row has a different number of cells than the header` |
| `, , , , ,` | `name: can't be blank` |
| `b,1,2,3, "loam",1` | `an unquoted cell contains a quote` |
| `"b" ,1,2,3,loam,1` | `there's text after a cell's closing quote` |

The same rule says that other columns are ignored, but a file with two columns named `note` is refused,
with `two columns have the same name`.

### For the owner to decide

These follow from the written rules, or aren't covered by them, but could hurt a user. The first three
use the store in example/.

1. **A spot inside a building is offered for planting.** Put the design `shed,shed,43,13,0,47,17,3`, and
   `compare shed` prints `G1,fern,gained,45,15,5,12`, though G1 is under the shed. Likewise
   `search --design wing` lists ferns at E1 and E2, inside the wing. Should a covered spot be left out?
2. **A mistyped soil makes a design look harmless.** `compare wing --soil Loam` says `Lost: 0, gained: 0`
   with no warning, where `loam` gives 12 and 10. A mistyped plant or prefix is refused. Should a soil be?
3. **So does a mistyped building.** The design `low,hall,0,0,0,40,10,8` loses 14 and gains 6. With `Hall`
   it adds a building inside the old one, and gives 0 and 0. Should the report say which buildings a
   design adds, and which it replaces?
4. **A search writes over another program's results.db.** `put` accepts a folder that's already in use.
   With an SQLite file of that name in it, the first search replaced the file, and said only that some
   saved results were damaged. Should a file that doesn't look like a log be left alone?
5. **A season is traced again when it starts or stops being the whole table.** Search with `--sun 0`,
   remove all the other directions, and search again: all 41 spots are traced again. The same goes for
   adding the first other direction. NOTES.md says both that a season's results "survive any change to
   the other directions", and that prefixes which choose everything use the usual results.
6. **Old seasons' files pile up.** Five rounds of adding a direction to a season and searching it left
   five files, of which one is in use. Each holds a copy of the spots.
7. **A comparison is slow with a very long list of plants.** With 200,000 spots and all shade saved, it
   takes 2 s for 2,000 plants and 25 s for 30,000, even to compare a design with itself and print no
   row. That's well past the spec's "thousands" of spots.

### What I tried

- 805 random stores and 42,000 commands, against a model in exact fractions that I wrote separately.
  They mixed edits, designs, `--sun`, comparisons, odd names, rays along edges, the largest coordinates,
  and results files that were cut, altered or swapped. Every answer agreed, and no repeat traced a spot.
- Odd CSV and options, README.md's first search and comparison, and the stores from versions 1 and 2.
- site.db cut short at each byte, and with a bit flipped in each. Every one was refused.
- 40 rounds of killing overlapping commands on 200,000 spots, 80 puts at once, a lock held for 75 s, and
  results.db deleted or replaced during a search.
- A store behind a link, a hard-linked copy, one store inside another, `list` piped into `put`, and full
  or closed outputs. A site.db that links outside its folder is refused.
- A million spots with a soil each, 67,500 buildings that share walls, and 100,000 sun directions. The
  slowest was 27 s, for 40,000 spots that are 5 km apart among those buildings.

I didn't try a power cut or a read-only store.

## 2027-01-07, a second review, at 199adde

I looked where the review above didn't. I found two small bugs in reading CSV, and no wrong shade, lost
table or panic.

### Bugs

**1. A match is missed, with no warning, if its soil starts or ends with a line break.** A spreadsheet
saves such a cell when pasted text brings its line break along. With the store in example/:

    printf 'name,x,y,z,soil,slope\nbog,15,15,0,"peat\n",1\n' | tmp/main tmp/garden put spots -
    printf 'name,soils,max_slope,min_shade,max_shade\nmoss,"peat\n",30,0,12\n' | tmp/main tmp/garden put plants -
    tmp/main tmp/garden search --plant moss

That should list moss at bog, with 11 hours of shade. The two cells are the same byte for byte, and
NOTES.md says that soils "are compared exactly". All three commands exit with 0, and the search says
`Matches: 0`. `list` shows that the spot kept its line break and the plant lost it.

**2. A blank row above the header has the file refused.** Nothing is lost.

    printf ',,,,,\nname,x,y,z,soil,slope\na,1,2,3,loam,1\n' | tmp/main tmp/garden put spots -

That should store the spot, since NOTES.md says that blank rows are ignored. It exits with 1, saying
`name: there's no column with this name`. The same row below the header is accepted, and so is an empty
line above it.

### For the owner to decide

1. **A design that's put in the wrong table becomes a real building.** Take a designs file with the one
   row `tall,hall,0,0,0,40,10,20`. On the example, `compare tall` loses 12 and gains 10. `put buildings`
   accepts that file too, since other columns are ignored, and adds a building named tall to the site.
   The comparison then gives 0 and 0. Should `put buildings` refuse a column named `building`?
2. **A list of soils with the wrong separator is taken for one soil.** After putting the plant
   `fern,"clay, loam",30,7,12`, fern goes from 17 spots to none, with no warning. `--soil 'clay;loam'`,
   written as in the plants' table, matches nothing too, and no soil can have a `;`. Should either warn?
3. **Soil costs 1 for each `--soil`, though it's one lookup for each spot.** That's like the join's old
   cost, and neither NOTES.md nor README.md gives it. A repeated soil counts twice. With the example's
   buildings and suns, and 10,000 spots in 12 soils, asking for 10 of them with `--min-shade 9` ran shade
   first. It traced all 10,000, though soil rejects a sixth of them. Should soil cost 1?
4. **A change that exits with 3 may have been made.** If the disk fails at the last sync, `put` or
   `remove` says `the system reported an error`, and the whole change is there. Should the message say so?

### What I tried

- 2,856 runs of the built program's five commands, with one system call failed or the program killed at
  it. The failures were those of a broken, full or read-only disk. No change was half made, no command
  exited with 0 wrongly, and the next comparison was always right.
- 1,632 results files as a power cut could leave them: cut short, or with zeros or an older file's bytes.
  Every answer was right, and just the batches from the damage on were traced again. In the system calls,
  each file is synced before it's renamed, and its folder after.
- 150 stores that were edited and searched by builds of 9c8bebb, f979ae7, 8574e0e and this version, in
  that order. All 1,163 answers agreed with those of a store with no saved results.
- The campus with the release build, with `STET_CORES` at 3 and 64, and under valgrind, which has no
  AVX-512. The matches and reports were the same.
- 2,500 odd files through both readers of spots, which always agreed. About 1,300 sets of odd names and
  soils through `put`, `search`, `list` and `put` again, which found bug 1.
- Odd folder names, input from pipes and links, odd numbers as limits, and options with no value.
- 300,000 designs, a design of 300,000 rows, 20,000 `--sun` or `--plant` options, names of 100 KB, spots on
  buildings' corners, suns on the horizon, and 200,000 spots at one point. None took 3 s. After 100 rounds
  of editing spots and searching, results.db had stopped growing.

The power cuts and the read-only disk were imitated, and not real.
