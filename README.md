# shadeplan

shadeplan helps a landscape architect decide what to plant where. It searches planting spots by soil,
slope and hours of shade, and lists the plants that suit each one. It can also show what a design, such
as a new wing, would do to the planting.

Shade is costly to work out, because every sun direction has to be traced against the buildings. So a
search samples its conditions, runs them in order of cost per spot rejected, and saves the shade that it
traces for later searches.

## Try it

These commands build the program, load the courtyard in example/ into the store tmp/garden, and search it:

    stet build
    for table in spots buildings suns plants; do tmp/main tmp/garden put $table example/$table.csv; done
    tmp/main tmp/garden search --soil loam --max-slope 5 --min-shade 9

The matches go to standard output as CSV, and the report goes to standard error:

    spot,plant,soil,slope,shade_hours
    C1,fern,loam,3,10
    C1,hosta,loam,3,10
    C2,fern,loam,4,9
    C2,hosta,loam,4,9
    D1,fern,loam,1,10
    D1,hosta,loam,1,10
    Plan, from a sample of 7 spots:
    step            cost  passes  cost/rejection  spots in  spots out
    soil               1   55.5%             2.2        47         19
    slope              1   55.5%             2.2        19         12
    join to plants     1   88.8%             8.9        12         12
    shade             37   22.2%            47.6        12          3
    plants' shade                                        3          3

    Matches: 6, at 3 of 47 spots
    Shade traced: 17 (7 for the sample), which a plain scan would do in 541 box tests
    Shade avoided: 30 (0 reused, 30 not needed)

The costs and pass rates are estimates, and the numbers of spots are actual counts. If you run the
search again, it reuses those 17 results and traces nothing.

The example's design `wing` lowers the hall and adds a wing. This compares it with the site as it is:

    tmp/main tmp/garden put designs example/designs.csv
    tmp/main tmp/garden compare wing --summary

It prints how many spots suit each plant, and then a report for each side:

    plant,before,after,lost,gained
    fern,17,22,2,7
    foxglove,15,12,5,2
    hosta,20,19,4,3
    lavender,3,3,0,0
    thyme,8,5,3,0

## Commands

| After `tmp/main STORE` | What it does |
|-|-|
| `put TABLE FILE [--replace]` | Adds rows from a CSV file, or from `-`, and replaces those with the same names. `--replace` removes all other rows. The first `put` makes the store. |
| `remove TABLE NAME...` | Removes rows. |
| `list TABLE` | Prints a table as CSV. It pads numbers with zeros, so 5 is listed as `5.000`. |
| `search [OPTION]...` | Prints the matches. `--design NAME` searches as if that design were built. |
| `compare DESIGN [OPTION]...` | Prints each pair of a spot and a plant that the design loses or gains. `--summary` prints each plant's counts instead. |
| `compare FIRST SECOND [OPTION]...` | Compares two designs in the same way. |

Searches and comparisons take the inclusive limits `--min-slope`, `--max-slope`, `--min-shade` and
`--max-shade`, and any number of `--soil`, `--plant` and `--sun`. With `--sun PREFIX`, only the sun
directions whose names start with a prefix count, so `--sun dec` chooses `dec-12:00`. A name that starts
with a dash has to be written as in `--sun=-x`, or after `--` as in `remove spots -- -x`.

The exit code is 1 for a bad row or a request that the tables can't answer, 2 for a wrong command line or
an unreadable input, and 3 if the store or the output can't be used.

## Tables

| Table | Columns | What a row means |
|-|-|-|
| spots | `name,x,y,z,soil,slope` | The position is in meters east, north and up, and the slope is in percent. |
| buildings | `name,min_x,min_y,min_z,max_x,max_y,max_z` | A building is a box along the axes. |
| suns | `name,x,y,z,hours` | The vector points toward the sun, which stays there for so many hours. Each part is from -1 to 1, and z is above 0. |
| plants | `name,soils,max_slope,min_shade,max_shade` | The soils are written `clay;loam`, and the shade is in hours. |
| designs | `name,building,min_x,min_y,min_z,max_x,max_y,max_z` | It adds the building, or stands in for the site's of that name. With all six numbers empty, it takes that building away. |

The columns may be in any order. Blank rows, unused columns and spaces around a cell are ignored. Numbers
have up to 3 decimal places, or 6 in a sun's vector.

A design is all the rows with one name, and is put, replaced and removed whole. It holds only
differences, so it follows later changes to the site.

A store is a folder. Its file site.db has the tables, and the other .db files have saved shade, which is
safe to delete. Stores from earlier versions still open.

## What to watch for

- A spot inside a building never matches, but one on a wall, on a roof or beneath a raised box can. So a
  box has to reach down to the spots that it covers.
- A spot on a wall that two boxes share can match too. Overlap the boxes to avoid that.
- If a design mistypes a building's name, that building is added, and the real one isn't replaced.
- `put buildings` accepts a designs file that has one row, and makes it a real building.
- A plant's soils written `"clay, loam"` are one soil. Separate them with `;`.
- A change that exits with 3 because the disk failed at its last sync has been made.
- A store that can't be written can't be searched, but a writable copy of its folder can.
- If an old store has a building with a line break around its name, put both the buildings and the
  designs again.
- A comparison slows down with tens of thousands of plants.

## Speed

bench/campus.sh writes a campus of 20,000 spots, 600 buildings, 386 sun directions and 200 plants.
bench/day.sh stores it and runs five searches that print 1.4 million rows, which takes about a tenth of a
second on four cores. Set `STET_CORES=1` to use just one.

## What's proved

The proofs start from tables and a request that have already been read, and stop at what's handed over
to be printed. They assume that the saved shade which a search read is correct, and that the command
finishes. Within those limits, `stet prove` shows these things for every input:

- A spot's shade is the hours of just the chosen sun directions that a building blocks. Rounding never
  changes that.
- A search finds exactly the outdoor spots that meet its conditions, each with exactly the plants that
  suit it, whatever the order of its tests.
- The filters and the join to plants run in order of their estimated cost per spot rejected.
- A design leaves standing just the buildings that it builds, and the site's that it doesn't name.
- A comparison finds exactly the pairs that one side matches and the other doesn't, and each plant's
  counts are exact.
- A saved result is reused only while its spot, the chosen suns and the buildings are unchanged.
- No spot is traced twice in a search, and none that counts as avoided is traced at all.
- A search with no suns or no plants, or with an unknown plant, prefix or design, is refused before it
  reads or deletes any saved shade.
- In memory, a change to one table leaves the others alone, and a refused change leaves them all alone.
- A command that writes files takes the store's lock before it reads the tables. A change is never saved
  over tables that couldn't be read.

A file's checksums, and the limits on the rows that a command uses, are checked whenever it's read.

## What's only tested

`stet test --scripts` tests the rest. It also compares whole runs, after random edits, with slow models
that save nothing. These things are tested, and aren't proved:

- CSV and options are read correctly, and `put` and `remove` change the right rows.
- What was found is printed correctly, with its quotes, digits, totals, reports and messages.
- What's saved reads back, older stores open, and damage or another program's results.db is noticed.
- Kills, power cuts, failing disks and simultaneous commands do no harm, and a refused command leaves the
  disk as it was.
- A repeated search traces nothing, and saved shade survives the edits that don't affect it. One design
  or choice of suns never costs another its saved shade.
- `--sun` prints just what a store with only those directions would.
- The estimates are reasonable, and a valid command finishes, even on a site of 50,000 spots.

NOTES.md has the rules that must always hold, and the finer points of the program's behavior.
