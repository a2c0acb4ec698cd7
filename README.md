# shadeplan

Searches planting spots by soil, slope and hours of shade, and lists the plants that suit each one.

Shade is costly: it means tracing every sun direction against the buildings. So a search samples the
cost and pass rate of each condition and of the join to plants, and runs them in order of cost per
spot rejected. The shade that it does trace is saved for later searches.

## Try it

Build it with `stet build`, which writes tmp/main. Then load the courtyard in example/, and search it:

    for table in spots buildings suns plants; do tmp/main tmp/garden put $table example/$table.csv; done
    tmp/main tmp/garden search --soil loam --max-slope 5 --min-shade 9

The matches go to standard output as CSV, and the report to standard error:

    spot,plant,soil,slope,shade_hours
    C1,fern,loam,3,10
    C1,hosta,loam,3,10
    C2,fern,loam,4,9
    C2,hosta,loam,4,9
    D1,fern,loam,1,10
    D1,hosta,loam,1,10
    Plan, from a sample of 7 spots:
    step            cost  passes  cost/rejection  spots in  spots out
    soil               1   55.5%             2.2        47         19
    slope              1   55.5%             2.2        19         12
    shade             32   22.2%            41.1        12          3
    join to plants     5   88.8%            44.6         3          3
    plants' shade                                        3          3

    Matches: 6, at 3 of 47 spots
    Shade traced: 17 (7 for the sample), in 541 box tests
    Shade avoided: 30 (0 reused, 30 not needed)

The costs and pass rates are estimates, and the spots are actual counts. Box tests are counted as if
each ray tried the buildings in name order until one blocked it, though most are ruled out in bulk.
Run it again, and the last line is `Shade avoided: 47 (17 reused, 30 not needed)`.

## Commands

| After `tmp/main STORE` | |
|-|-|
| `put TABLE FILE [--replace]` | Adds rows from a CSV file, or `-`, replacing those with the same names. `--replace` removes all other rows. It makes the folder STORE if it's missing. |
| `remove TABLE NAME...` | Removes rows. |
| `list TABLE` | Prints a table as CSV. |
| `search [OPTION]...` | Takes `--min-slope`, `--max-slope`, `--min-shade` and `--max-shade`, and any number of `--soil` and `--plant`. Limits are inclusive. |

It exits with 1 for a bad row or a search that the tables can't answer, 2 for a wrong command line or
an unreadable input, and 3 if the store or the output can't be used.

| Table | Columns | |
|-|-|-|
| spots | `name,x,y,z,soil,slope` | Meters east, north and up. Slope is in percent. |
| buildings | `name,min_x,min_y,min_z,max_x,max_y,max_z` | A box along the axes. |
| suns | `name,x,y,z,hours` | A vector toward the sun, each part from -1 to 1 with z above 0, and the hours that it stands for. |
| plants | `name,soils,max_slope,min_shade,max_shade` | Soils are written `clay;loam`. |

Numbers have up to 3 decimal places, or 6 in a sun's vector.

A store has two checksummed files. site.db has the tables, and is replaced whole by each change.
results.db is a log of traced shade, which is safe to delete. Files from version 1 are still read,
and each is converted when it's next written. Version 1 can't read the new ones.

## Speed

bench/campus.sh writes a campus of 20,000 spots, 600 buildings, 386 sun directions and 200 plants.
bench/day.sh puts it in a new store, and runs five searches that print 1.4 million rows. On four cores,
with the output discarded, that takes about 0.13 s and 6 MB, where version 1 took 41 s and 45 MB.
A search that traces every spot takes about 30 ms, and spends most of it syncing its batches of results.
`STET_CORES=1` keeps it to one core, and the day then takes 0.19 s.

## What's proved

- The exact ray test says that a ray is blocked just when some point of it, past the spot, is in a
  building. The plain way to trace a spot adds up the hours of just the blocked sun directions.
  Searches use a faster way, which is only tested against that one.
- A plan has every condition that was asked for, and its filters and join are in order of estimated
  cost per spot rejected.
- If the suns or the buildings differ from those that were read with the saved results, a search keeps
  none of those results. Dropping the result of a spot that has changed is only tested.

## What's only tested

- That the fast tracer gives the plain one's hours and costs. It works in floating point, and leaves a
  ray that's too close to call to the exact test. The two are compared at scales from millimeters to a
  million kilometers, on rays that graze edges.
- That a search finds exactly the spots that meet its conditions and suit some plant, each with its
  true shade and exactly the plants that suit it, whatever the order of the tests.
- That a saved result is kept for just the spots that are unchanged, that a spot is traced only if its
  shade isn't known yet, and that every trace is counted.
- The files: that what's saved reads back, that results are filed under the spots and the scene they
  were traced for, that version 1's still open, and that kills, power cuts, failing disks and
  simultaneous commands do no harm. Checksums are checked on every read.
- That the estimates are reasonable, that the steps run in the plan's order, and that no other order of
  independent steps has a lower expected cost.
- Reading CSV and options, packing spots, turning rows into points and boxes, and printing the matches
  and the report's counts. Whole runs with random edits are compared with a slow model that saves
  nothing.
- Size and threads. test/run.sh searches 50,000 spots. test/campus.sh checks that the campus's day
  prints just what version 1 printed, on one core and on four.
