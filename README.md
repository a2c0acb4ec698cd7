# shadeplan

Searches planting spots by soil, slope and hours of shade, and lists the plants that suit each one.

Shade is costly: it means tracing every sun direction against the buildings. So a search samples the
cost and pass rate of each condition and of the join to plants, and runs them in order of cost per
spot rejected. The shade that it does trace is saved for later searches. Designs are kept beside the
site, so you can see what a new wing would do to the planting without editing the real buildings.

## Try it

Build it with `stet build`, which writes tmp/main. Then load the courtyard in example/, and search it:

    for table in spots buildings suns plants; do tmp/main tmp/garden put $table example/$table.csv; done
    tmp/main tmp/garden search --soil loam --max-slope 5 --min-shade 9

The matches go to standard output as CSV, and the report to standard error:

    spot,plant,soil,slope,shade_hours
    C1,fern,loam,3,10
    C1,hosta,loam,3,10
    C2,fern,loam,4,9
    C2,hosta,loam,4,9
    D1,fern,loam,1,10
    D1,hosta,loam,1,10
    Plan, from a sample of 7 spots:
    step            cost  passes  cost/rejection  spots in  spots out
    soil               1   55.5%             2.2        47         19
    slope              1   55.5%             2.2        19         12
    join to plants     1   88.8%             8.9        12         12
    shade             37   22.2%            47.6        12          3
    plants' shade                                        3          3

    Matches: 6, at 3 of 47 spots
    Shade traced: 17 (7 for the sample), which a plain scan would do in 541 box tests
    Shade avoided: 30 (0 reused, 30 not needed)

The costs and pass rates are estimates, and the spots are actual counts. A plain scan has each ray try
the buildings in name order until one blocks it. Shade is costed so, though the tracer rules most of
them out in bulk. Run the search again, and it traces nothing: the last line is
`Shade avoided: 47 (17 reused, 30 not needed)`.

The example has two designs. One takes the pergola away, and the other lowers the hall and adds a wing:

    tmp/main tmp/garden put designs example/designs.csv
    tmp/main tmp/garden compare wing --summary

That prints each plant's counts of spots, and then on standard error both sides' reports and the totals:

    plant,before,after,lost,gained
    fern,17,22,2,7
    foxglove,15,12,5,2
    hosta,20,19,4,3
    lavender,3,3,0,0
    thyme,8,5,3,0
    Before:
    ...
    After:
    ...
    Lost: 14, gained: 12

To ask about just some of the sun directions, give the start of their names, such as `--sun dec` for
`dec-12:00`. The example's are named by the hour, so this counts only the shade before noon:

    tmp/main tmp/garden search --sun 0 --sun 10 --sun 11 --min-shade 5

## Commands

| After `tmp/main STORE` | |
|-|-|
| `put TABLE FILE [--replace]` | Adds rows from a CSV file, or `-`, replacing those with the same names. `--replace` removes all other rows. It makes the folder STORE if it's missing and the rows are good. |
| `remove TABLE NAME...` | Removes rows. |
| `list TABLE` | Prints a table as CSV. |
| `search [OPTION]...` | Takes `--min-slope`, `--max-slope`, `--min-shade` and `--max-shade`, and any number of `--soil`, `--plant` and `--sun`. Limits are inclusive. `--design NAME` searches as if that design were built. |
| `compare DESIGN [OPTION]...` | Compares the site (before) with a design (after). It takes search's options, except `--design`, and prints `spot,plant,change,x,y,shade_before,shade_after` for each pair that's `lost` or `gained`. `--summary` prints each plant's counts instead. |
| `compare FIRST SECOND [OPTION]...` | The same, for two designs. |

With `--sun PREFIX`, only the directions whose names start with one of the prefixes count, each once,
and on both sides of a comparison. Shade is the hours of those that are blocked, and isn't scaled. Case
matters, no character is special, and an empty prefix takes them all. A prefix that no direction starts
with is refused.

A spot that's inside a building matches no plant, as the buildings stand for that search or side. Inside
means strictly between one box's limits in x and in y, with `min_z <= z < max_z`. So a spot on a wall, on
a roof or beneath a raised box can still match, and **a box has to reach down to the spots that it
covers**. If any spots would have matched but for this rule, the report counts them just before its
`Matches:` line, as in `Inside a building, so left out: 2`. A comparison still prints both their shades.

A search needs sun directions and plants, and is refused without them. With no buildings it runs, and
says before its plan that no spot has any shade. The same goes for each side of a comparison. Both are
also refused if a design is unknown, or takes away a building that the site doesn't have. So is a
`--plant` that isn't stored, and a `--soil` that no spot has, unless there are no spots at all.

The tool exits with 1 for a bad row, or a search or comparison that the tables can't answer, 2 for a
wrong command line or an unreadable input, and 3 if the store or the output can't be used.

| Table | Columns | |
|-|-|-|
| spots | `name,x,y,z,soil,slope` | Meters east, north and up. Slope is in percent. |
| buildings | `name,min_x,min_y,min_z,max_x,max_y,max_z` | A box along the axes. |
| suns | `name,x,y,z,hours` | A vector toward the sun, each part from -1 to 1 with z above 0, and the hours that it stands for. |
| plants | `name,soils,max_slope,min_shade,max_shade` | Soils are written `clay;loam`. |
| designs | `name,building,min_x,min_y,min_z,max_x,max_y,max_z` | Adds the building, or stands in for the site's of that name. With all six numbers empty, it takes that building away. |

A design is all the rows with one name, and is put, replaced and removed whole. It holds only
differences, so it follows later changes to the site.

A file's columns may be in any order. These are ignored, in every table:

- Columns that the table doesn't use, even two with one name. One that it uses can't be repeated.
- A row whose cells are all blank, however many it has, above or below the header.
- Spaces, tabs, line breaks and form feeds at either end of a cell's text, or around each of a plant's
  soils. Those in the middle are kept.
- Spaces and tabs outside a cell's quotes. A stray quote is refused.

Numbers have up to 3 decimal places, or 6 in a sun's vector.

A store's files are checksummed. site.db has the tables, and is replaced whole by each change.
results.db is a log of the site's traced shade. Each design that has been searched has a log of its own,
design-HASH.db, where HASH is the SHA-256 of its name. Each season, or choice of directions by `--sun`,
has its own too: results-suns-HASH.db, or design-HASH-suns-HASH.db, by a hash of the directions' names.
Those take about 0.7 MB each for 20,000 spots, and are only deleted with their design. A log is safe to
delete, though a search that's saving to it just then stops with 3.

A results.db that doesn't begin with `shadeplan results`, and isn't empty or those words cut short, is
taken for another program's and left alone. A search or comparison that would use it exits with 3, after
any other refusal, and asks you to move it or delete it. Commands that don't use it still work.

Files from earlier versions are still read, with no designs if they had none, and each is converted when
it's next written. Versions from before designs can't read a site.db that this one wrote.

A store that can't be written can't be searched, even if every result is saved. A copy of its folder
can be, and keeps the results. If the copy is read-only too, `chmod -R u+w` it first.

## Speed

bench/campus.sh writes a campus of 20,000 spots, 600 buildings, 386 sun directions and 200 plants.
bench/day.sh puts it in a new store, and runs five searches that print 1.4 million rows. On four cores,
with the output discarded, that takes about 0.13 s and 6 MB, where version 1 took 41 s and 45 MB.
A search that traces every spot takes about 30 ms, and spends most of it syncing its batches of results.
`STET_CORES=1` keeps it to one core, and the day then takes 0.19 s.

Once both sides' shade is saved, comparing the campus with its annex takes about 20 ms, and with a
design that changes half a million rows, 45 ms. A plain search doesn't decode the designs or open their
results. It only checks their checksum and looks for removed ones' files, which adds about 3 ms for
1,000 designs of 100 rows each.

## What's proved

The numbers are those of the rules in NOTES.md. All the proofs share these limits:

- They start from the tables in memory, and from a request that has already been read. Loading and
  saving the tables, and passing on the command line's options and names, are only tested.
- They assume that the saved shade which a search read is correct.
- They say what's handed over to be printed. That a command does print it is only tested, and so are the
  quoting of cells, the digits of numbers, and the text of reports and messages.
- They're about commands that finish. That a valid one does, with no panic, is only tested.

Within those limits:

- **Shade (4).** A sun direction is blocked just when the ray toward it, past the spot, touches a
  building. A spot's shade is the hours of just the blocked directions. Rounding never changes that, for
  any numbers that the tables accept. The build checks one fact for this proof by trying each case: that
  a 32-bit float holds every whole number below 5,300,000.
- **Matches (1).** A search finds exactly the spots that meet its conditions, suit some plant
  that was asked for and aren't inside a building, whatever the order of its tests. Each comes once, with
  its true shade, and has a row for exactly the plants that suit it. The spots that it sets aside as
  inside a building are just those that would otherwise have matched, once each. That the report gives
  their number is only tested.
- **Order (2).** A plan has every condition that was asked for. Its filters and join are in order of
  estimated cost per spot rejected, and they run in that order. The join costs 1. Shade costs 1 if every
  spot has a result once the sample has been taken, and otherwise 1 plus the mean of the box tests that
  are recorded for the sample. The tracer counts those as a plain scan would, but that its counts reach
  the plan and the report is only tested. So are the other estimates, and the drawing of the sample.
- **Repeats (part of 8).** Once the sample has its results, saving more doesn't change shade's cost while
  any spot has none. That a repeated search therefore traces nothing is only tested.
- **Refusals.** A search or a comparison is refused for the first of these that applies, before any
  results file is read or deleted: no suns, no plants, an unknown plant, a soil that isn't in the list
  that's kept with the spots (if there are any spots), a prefix that no direction starts with, and a
  design that's unknown or takes away a building that isn't there. Those checks refuse nothing else. That
  list has every spot's soil. That it has no others is only tested, and so is that the message names the
  right plant, soil, prefix or building.
- **Another program's results.db.** After those checks, a search or comparison that would use results.db
  only goes on if a look at a file's first words passed. That it looks at the right file, and which
  files pass, are only tested.
- **Seasons (part of 11).** `--sun` keeps just the directions that start with one of its prefixes, each
  once and with its own hours, and always at least one. A search, and each side of a comparison, is
  right for just those directions. That the output is byte for byte that of a store with no others is
  only tested.
- **Designs.** A design leaves standing just the buildings that it builds, and the site's that it doesn't
  name. A search with a design is right for those buildings. Their order is only tested.
- **Comparisons (9).** Both sides search one reading of the tables, each with its own buildings. There's
  a row for just the pairs of a spot and a plant that one side matches and the other doesn't, in the
  tables' order. Each side's shade is true, and each plant's four counts are exact. That those numbers
  go in the right columns is only tested, and so are the totals and the two sides' reports.
- **Separate results (part of 10).** Each side reads and writes just one results file, the one that was
  chosen for its design and season. That different designs and seasons get different files, and that
  only a removed design's files are deleted, are only tested.
- **Reuse (3).** Of the results that it read, a search reuses only those whose spot, suns and buildings
  are the same as now, and it traces none of those again. What it traces is correct, and is only added
  to a file that's for the same spots, suns and buildings. Encoding results, decoding them and rewriting
  their file keep them correct. That every result is written, and is read back, is only tested.
- **Counts (7).** Each spot counts as just one of traced, reused and not needed. A traced spot had no
  saved result, and a reused one had. No spot is traced twice in a search, and none that counts as
  avoided is traced at all.
- **Spots.** Spots are packed to save room, and unpacking gives back the same spots. Even a damaged file
  can't give a spot that breaks the table's limits. That an undamaged table is accepted is only tested.
- **Changes (parts of 5 and 6).** In memory, a change to one table leaves the others alone, and a
  refused change leaves them all alone. That the others also come through the load and the save intact
  is only tested. A change that succeeds was made to the tables that it read, and is saved once. Tables
  that couldn't be read are never written over.
- **Locking.** Only a change, a search and a comparison write files, and each takes the store's lock
  before it reads the tables. That this keeps other commands out until it's done is only tested.

## What's checked as it runs

- A file's checksums, and each row's limits, whenever it's read. A plain search skips the limits of the
  designs' rows, which it doesn't use.
- That a comparison has a spot's shade on both sides, if the spot is a match on either.
- That a search never uses the shade of a spot that it reports as not needed.
- Indexes and sums that aren't proved to be in range. A slip there stops the command, and can't give a
  wrong answer.

## What's only tested

- The files (5 and 6): that what's saved reads back, that damage is noticed, that older ones still open
  with true results, and that kills, power cuts, failing disks and simultaneous commands do no harm. A
  search of four batches has each of its writes and syncs fail, and has the power cut at each.
- That a refused command leaves the disk as it was, and makes no folder. The refusals' words, the notice
  that there are no buildings, and that a read-only store can't be searched, though a copy can.
- That a repeated search traces nothing (8), on generated sites and after other searches. That the
  report's steps are in order of the cost per spot rejected that it prints (2).
- That every result that's traced is saved, and that a search stops if a save fails.
- That the estimates are reasonable, and that no other order of independent steps has a lower expected
  cost. That a spot which is rejected before its shade is needed isn't traced.
- Reading CSV and options, what `put` and `remove` do to a table's rows, sorting by name, and the
  report. Whole runs with random edits are compared with a slow model that saves nothing.
- That blank rows, padding and unused columns never change what's stored (12). Each table is put from
  files that have those added at random.
- Which edits a design's results survive, and that a removed design's are deleted. Comparisons after
  random edits are checked against a slow model that really makes each side's changes, and so is that
  they cost the site no match or result (10). test/designs.sh does that on the campus, with two stores.
- Which edits a season's results survive, and that it costs no other season, nor the whole table, a
  result. After random edits, `--sun` is checked against a store that has only the chosen directions.
  test/seasons.sh does that on the campus.
- Size and threads. test/large_site.sh searches 50,000 spots, kills one search part of the way through, and
  leaves another no room to save. test/steep.sh searches 10,000 spots twice, and counts the traces.
  test/campus.sh checks that the campus's day prints just the matches that version 1 printed, less
  those inside a building, on one core and on four.
