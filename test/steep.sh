#!/bin/sh
# Searches 10,000 spots around the example's buildings. Every fifth is too steep for any plant, and
# mustn't be traced unless it's in the sample, even if the search is repeated.
set -eu

example=$(dirname "$0")/../example

expect_line() { grep -q "$1" report || { cat report; exit 1; }; }

# Makes a store with so many plants.
make_store() {
  rm -rf store
  for table in buildings suns; do "$PROGRAM" store put $table "$example/$table.csv"; done
  awk 'BEGIN {
    print "name,x,y,z,soil,slope"
    for (i = 0; i < 10000; i++)
      printf "s%d,%.1f,%.1f,0,loam,%d\n", i, i % 100 * 0.3 + 10.3, int(i / 100) * 0.3 + 10.3, i % 5 ? 2 : 50
  }' | "$PROGRAM" store put spots -
  awk -v plants="$1" 'BEGIN {
    print "name,soils,max_slope,min_shade,max_shade"
    for (i = 0; i < plants; i++) printf "p%d,loam,30,0,12\n", i
  }' | "$PROGRAM" store put plants -
}

for plants in 10 30; do
  make_store $plants
  "$PROGRAM" store search --min-shade 6 > first 2> report
  expect_line '^join to plants  *1 .* 10,000  *8,000$'
  expect_line '^Shade traced: 8,027 (100 for the sample)'

  "$PROGRAM" store search --min-shade 6 > second 2> report
  expect_line '^Shade avoided: 10,000 (8,027 reused, 1,973 not needed)$'
  cmp first second
done
