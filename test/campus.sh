#!/bin/sh
# A day's work on the campus has to print the matches that version 1 did, which traced by a plain
# scan, less those at the 11 spots inside the annex. The reports have to be the same on one core as
# on several.
set -eu

bench=$(dirname "$0")/../bench
"$bench/campus.sh"

for cores in 1 4; do
  STET_CORES=$cores "$bench/day.sh" > matches 2> reports
  [ "$(cksum < matches)" = "637130734 45135839" ] || { echo "the matches differ"; exit 1; }
  [ "$(cksum < reports)" = "1207971303 2548" ] || { cat reports; exit 1; }
done
