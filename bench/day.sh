#!/bin/sh
# A day's work on the campus, for timing. Run it in the folder where campus.sh wrote its tables.
# Usage: PROGRAM=PATH day.sh [DAYS]
set -eu

for _ in $(seq "${1:-1}"); do
  rm -rf store
  for table in spots buildings suns plants; do "$PROGRAM" store put $table $table.csv; done
  "$PROGRAM" store search --soil loam --max-slope 5 --min-shade 200 --max-shade 260
  "$PROGRAM" store search --min-shade 135
  "$PROGRAM" store search --min-shade 135
  "$PROGRAM" store search
  "$PROGRAM" store put buildings annex.csv
  "$PROGRAM" store search --min-shade 135
done
