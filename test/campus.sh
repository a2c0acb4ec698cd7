#!/bin/sh
# A day's work on the campus has to print the matches that version 1 did, which traced by a plain
# scan, and the same reports on one core as on several.
set -eu

bench=$(dirname "$0")/../bench
"$bench/campus.sh"

for cores in 1 4; do
  STET_CORES=$cores "$bench/day.sh" > matches 2> reports
  [ "$(cksum < matches)" = "2110279630 45137642" ] || { echo "the matches differ"; exit 1; }
  [ "$(cksum < reports)" = "2642853740 2513" ] || { cat reports; exit 1; }
done
