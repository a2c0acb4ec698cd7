#!/bin/sh
# A day's work on the campus has to print what version 1 did, which traced by a plain scan, on one
# core or on several.
set -eu

bench=$(dirname "$0")/../bench
"$bench/campus.sh"

for cores in 1 4; do
  STET_CORES=$cores "$bench/day.sh" > matches 2> reports
  [ "$(cksum < matches)" = "2110279630 45137642" ] || { echo "the matches differ"; exit 1; }
  [ "$(cksum < reports)" = "3347482177 2373" ] || { cat reports; exit 1; }
done
