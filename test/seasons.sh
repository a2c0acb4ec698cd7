#!/bin/sh
# On the campus, --sun has to print what a store with only those sun directions does, and must leave
# the whole table's results alone.
set -eu

fail() { echo "$1"; exit 1; }

"$(dirname "$0")/../bench/campus.sh"
sed '1s/^name/name,building/; 2,$s/^/plan,/' annex.csv > designs.csv
for store in whole short; do
  for table in spots buildings suns plants designs; do "$PROGRAM" $store put $table $table.csv; done
done
grep -E '^(name|day0|day2)' suns.csv | "$PROGRAM" short put suns - --replace
season="--sun day2 --sun day0 --sun day27"

"$PROGRAM" whole search --min-shade 135 > before 2> /dev/null

# The last two reuse what the first two traced. The stores are in step, so even the reports agree.
for command in search "search --design plan" "compare plan" "compare plan --summary"; do
  "$PROGRAM" short $command --min-shade 60 > expected 2> expected_report
  [ "$(wc -l < expected)" -gt 100 ] || fail "$command printed too little to compare"
  "$PROGRAM" whole $command --min-shade 60 $season 2> report | cmp - expected
  cmp report expected_report
done

"$PROGRAM" whole search --min-shade 135 2> report | cmp - before
grep -q '^Shade traced: 0 ' report || fail "the whole table lost results: $(cat report)"
