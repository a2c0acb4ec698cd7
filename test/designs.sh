#!/bin/sh
# On the campus, a comparison has to list the difference between the searches of two stores, one of
# which has really had the design's changes made.
set -eu
export LC_ALL=C

fail() { echo "$1"; exit 1; }

"$(dirname "$0")/../bench/campus.sh"
for store in site built; do
  for table in spots buildings suns plants; do "$PROGRAM" $store put $table $table.csv; done
done

# The design adds the annex, raises 50 buildings by 20 m, and takes 50 away.
awk -F, -v OFS=, 'NR > 1 && NR <= 51 { $7 = sprintf("%.3f", $7 + 20); print }' buildings.csv |
  cat annex.csv - > changed.csv
razed=$(tail -n 50 buildings.csv | cut -d, -f1)
"$PROGRAM" built put buildings changed.csv
"$PROGRAM" built remove buildings $razed
{
  sed '1s/^name/name,building/; 2,$s/^/plan,/' changed.csv
  printf 'plan,%s,,,,,,\n' $razed
} | "$PROGRAM" site put designs -

"$PROGRAM" site compare plan --min-shade 135 > changes 2> report
"$PROGRAM" site compare plan --min-shade 135 --summary > summary 2> again
[ "$(grep -c '^Shade traced: 0 ' again)" = 2 ] || fail "a repeat traced: $(cat again)"

"$PROGRAM" site search --min-shade 135 > before 2> /dev/null
"$PROGRAM" built search --min-shade 135 > after 2> /dev/null
"$PROGRAM" site search --min-shade 135 --design plan 2> /dev/null | cmp - after

for side in before after; do tail -n +2 $side | cut -d, -f1,2 | sort > $side.pairs; done
comm -23 before.pairs after.pairs > lost.pairs
comm -13 before.pairs after.pairs > gained.pairs
[ -s lost.pairs ] && [ -s gained.pairs ] || fail "the design has to lose some and gain some"
for change in lost gained; do sed "s/\$/,$change/" $change.pairs; done | sort > expected
tail -n +2 changes | cut -d, -f1-3 | cmp - expected

totals="Lost: $(($(wc -l < lost.pairs))) gained: $(($(wc -l < gained.pairs)))"
[ "$(tail -n 1 report | tr -d ,)" = "$totals" ] || fail "expected $totals: $(cat report)"

awk -F, '
  FILENAME != "plants.csv" { count[FILENAME, $2]++; next }
  FNR > 1 {
    printf "%s,%d,%d,%d,%d\n", $1, count["before.pairs", $1], count["after.pairs", $1],
      count["lost.pairs", $1], count["gained.pairs", $1]
  }
' before.pairs after.pairs lost.pairs gained.pairs plants.csv | sort > expected
tail -n +2 summary | cmp - expected

"$PROGRAM" site remove designs plan
"$PROGRAM" site search --min-shade 135 2> report | cmp - before
grep -q '^Shade traced: 0 ' report || fail "the site lost results: $(cat report)"
[ "$(ls -A site | wc -l)" -eq 2 ] || fail "files were left: $(ls -A site)"
