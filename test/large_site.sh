#!/bin/sh
# Searches 50,000 spots on a real disk, with the built program, $PROGRAM. The saved results have to
# be reused after a whole search, a killed one, one with no room to save and a simultaneous one.
set -eu

fail() { echo "$1"; exit 1; }

# An earlier search of this store has to have saved some of its results, and not all.
expect_resumed() {
  "$PROGRAM" "$1" search --min-shade 4 > resumed 2> report
  grep -q '([1-9][0-9,]* reused' report || fail "nothing was saved: $(cat report)"
  grep -q '^Shade traced: [1-9]' report || fail "the search had finished: $(cat report)"
  cmp expected resumed
}

# 50,000 spots on a grid, 400 towers, 24 sun directions and 40 plants.
awk 'BEGIN {
  split("clay loam sand chalk", soils)
  print "name,x,y,z,soil,slope"
  for (i = 0; i < 50000; i++)
    printf "s%d,%d,%d,0,%s,%d\n", i, i % 250 * 4, int(i / 250) * 5, soils[i % 4 + 1], i * 7 % 31
}' > spots.csv
awk 'BEGIN {
  print "name,min_x,min_y,min_z,max_x,max_y,max_z"
  for (i = 0; i < 400; i++) {
    x = i % 20 * 50; y = int(i / 20) * 50
    printf "b%d,%d,%d,0,%d,%d,%d\n", i, x, y, x + 15, y + 15, 5 + i * 13 % 40
  }
}' > buildings.csv
awk 'BEGIN {
  print "name,x,y,z,hours"
  for (i = 0; i < 24; i++) {
    a = 3.14159 * (i + 0.5) / 24
    printf "t%d,%.6f,%.6f,%.6f,0.5\n", i, cos(a), -0.7 * sin(a), 0.7 * sin(a)
  }
}' > suns.csv
awk 'BEGIN {
  print "name,soils,max_slope,min_shade,max_shade"
  for (i = 0; i < 40; i++)
    printf "p%d,%s,%d,%d,%d\n", i, i % 2 ? "clay;loam" : "sand", i % 31, i % 10, i % 10 + 3
}' > plants.csv

for store in whole killed full shared; do
  for table in spots buildings suns plants; do "$PROGRAM" $store put $table $table.csv; done
done

# No plant takes the 12,500 chalk spots, or the 806 steepest on clay or loam. Those are never traced,
# apart from 64 that are in the sample. The rest are traced just once.
"$PROGRAM" whole search --min-shade 4 > expected 2> first
"$PROGRAM" whole search --min-shade 4 > again 2> second
[ "$(wc -l < expected)" -eq 67902 ] || fail "the number of matches has changed"
grep -q '^Inside a building, so left out: 1,357$' first || fail "$(cat first)"
grep -q '(0 reused, 13,242 not needed)' first || fail "$(cat first)"
grep -q '^Shade avoided: 50,000 ' second || fail "$(cat second)"
cmp expected again

# A search that's killed keeps the batches that it has saved. They follow a copy of the spots. Each
# sun is split in 500, which gives the same shade, and makes the search last long enough to kill.
awk -F, 'NR == 1 { print; next } {
  for (i = 0; i < 500; i++) printf "%s-%d,%s,%s,%s,0.001\n", $1, i, $2, $3, $4
}' suns.csv | "$PROGRAM" killed put suns - --replace
enough=$(($(wc -c < killed/site.db) + 20000))

# On a busy machine, it may still get to its end first. That shows nothing, so it's run again.
for _ in 1 2 3 4 5; do
  rm -f killed/results.db
  STET_CORES=1 "$PROGRAM" killed search --min-shade 4 > partial 2> /dev/null &
  search=$!
  for _ in $(seq 30000); do
    [ -f killed/results.db ] && [ "$(wc -c < killed/results.db)" -gt $enough ] && break
    sleep 0.001
  done
  kill -9 $search 2> /dev/null || true
  status=0
  wait $search 2> /dev/null || status=$?
  [ -s partial ] || break
done
[ $status = 137 ] || fail "the search ended with $status before it could be killed"
expect_resumed killed

# So does one whose file can't grow, as on a full disk. It cuts off the batch that didn't fit.
status=0
(
  trap '' XFSZ
  ulimit -f $(($(wc -c < full/site.db) / 512 + 40))
  exec "$PROGRAM" full search --min-shade 4 > partial 2> report
) || status=$?
[ $status = 3 ] && [ ! -s partial ] || fail "a search that couldn't save ended with $status"
expect_resumed full
! grep damaged report || fail "half of a batch was left in the file"

# Of two searches at once, one does the tracing and the other reuses it.
"$PROGRAM" shared search --min-shade 4 > one 2> one_report &
search=$!
"$PROGRAM" shared search --min-shade 4 > two 2> two_report
wait $search
[ "$(cat one_report two_report | grep -c '^Shade traced: 0 ')" = 1 ] || fail "both traced"
cmp expected one
cmp expected two
