#!/bin/sh
# Tries the built program, $PROGRAM, on a real disk. It runs in an empty folder.
set -eu

printf 'name,x,y,z,hours\nnoon,0.000000,-1.000000,1.000000,4.000\n' > suns.csv
"$PROGRAM" garden put suns suns.csv
"$PROGRAM" garden list suns | diff suns.csv -
