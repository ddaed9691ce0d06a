#!/bin/sh
# Runs the built program, $PROGRAM, in an empty folder.
set -e

printf 'station,interval,since\navon,15m,2020-01-01T00:00:00Z\n' > stations.csv
"$PROGRAM" gaps --stations stations.csv --data data > out
grep -q "^avon,2020-01-01T00:00:00Z,.*,open$" out
