#!/bin/sh
# Runs the built program, $PROGRAM, in an empty folder.
set -e

printf 'station,interval,since\navon,15m,2027-01-01T00:00:00Z\n' > stations.csv
"$PROGRAM" --stations stations.csv
