#!/bin/sh
# Tests the output and exit codes of the built program, $PROGRAM. It runs in an empty folder.
set -eu

printf 'reach,from,to,length\nlong,a,b,7\nshort,a,b,3\nmouth,b,sea,5\nhead,top,a,1\n' > reaches.csv
printf 'gauge,reach,offset\nweir,head,1\nbelow,mouth,0.5\n' > gauges.csv
"$PROGRAM" --reaches reaches.csv --gauges gauges.csv upstream mouth 1 > out
printf 'gauge,reach,offset,distance\nweir,head,1,8\n' | diff - out

echo 'pump,sea,b,1' >> reaches.csv
code=0
"$PROGRAM" --reaches reaches.csv --gauges gauges.csv upstream mouth 1 > out 2>&1 || code=$?
test "$code" = 1
echo 'river: reaches.csv: line 6: water would flow in a circle through pump -> mouth' | diff - out
