#!/bin/sh
# Tests README.md's recipe for gains, on the example river.
set -eu
export LC_ALL=C

project=$(dirname "$0")/..
cp -R "$project/example" .

# Takes the lines of the flows and of the offline file, and the gains that they should give.
expect_gains() {
  printf "$1" > flows.csv
  printf "$2" > offline.csv
  "$PROGRAM" --reaches example/reaches.csv --gauges example/gauges.csv --offline offline.csv \
    balance > balance.csv
  awk -f example/gains.awk -v offline=offline.csv flows.csv balance.csv > gains
  found=$(sort gains | paste -s -d, -)
  test "$found" = "$3" || { printf '%s\n' "$1 with $2 gave $found, and not $3"; exit 1; }
}

expect_gains 'gauge,flow\nweir,12\nmill,5\nbridge,12.8\n' 'gauge\n' 'bridge 0.8,mill unknown,weir 12'
expect_gains 'gauge,flow\nmill,5\nbridge,12.8\n' 'gauge\n' 'bridge unknown,mill unknown'
expect_gains 'gauge,flow\nweir,\nmill,5\nbridge,12.8\n' 'gauge\n' 'bridge unknown,mill unknown,weir unknown'
expect_gains 'gauge,flow\nweir,0\nmill,5\nbridge,12.8\n' 'gauge\n' 'bridge 12.8,mill unknown,weir 0'
expect_gains 'gauge,flow\nweir,12\nmill,5\nbridge,12.8\n' 'gauge\nbridge\n' 'bridge unknown,mill unknown,weir 12'
