#!/bin/sh
# Runs the built program on large networks. Each run takes about a second, and would take many
# minutes if loading or querying were quadratic.
set -eu

n=100000
river() { timeout 60 "$PROGRAM" --reaches reaches.csv --gauges gauges.csv "$@"; }

# Prints a chain of n braids. Each has a direct channel of length 3, and a shorter one of two
# reaches. The first argument is the stride by which the rows are scrambled.
braids() {
  awk -v n=$n -v stride="$1" 'BEGIN {
    print "reach,from,to,length"
    for (k = 0; k < 3 * n; k++) {
      row = (k * stride) % (3 * n); i = row % n
      if (row < n) print "main" i ",j" (i + 1) ",j" i ",3"
      else if (row < 2 * n) print "upper" i ",j" (i + 1) ",side" i ",1"
      else print "lower" i ",side" i ",j" i ",1"
    }
    print "mouth,j0,sea,1"
  }'
}

awk -v n=$n 'BEGIN {
  print "gauge,reach,offset" > "gauges.csv"
  print "gauge,reach,offset,distance" > "expected"
  for (i = 0; i < n; i++) {
    print "g" i ",main" i ",1" > "gauges.csv"
    print "g" i ",main" i ",1," (2 * i + 2) > "expected"
  }
}'
for stride in 1 $((3 * n - 1)) 104729; do
  braids $stride > reaches.csv
  river upstream mouth 0 > out
  cmp expected out
done

# A query with a limit pays only for what's within it.
awk -v n=$n 'BEGIN {
  print "query,reach,offset,within" > "queries.csv"
  print "query,gauge,reach,offset,distance" > "expected"
  for (i = 1; i < n; i++) {
    print "q" i ",upper" (i - 1) ",0,3" > "queries.csv"
    print "q" i ",g" i ",main" i ",1,2" > "expected"
  }
}'
river batch queries.csv > out
cmp expected out

# A circle as long as the river is named in full.
awk -v n=$n 'BEGIN {
  print "reach,from,to,length" > "reaches.csv"
  printf "river: reaches.csv: line %d: water would flow in a circle through pump", n + 2 > "expected"
  for (i = 0; i < n; i++) {
    print "r" i ",j" i ",j" (i + 1) ",1" > "reaches.csv"
    printf " -> r%d", i > "expected"
  }
  print "pump,j" n ",j0,1" > "reaches.csv"
  print "" > "expected"
}'
code=0
river upstream r0 0 > out 2>&1 || code=$?
test "$code" = 1
cmp expected out

# One reach has all the gauges, which are added from the top down.
printf 'reach,from,to,length\nr,a,b,%d\n' $n > reaches.csv
awk -v n=$n 'BEGIN {
  print "gauge,reach,offset" > "gauges.csv"
  print "query,reach,offset,within" > "queries.csv"
  print "query,gauge,reach,offset,distance" > "expected"
  for (i = n; i > 0; i--) {
    print "g" i ",r," i > "gauges.csv"
    print "q" i ",r," i ",0" > "queries.csv"
    print "q" i ",g" i ",r," i ",0" > "expected"
  }
}'
river batch queries.csv > out
cmp expected out
