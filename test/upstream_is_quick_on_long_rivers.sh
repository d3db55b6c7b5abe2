#!/bin/sh
# Runs `upstream` and `batch` on long rivers. Each run takes about a second, and would take many
# minutes if loading or querying were quadratic.
set -eu
. "$(dirname "$0")/networks.lib"

n=100000
seconds=60

# Each braid has a direct channel of length 3, and a shorter one of two reaches.
echo "a chain of braids"
network $n 'print "gauge,reach,offset,distance"
for (i = 0; i < n; i++) {
  reach("main" i, "j" (i + 1), "j" i, 3); gauge("g" i, "main" i, 1)
  print "g" i, "main" i, 1, 2 * i + 2
}
for (i = 0; i < n; i++) reach("upper" i, "j" (i + 1), "side" i, 1)
for (i = 0; i < n; i++) reach("lower" i, "side" i, "j" i, 1)' > expected
for stride in 1 $((3 * n - 1)) 104729; do
  reorder strided $stride
  echo mouth,j0,sea,1 >> reaches.csv
  expect_output upstream mouth 0
done

echo "a query with a limit pays only for what's within it"
awk -v n=$n -v OFS=, 'BEGIN {
  print "query,reach,offset,within" > "queries.csv"
  print "query,gauge,reach,offset,distance"
  for (i = 1; i < n; i++) {
    print "q" i, "upper" (i - 1), 0, 3 > "queries.csv"
    print "q" i, "g" i, "main" i, 1, 2
  }
}' > expected
expect_output batch queries.csv

echo "a circle as long as the river is named in full"
network $n 'printf "river: reaches.csv: line %d: water would flow in a circle through pump", n + 2
for (i = 0; i < n; i++) { reach("r" i, "j" i, "j" (i + 1), 1); printf " -> r%d", i }
reach("pump", "j" n, "j0", 1); print ""' > expected
expect_refusal upstream r0 0
cmp expected error

echo "one reach has all the gauges, which are added from the top down"
network $n 'reach("r", "a", "b", n)
print "query,reach,offset,within" > "queries.csv"
print "query,gauge,reach,offset,distance"
for (i = n; i > 0; i--) {
  gauge("g" i, "r", i)
  print "q" i, "r", i, 0 > "queries.csv"
  print "q" i, "g" i, "r", i, 0
}' > expected
expect_output batch queries.csv
