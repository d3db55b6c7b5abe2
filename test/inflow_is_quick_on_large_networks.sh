#!/bin/sh
# Runs inflow queries and balances on large networks. Each run takes a second or two, and would take
# many minutes if it were quadratic.
set -eu
. "$(dirname "$0")/networks.lib"

n=100000
seconds=60

# Runs awk statements that print the rows of an answer.
rows() { awk -v n=$n -v OFS=, "BEGIN { $1 }"; }
balance_rows() { rows "$1" | in_balance_order; }

# Writes offline.csv, with the gauges whose names match a pattern.
take_offline() { awk -F, "NR == 1 || \$1 ~ /$1/ { print \$1 }" gauges.csv > offline.csv; }

echo "a chain of braids, with a gauge on every reach"
chain='for (i = 0; i < n; i++) {
  reach("main" i, "j" (i + 1), "j" i, 9); gauge("m" i, "main" i, 8)
  reach("upper" i, "j" (i + 1), "side" i, 2); gauge("u" i, "upper" i, 1)
  reach("lower" i, "side" i, "j" i, 2); gauge("l" i, "lower" i, 1)
}'
balance_rows 'for (i = 0; i < n; i++) {
  print "l" i, "u" i, "upper" i, 1, 2, "all"
  if (i > 0) for (k = 0; k < 2; k++) {
    print (k ? "m" : "u") (i - 1), "l" i, "lower" i, 1, 2, "part"
    print (k ? "m" : "u") (i - 1), "m" i, "main" i, 8, 9, "part"
  }
}' > whole
network $n "$chain"
for stride in 1 $((3 * n - 1)) 104729; do
  reorder strided $stride
  expect_rows balance < whole
  # With this limit, the main channels have no gauge, and are open all the way up.
  awk -F, '$5 <= 2' whole | expect_rows balance --within 2
done
expect_rows balance --within 1e9 < whole
expect_rows balance --within 1 < /dev/null

echo "a chain of braids, in each of which one channel has no gauge"
network $n 'for (i = 0; i < n; i++) {
  reach("left" i, "j" (i + 1), "j" i, 1); gauge("g" i, "left" i, 1)
  reach("right" i, "j" (i + 1), "j" i, 2)
}
reach("mouth", "j0", "sea", 1)'
echo "g$((n - 1)),left$((n - 1)),1,$((n + 1)),all" | expect_rows inflow mouth 0
echo "g49,left49,1,51,all" | expect_rows inflow mouth 0 --within 51

# Each spring feeds two ditches. Setting one ditch's gauge aside exposes the next spring's.
echo "a round of setting aside for each gauge"
network $n 'for (i = 0; i < n; i++) {
  reach("spring" i, "top" i, "fork" i, 1); gauge("s" i, "spring" i, 1)
  reach("left" i, "fork" i, "bend" i, 1); reach("right" i, "fork" i, "bend" (i + 1), 1)
  reach("ditch" (i + 1), "bend" (i + 1), "join", 1); gauge("d" i, "ditch" (i + 1), 1)
}
reach("ditch0", "bend0", "join", 1); reach("mouth", "join", "sea", 1)'
rows 'for (i = 0; i < n; i++) print "s" i, "spring" i, 1, 4, "all"' | sort -t, -k1,1 |
  expect_rows inflow mouth 0

# The creeks are listed first, so in rank they're all beside the top of the river.
echo "a river with a braided creek at every junction"
network $n 'for (i = 0; i < n; i++) {
  reach("head" i, "bog" i, "split" i, 1); gauge("h" i, "head" i, 1)
  reach("left" i, "split" i, "bend" i, 1); reach("right" i, "split" i, "fork" i, 1)
  reach("back" i, "bend" i, "fork" i, 1); gauge("b" i, "back" i, 1)
}
for (i = 0; i < n; i++) { reach("r" i, "j" i, "j" (i + 1), 10); gauge("g" i, "r" i, 10) }
for (i = 0; i < n; i++) reach("creek" i, "fork" i, "j" i, 1)'
balance_rows 'for (i = 0; i < n; i++) {
  print "b" i, "h" i, "head" i, 1, 2, "part"
  print "g" i, "h" i, "head" i, 1, 3, "all"
  if (i > 0) print "g" i, "g" (i - 1), "r" (i - 1), 10, 10, "all"
}' > whole
expect_rows balance < whole
awk -F, '$5 <= 5' whole | expect_rows balance --within 5

echo "a lake with many outlets, and many gauges at each of two addresses on its inlet"
network $n 'reach("inlet", "spring", "lake", 3)
for (i = 0; i < n; i++) {
  gauge("high" (n - 1 - i), "inlet", 2); gauge("low" (n - 1 - i), "inlet", 1)
  reach("sluice" i, "lake", "gate" i, 1); reach("canal" i, "gate" i, "sea", 1)
  gauge("c" i, "canal" i, 0)
}'
balance_rows 'for (i = 0; i < n; i++) {
  print "c" i, "low0", "inlet", 1, 3, "part"
  print "low" i, "high0", "inlet", 2, 1, "all"
}' | expect_rows balance

echo "that lake, with all the gauges at the lower address offline"
take_offline '^low|^high0$'
balance_rows 'for (i = 0; i < n; i++) print "c" i, "high1", "inlet", 2, 4, "part"' |
  expect_rows --offline offline.csv balance

echo "a chain of braids, with a gauge offline in each"
network $n "$chain"
take_offline '^l'
balance_rows 'for (i = 1; i < n; i++) for (k = 0; k < 2; k++) {
  print (k ? "m" : "u") (i - 1), "u" i, "upper" i, 1, 4, "part"
  print (k ? "m" : "u") (i - 1), "m" i, "main" i, 8, 9, "part"
}' > whole
expect_rows --offline offline.csv balance < whole
awk -F, '$5 <= 4' whole | expect_rows --offline offline.csv balance --within 4

# The weir at the top sets the dam aside, which exposes the pool. Only replacing every gauge finds that.
echo "a chain of braids that are all offline"
network $n "$chain"'
reach("mouth", "j0", "sea", 1); reach("head", "spring", "split", 1); gauge("weir", "head", 1)
reach("short", "split", "j" n, 1); reach("long1", "split", "mid", 1); reach("long2", "mid", "j" n, 1)
reach("creek", "bog", "mid", 1); gauge("dam", "long2", 1); gauge("pool", "creek", 1)'
take_offline '^[lmuw]'
echo "pool,creek,1,$((4 * n + 3)),all" | expect_rows --offline offline.csv inflow mouth 0

echo "a chain of braids, in each of which one channel has no gauge, and every other gauge is offline"
network $n 'for (i = 0; i < n; i++) {
  reach("left" i, "j" (i + 1), "j" i, 1); gauge("g" i, "left" i, 1)
  reach("right" i, "j" (i + 1), "j" i, 2)
}'
take_offline '[13579]$'
balance_rows 'for (i = 2; i < n; i += 2) print "g" (i - 2), "g" i, "left" i, 1, 2, "part"' |
  expect_rows --offline offline.csv balance --within 3

echo "a canal with many sluices to a drain, of which one in ten is offline"
network $n 'for (i = 0; i < n; i++) {
  reach("canal" i, "c" (i + 1), "c" i, 1); reach("drain" i, "d" (i + 1), "d" i, 1)
  reach("sluice" i, "c" (i + 1), "d" (i + 1), 1); gauge("g" i, "sluice" i, 1)
}'
take_offline '0$'
rows 'for (i = 0; i < n; i++) if (i % 10) print "g" i, "sluice" i, 1, i + 2, "all"' | sort -t, -k4,4n |
  expect_rows --offline offline.csv inflow drain0 0
