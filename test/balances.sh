#!/bin/sh
# `balance` has to be quick whatever the order of the reaches, and with a few gauges offline. This runs
# it on each network as listed, reversed and shuffled. A run takes a second or so, and one that was
# quadratic would take minutes.
set -eu
export LC_ALL=C

seconds=20

# Takes a size n and an awk program, which describes a network by calling `reach`, `gauged` and
# `offline`, and may give its balance by calling `row`. Each reach has length 10, and each gauge is at
# offset 5.
network() {
  : > rows
  awk -v n="$1" -v OFS=, '
    function below(k) { seed = (seed ? seed : 1) * 48271 % 2147483647; return seed % k }
    function reach(name, from, to, has_gauge) {
      line[++lines] = name "," from "," to ",10"
      if (has_gauge) print name, name, 5 > "gauges.csv"
    }
    function gauged(name, from, to) { reach(name, from, to, 1) }
    function offline(name) { print name > "offline.csv" }
    function row(query, name, distance, share) { print query, name, name, 5, distance, share > "rows" }
    BEGIN {
      print "gauge,reach,offset" > "gauges.csv"; offline("gauge")
      '"$2"'
      line[0] = "reach,from,to,length"
      for (k = 0; k <= lines; k++) print line[k] > "listed.csv"
      for (k = 0; k <= lines; k++) print line[k ? lines + 1 - k : 0] > "reversed.csv"
      print line[0] > "shuffled.csv"
      for (k = lines; k > 0; k--) { pick = 1 + below(k); print line[pick] > "shuffled.csv"; line[pick] = line[k] }
    }'
}

# Takes the options for `balance`. Every order has to give the rows of the network, or if it has
# none, the same rows as the first order does.
expect_quick() {
  sort -t, -k1,1 -k5,5n -k2,2 rows > expected
  for order in listed reversed shuffled; do
    timeout $seconds "$PROGRAM" --reaches $order.csv --gauges gauges.csv balance "$@" > out ||
      { echo "failed or crawled: $order $*"; exit 1; }
    test -s expected || tail -n +2 out > expected
    tail -n +2 out | cmp expected -
  done
}

echo "a river whose creeks have ditches"
network 20000 'for (i = 0; i < n; i++) {
  gauged("main" i, "j" i, "j" (i + 1)); gauged("head" i, "s" i, "f" i)
  reach("creek" i, "f" i, "j" i); reach("ditch" i, "f" i, "field" i)
  row("main" i, "head" i, 20, "part"); if (i) row("main" i, "main" (i - 1), 10, "all")
}'
expect_quick
expect_quick --within 20

echo "two channels, with a cut from one to the other at each junction"
network 20000 'for (i = 0; i < n; i++) {
  gauged("a" i, "a" i, "a" (i + 1)); gauged("b" i, "b" i, "b" (i + 1)); reach("cut" i, "a" i, "b" i)
  if (i) { row("a" i, "a" (i - 1), 10, "part"); row("b" i, "b" (i - 1), 10, "all"); row("b" i, "a" (i - 1), 20, "part") }
}'
expect_quick
expect_quick --within 100

echo "a basin in which one junction in 20 has a ditch"
network 200000 'for (i = 1; i <= n; i++) {
  reach("r" i, "j" i, "j" (i - 1 - below(i < 9 ? i : 9)), below(10) < 3)
  if (!below(20)) reach("ditch" i, "j" i, "field" i, below(10) < 3)
}'
expect_quick
expect_quick --within 100

echo "a basin in which 3 junctions in 10 fork"
network 50000 'for (i = 1; i <= n; i++) for (arm = below(10) < 3; arm >= 0; arm--)
  reach("r" i "." arm, "j" i, "j" (i - 1 - below(i < 100 ? i : 100)), below(10) < 3)'
expect_quick --within 100

echo "a river whose creeks split, and an offline gauge on another river"
network 25000 'for (i = 0; i < n; i++) {
  gauged("main" i, "j" i, "j" (i + 1)); gauged("left" i, "s" i, "j" i); reach("right" i, "s" i, "j" (i + 1))
  row("main" i, "left" i, 10, "all"); if (i) row("main" i, "main" (i - 1), 10, "all")
}
gauged("far", "a", "b"); offline("far")'
expect_quick --offline offline.csv
expect_quick --offline offline.csv --within 20

echo "a river whose ditches rejoin it, with every 20th creek offline"
network 50000 'for (i = 0; i < n; i++) {
  gauged("main" i, "j" i, "j" (i + 1)); gauged("head" i, "s" i, "f" i)
  gauged("creek" i, "f" i, "j" i); gauged("ditch" i, "f" i, "j" (i + 1))
  if (i % 20) { row("creek" i, "head" i, 10, "part"); row("main" i, "creek" i, 10, "all") }
  else { offline("creek" i); row("main" i, "head" i, 20, "part") }
  row("ditch" i, "head" i, 10, "part")
  if (i) { row("main" i, "main" (i - 1), 10, "all"); row("main" i, "ditch" (i - 1), 10, "all") }
}'
expect_quick --offline offline.csv
expect_quick --offline offline.csv --within 20

echo "a river with pipes from one lake, of which every 20th is offline"
network 100000 'for (i = 0; i < n; i++) {
  gauged("main" i, "j" i, "j" (i + 1)); gauged("pipe" i, "lake", "j" i)
  if (i % 20) row("main" i, "pipe" i, 10, "all"); else offline("pipe" i)
  if (i) row("main" i, "main" (i - 1), 10, "all")
}'
expect_quick --offline offline.csv
expect_quick --offline offline.csv --within 20

# Rivers of several channels, made by repeating a random section. Every reach from one section to the
# next is gauged, so no balance depends on more than a section or two. The channels have different
# numbers of junctions, some have long heads or tails, and some meet a lake or the sea.
sections='
  channels = 2 + below(4)
  for (c = 0; c < channels; c++) { pace[c] = 1 + below(3); ends[c] = below(4) }
  for (cuts = 0; cuts < channels + 3; cuts++) {
    from[cuts] = below(channels - 1); to[cuts] = from[cuts] + 1 + below(channels - 1 - from[cuts])
    kind[cuts] = below(8); has_gauge[cuts] = !below(3)
  }
  for (i = 0; lines < n; i++) {
    for (c = 0; c < channels; c++) for (k = 0; k < pace[c]; k++)
      gauged("r" c "." i "." k, c "." i "." k, k + 1 < pace[c] ? c "." i "." (k + 1) : c "." (i + 1) ".0")
    for (k = 0; k < cuts; k++) {
      name = "cut" k "." i; top = from[k] "." i ".0"; foot = to[k] "." i ".0"
      if (kind[k] == 0) reach(name, top, "sea", has_gauge[k])
      else if (kind[k] == 1) gauged(name, "lake", foot)
      else if (kind[k] == 2) {
        gauged(name, "spring" name, "fork" name)
        reach("left" name, "fork" name, foot); reach("right" name, "fork" name, "field" name, has_gauge[k])
      } else reach(name, top, foot, has_gauge[k])
    }
  }
  for (c = 0; c < channels; c++) for (k = 0; k < n / 4; k++) {
    if (ends[c] == 0) gauged("head" c "." k, "h" c "." (k + 1), k ? "h" c "." k : c ".0.0")
    if (ends[c] == 1) gauged("tail" c "." k, k ? "t" c "." k : c "." i ".0", "t" c "." (k + 1))
  }'
for seed in 1 2 3 4 5 6 7 8; do
  echo "a river of random sections, from seed $seed"
  network 80000 "seed = $seed * 104729; $sections"
  expect_quick
  expect_quick --within 100
done

# The same, with springs that feed two sections, and with pipes from the lake. An offline gauge on
# another river can't change an answer, and one in 20 on this river only changes those near it.
sides='
  for (k = 0; k < i; k++) {
    gauged("left" k, "s" k, "0." k ".0"); reach("right" k, "s" k, "0." (k + 1) ".0")
    gauged("pipe" k, "lake", (channels - 1) "." k ".0")
  }
  gauged("far", "a", "b"); offline("far")'
for seed in 9 10 11 12; do
  echo "a river of random sections with gauges offline, from seed $seed"
  network 60000 "seed = $seed * 104729; $sections $sides"
  expect_quick
  cp expected rows
  expect_quick --offline offline.csv

  : > rows
  awk -F, 'NR == 1 || (k = (k ? k : 1) * 48271 % 2147483647) % 20 == 0 { print $1 }' gauges.csv > offline.csv
  expect_quick --offline offline.csv
  expect_quick --offline offline.csv --within 100
done
