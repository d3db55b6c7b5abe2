#!/bin/sh
# `balance` has to be quick whatever the order of the reaches, and with a few gauges offline.
# This tries random shapes.
set -eu
. "$(dirname "$0")/networks.lib"

# Rivers of several channels, made by repeating a random section. Every reach from one section to the
# next is gauged, so no balance depends on more than a section or two. The channels have different
# numbers of junctions, some have long heads or tails, and some meet a lake or the sea.
sections='
  channels = 2 + below(4)
  for (c = 0; c < channels; c++) { pace[c] = 1 + below(3); ends[c] = below(4) }
  for (cuts = 0; cuts < channels + 3; cuts++) {
    from[cuts] = below(channels - 1); to[cuts] = from[cuts] + 1 + below(channels - 1 - from[cuts])
    kind[cuts] = below(8); has_gauge[cuts] = !below(3)
  }
  for (i = 0; lines < n; i++) {
    for (c = 0; c < channels; c++) for (k = 0; k < pace[c]; k++)
      gauged("r" c "." i "." k, c "." i "." k, k + 1 < pace[c] ? c "." i "." (k + 1) : c "." (i + 1) ".0")
    for (k = 0; k < cuts; k++) {
      name = "cut" k "." i; top = from[k] "." i ".0"; foot = to[k] "." i ".0"
      if (kind[k] == 0) reach(name, top, "sea", has_gauge[k])
      else if (kind[k] == 1) gauged(name, "lake", foot)
      else if (kind[k] == 2) {
        gauged(name, "spring" name, "fork" name)
        reach("left" name, "fork" name, foot); reach("right" name, "fork" name, "field" name, has_gauge[k])
      } else reach(name, top, foot, has_gauge[k])
    }
  }
  for (c = 0; c < channels; c++) for (k = 0; k < n / 4; k++) {
    if (ends[c] == 0) gauged("head" c "." k, "h" c "." (k + 1), k ? "h" c "." k : c ".0.0")
    if (ends[c] == 1) gauged("tail" c "." k, k ? "t" c "." k : c "." i ".0", "t" c "." (k + 1))
  }'
for seed in 1 2 3 4 5 6 7 8; do
  echo "a river of random sections, from seed $seed"
  network 80000 "seed = $seed * 104729; $sections"
  expect_quick
  expect_quick --within 100
done

# The same, with springs that feed two sections, and with pipes from the lake. An offline gauge on
# another river can't change an answer, and one in 20 on this river only changes those near it.
sides='
  for (k = 0; k < i; k++) {
    gauged("left" k, "s" k, "0." k ".0"); reach("right" k, "s" k, "0." (k + 1) ".0")
    gauged("pipe" k, "lake", (channels - 1) "." k ".0")
  }
  gauged("far", "a", "b"); offline("far")'
for seed in 9 10 11 12; do
  echo "a river of random sections with gauges offline, from seed $seed"
  network 60000 "seed = $seed * 104729; $sections $sides"
  expect_quick
  cp expected rows
  expect_quick --offline offline.csv

  : > rows
  awk -F, 'NR == 1 || (k = (k ? k : 1) * 48271 % 2147483647) % 20 == 0 { print $1 }' gauges.csv > offline.csv
  expect_quick --offline offline.csv
  expect_quick --offline offline.csv --within 100
done
