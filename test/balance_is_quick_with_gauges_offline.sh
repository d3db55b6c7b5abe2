#!/bin/sh
# `balance` has to be quick on rivers of random shapes, with a few gauges offline.
set -eu
. "$(dirname "$0")/networks.lib"

# A run takes a second or so, and one that was quadratic would take minutes.
seconds=20

# Each also has springs that feed two sections, and pipes from the lake. An offline gauge on
# another river can't change an answer, and one in 20 on this river only changes those near it.
sides='
  for (k = 0; k < i; k++) {
    gauged("left" k, "s" k, "0." k ".0"); ungauged("right" k, "s" k, "0." (k + 1) ".0")
    gauged("pipe" k, "lake", (channels - 1) "." k ".0")
  }
  gauged("far", "a", "b"); offline("far")'
for seed in 9 10 11 12; do
  echo "a river of random sections with gauges offline, from seed $seed"
  network 60000 "seed = $seed * 104729; $sections $sides"
  agreed_balance > all_working
  expect_balance --offline offline.csv < all_working

  awk -F, "$random"' NR == 1 || !below(20) { print $1 }' gauges.csv > offline.csv
  agreed_balance --offline offline.csv > /dev/null
  agreed_balance --offline offline.csv --within 100 > /dev/null
done
