#!/bin/sh
# `balance` has to be quick whatever the order of the reaches, and with a few gauges offline.
# This tries ditches, side channels, forks and a lake.
set -eu
. "$(dirname "$0")/networks.lib"

# A run takes a second or so, and one that was quadratic would take minutes.
seconds=20

echo "a river whose creeks have ditches"
network 20000 'for (i = 0; i < n; i++) {
  gauged("main" i, "j" i, "j" (i + 1)); gauged("head" i, "s" i, "f" i)
  ungauged("creek" i, "f" i, "j" i); ungauged("ditch" i, "f" i, "field" i)
  row("main" i, "head" i, 20, "part"); if (i) row("main" i, "main" (i - 1), 10, "all")
}' > rows
expect_balance < rows
expect_balance --within 20 < rows

echo "two channels, with a cut from one to the other at each junction"
network 20000 'for (i = 0; i < n; i++) {
  gauged("a" i, "a" i, "a" (i + 1)); gauged("b" i, "b" i, "b" (i + 1)); ungauged("cut" i, "a" i, "b" i)
  if (i) { row("a" i, "a" (i - 1), 10, "part"); row("b" i, "b" (i - 1), 10, "all"); row("b" i, "a" (i - 1), 20, "part") }
}' > rows
expect_balance < rows
expect_balance --within 100 < rows

echo "a basin in which one junction in 20 has a ditch"
network 200000 'for (i = 1; i <= n; i++) {
  gauged_if("r" i, "j" i, "j" (i - 1 - below(i < 9 ? i : 9)), below(10) < 3)
  if (!below(20)) gauged_if("ditch" i, "j" i, "field" i, below(10) < 3)
}'
agreed_balance > /dev/null
agreed_balance --within 100 > /dev/null

echo "a basin in which 3 junctions in 10 fork"
network 50000 'for (i = 1; i <= n; i++) for (arm = below(10) < 3; arm >= 0; arm--)
  gauged_if("r" i "." arm, "j" i, "j" (i - 1 - below(i < 100 ? i : 100)), below(10) < 3)'
agreed_balance --within 100 > /dev/null

echo "a river whose creeks split, and an offline gauge on another river"
network 25000 'for (i = 0; i < n; i++) {
  gauged("main" i, "j" i, "j" (i + 1)); gauged("left" i, "s" i, "j" i); ungauged("right" i, "s" i, "j" (i + 1))
  row("main" i, "left" i, 10, "all"); if (i) row("main" i, "main" (i - 1), 10, "all")
}
gauged("far", "a", "b"); offline("far")' > rows
expect_balance --offline offline.csv < rows
expect_balance --offline offline.csv --within 20 < rows

echo "a river whose ditches rejoin it, with every 20th creek offline"
network 50000 'for (i = 0; i < n; i++) {
  gauged("main" i, "j" i, "j" (i + 1)); gauged("head" i, "s" i, "f" i)
  gauged("creek" i, "f" i, "j" i); gauged("ditch" i, "f" i, "j" (i + 1))
  if (i % 20) { row("creek" i, "head" i, 10, "part"); row("main" i, "creek" i, 10, "all") }
  else { offline("creek" i); row("main" i, "head" i, 20, "part") }
  row("ditch" i, "head" i, 10, "part")
  if (i) { row("main" i, "main" (i - 1), 10, "all"); row("main" i, "ditch" (i - 1), 10, "all") }
}' > rows
expect_balance --offline offline.csv < rows
expect_balance --offline offline.csv --within 20 < rows

echo "a river with pipes from one lake, of which every 20th is offline"
network 100000 'for (i = 0; i < n; i++) {
  gauged("main" i, "j" i, "j" (i + 1)); gauged("pipe" i, "lake", "j" i)
  if (i % 20) row("main" i, "pipe" i, 10, "all"); else offline("pipe" i)
  if (i) row("main" i, "main" (i - 1), 10, "all")
}' > rows
expect_balance --offline offline.csv < rows
expect_balance --offline offline.csv --within 20 < rows
