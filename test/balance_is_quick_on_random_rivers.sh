#!/bin/sh
# `balance` has to be quick on rivers of random shapes, whatever the order of the reaches.
set -eu
. "$(dirname "$0")/networks.lib"

# A run takes a second or so, and one that was quadratic would take minutes.
seconds=20

for seed in 1 2 3 4 5 6 7 8; do
  echo "a river of random sections, from seed $seed"
  network 80000 "seed = $seed * 104729; $sections"
  agreed_balance > /dev/null
  agreed_balance --within 100 > /dev/null
done
