#!/bin/sh
# `balance` has to be quick on rivers of random shapes, whatever the order of the reaches.
set -eu
. "$(dirname "$0")/networks.lib"

for seed in 1 2 3 4 5 6 7 8; do
  echo "a river of random sections, from seed $seed"
  network 80000 "seed = $seed * 104729; $sections"
  expect_quick
  expect_quick --within 100
done
