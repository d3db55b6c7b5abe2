#!/bin/sh
# Runs the built program on a large GIS export, with long decimals and many mouths. Each run takes
# about a second, and would take many minutes if rounding or checking the mouths were quadratic.
set -eu
. "$(dirname "$0")/networks.lib"

n=${1:-100000}
seconds=60

# Expects a query to print no answers, and just the complaints that are in the file `expected`.
expect_complaints() {
  expect_refusal --mouths mouths.csv upstream main1 0
  cmp expected error
}

# A main stem with a side channel to a bay at every junction. Each length rounds up to 2, and each
# gauge is at the very top of its reach.
network "$n" 'print "junction\nj0" > "mouths.csv"
print "gauge,reach,offset,distance"
for (i = 1; i <= n; i++) {
  reach("main" i, "j" i, "j" (i - 1), "1.9999995" i); gauge("g" i, "main" i, "1.9999995" i)
  reach("side" i, "j" i, "bay" i, "1.23456789012e+02")
  print "bay" i > "mouths.csv"
  print "g" i, "main" i, 2, 2 * i
}' > expected
expect_output upstream main1 0
expect_output --mouths mouths.csv upstream main1 0

# A number with a million digits goes by its seventh place.
{ printf 'long,main1,0.0000004'; head -c 1000000 /dev/zero | tr '\0' 9; echo; } >> gauges.csv
printf 'gauge,reach,offset,distance\nlong,main1,0,0\n' > expected
expect_output upstream main1 0 --within 0

# One slip on the main stem is found.
unlisted() {
  awk '{ print "river: mouths.csv: junction " $1 " is a dead end that isn\047t listed, and reach " $2 " flows to it" }'
}
sed 's/^main500,j500,j499,/main500,j500,J499,/' reaches.csv > slipped
mv slipped reaches.csv
echo J499 main500 | unlisted > expected
expect_complaints

# So is every bay that's left out, in order of name.
printf 'junction\nj0\nJ499\n' > mouths.csv
awk -v n="$n" 'BEGIN { for (i = 1; i <= n; i++) print "bay" i, "side" i }' | sort | unlisted > expected
expect_complaints
