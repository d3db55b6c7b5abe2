#!/bin/sh
# Runs the built program on a large GIS export, with long decimals and many mouths. Each run takes
# about a second, and would take many minutes if rounding or checking the mouths were quadratic.
set -eu
export LC_ALL=C

n=${1:-100000}
river() { timeout 60 "$PROGRAM" --reaches reaches.csv --gauges gauges.csv "$@"; }

# Expects a query to print no answers, and just the complaints that are in the file `expected`.
expect_refusal() {
  code=0
  river --mouths mouths.csv upstream main1 0 > out 2> error || code=$?
  test "$code" = 1
  test ! -s out
  cmp expected error
}

# A main stem with a side channel to a bay at every junction. Each length rounds up to 2, and each
# gauge is at the very top of its reach.
awk -v n="$n" 'BEGIN {
  print "reach,from,to,length" > "reaches.csv"
  print "gauge,reach,offset" > "gauges.csv"
  print "junction\nj0" > "mouths.csv"
  print "gauge,reach,offset,distance" > "expected"
  for (i = 1; i <= n; i++) {
    print "main" i ",j" i ",j" (i - 1) ",1.9999995" i > "reaches.csv"
    print "side" i ",j" i ",bay" i ",1.23456789012e+02" > "reaches.csv"
    print "g" i ",main" i ",1.9999995" i > "gauges.csv"
    print "bay" i > "mouths.csv"
    print "g" i ",main" i ",2," (2 * i) > "expected"
  }
}'
river upstream main1 0 > out
cmp expected out
river --mouths mouths.csv upstream main1 0 > out
cmp expected out

# A number with a million digits goes by its seventh place.
{ printf 'long,main1,0.0000004'; head -c 1000000 /dev/zero | tr '\0' 9; echo; } >> gauges.csv
river upstream main1 0 --within 0 > out
printf 'gauge,reach,offset,distance\nlong,main1,0,0\n' | cmp - out

# One slip on the main stem is found.
unlisted() {
  awk '{ print "river: mouths.csv: junction " $1 " is a dead end that isn\047t listed, and reach " $2 " flows to it" }'
}
sed 's/^main500,j500,j499,/main500,j500,J499,/' reaches.csv > slipped
mv slipped reaches.csv
echo J499 main500 | unlisted > expected
expect_refusal

# So is every bay that's left out, in order of name.
printf 'junction\nj0\nJ499\n' > mouths.csv
awk -v n="$n" 'BEGIN { for (i = 1; i <= n; i++) print "bay" i, "side" i }' | sort | unlisted > expected
expect_refusal
