#!/bin/sh
# Runs the built program on large basins, with tributaries and with braids whose channels cross,
# and compares its answers with distances that awk works out. Each run takes a second or two, and
# would take many minutes if loading or querying were quadratic.
set -eu
export LC_ALL=C

n=100000
river() { timeout 60 "$PROGRAM" --reaches reaches.csv --gauges gauges.csv "$@"; }

# Each shape prints its reaches as FROM TO LENGTH, with its junctions numbered from the mouth, 0,
# and in order of FROM. The random numbers are the same in every awk.
random='function below(k) { seed = (seed ? seed : 1) * 48271 % 2147483647; return seed % k }'

# A tree, in which each junction drains to one of the 200 just below it.
tributaries() {
  awk -v n=$n "$random"' BEGIN {
    for (i = 1; i <= n; i++) { to = i - 1 - below(i < 200 ? i : 200); print i, to, 1 + below(99) }
  }'
}

# Five channels side by side, each of which spills into its neighbors at every junction.
crossing_braids() {
  awk -v n=$n "$random"' BEGIN {
    for (i = 1; i <= 5; i++) print i, 0, 1
    for (i = 6; i <= n / 2; i++) {
      channel = (i - 1) % 5
      if (channel > 0) print i, i - 6, 1 + below(99)
      print i, i - 5, 1 + below(99)
      if (channel < 4) print i, i - 4, 1 + below(99)
    }
  }'
}

# A channel of short reaches with long meanders that skip some of them, and a tributary at every
# junction. The way with the fewest reaches is never the shortest.
meanders() {
  awk -v n=$n 'BEGIN {
    for (i = 2; i <= n; i += 2) {
      print i - 1, i - 2, 5
      print i, i - 2, 1
      if (i >= 6) print i, i - 6, 1000
    }
  }'
}

# Writes the reaches in order from the mouth, a gauge on each, and the answer for the mouth.
survey() {
  awk 'BEGIN { print "gauge,reach,offset" > "gauges.csv"; far[0] = 1 }
    {
      print "r" NR ",j" $1 ",j" $2 "," $3 > "rows"
      offset = NR % ($3 + 1)
      print "g" NR ",r" NR "," offset > "gauges.csv"
      print "g" NR ",r" NR "," offset "," (far[$2] + offset)
      if (!($1 in far) || far[$2] + $3 < far[$1]) far[$1] = far[$2] + $3
    }
    END { print "mouth,j0,sea,1" > "rows" }' | sort -t, -k4,4n -k1,1 > answer
}

from_the_mouth() { cat rows; }
from_the_top() { awk '{ row[NR] = $0 } END { for (i = NR; i > 0; i--) print row[i] }' rows; }
scrambled() { awk "$random"' { print below(2147483647), $0 }' rows | sort -n | cut -d' ' -f2; }

for shape in tributaries crossing_braids meanders; do
  $shape | survey
  { echo gauge,reach,offset,distance; cat answer; } > expected
  test "$(wc -l < answer)" -ge $n
  for order in from_the_mouth from_the_top scrambled; do
    echo "$shape, $order"
    { echo reach,from,to,length; $order; } > reaches.csv
    river upstream mouth 0 > out
    cmp expected out
  done

  # The limit is the distance of the middle gauge.
  limit=$(awk -F, -v n=$n 'NR == n / 2 { print $4 }' answer)
  river upstream mouth 0 --within "$limit" > out
  awk -F, -v limit="$limit" 'NR == 1 || $4 <= limit' expected | cmp - out

  # A pump from the sea to the top is refused, and the reaches that are named form a circle.
  top=$(tail -n 2 rows | head -n 1 | cut -d, -f2)
  echo "pump,sea,$top,1" >> reaches.csv
  code=0
  river upstream mouth 0 > out 2> error || code=$?
  test "$code" = 1
  test ! -s out
  sed 's/.*: water would flow in a circle through //' error | tr ' ' '\n' | grep -vx -e '->' > circle
  test "$(head -n 1 circle)" = pump
  awk -F, -v at=sea '
    NR == FNR { from[$1] = $2; to[$1] = $3; next }
    from[$1] != at || seen[$1]++ { at = "lost"; exit }
    { at = to[$1] }
    END { exit at != "sea" }' reaches.csv circle
done

# A channel that spills again and again into a shorter one beside it, with the crossings listed last.
echo ladder
k=$((n / 2))
awk -v k=$k 'BEGIN {
  print "reach,from,to,length"
  for (i = 0; i < 2 * k; i++) print "long" i ",a" i ",a" (i + 1) ",1"
  for (i = 0; i < k; i++) print "short" i ",b" i ",b" (i + 1) ",1"
  print "source,spring,lake,1\nhead,lake,a0,1"
  for (i = 0; i < k; i++) print "crossing" i ",a" (2 * i) ",b" (i + 1) ",1"
}' > reaches.csv
printf 'gauge,reach,offset\ntop,head,0\n' > gauges.csv
river upstream short$((k - 1)) 0 > out
printf 'gauge,reach,offset,distance\ntop,head,0,%d\n' $k | cmp - out

# A river that's listed from its mouth up, and has a channel to the sea at every junction.
echo delta
awk -v n=$n 'BEGIN {
  print "reach,from,to,length"
  for (i = 1; i <= n; i++) print "spill" i ",j" i ",sea,1\nmain" i ",j" i ",j" (i - 1) ",1"
}' > reaches.csv
printf 'gauge,reach,offset\ntop,main%d,1\n' $n > gauges.csv
river upstream main1 0 > out
printf 'gauge,reach,offset,distance\ntop,main%d,1,%d\n' $n $n | cmp - out
