#!/bin/sh
# Loading has to be quick, whatever a network's shape and the order of its rows. This loads a long
# river with each kind of side channel, in each order, and then again with all the flows reversed.
# A load takes a fraction of a second, and one that was quadratic would pass the time limit.
set -eu
export LC_ALL=C

size=${1:-80000}
limit=8

# Prints a network of about `size` reaches. The main stem runs from junction n down to 0, and each
# junction has side channels of the given kind.
network() {
  awk -v size="$size" -v kind="$1" -v order="$2" -v mirrored="$3" '
    function below(k) { seed = (seed ? seed : 1) * 48271 % 2147483647; return seed % k }
    function reach(from, to) { row[++rows] = mirrored ? to "," from : from "," to }
    function stem(i) { reach(i, i - 1) }
    function sides(i) {
      if (kind == "delta") reach(i, "sea")
      if (kind == "wide_braids") reach(i, i > 2000 ? i - 2000 : 0)
      if (kind == "any_braids") reach(i, below(i))
      if (kind == "lake") { reach("lake", "outlet" i); reach(i, "lake") }
      if (kind == "springs") { reach("spring" i, below(i)); reach("spring" i, i) }
      if (kind == "twin") { reach("twin" i, "twin" (i - 1)); reach(i, "twin" int(i / 2)) }

      # A canal beside the stem, whose top is also drained to the mouth, and whose bottom is also
      # fed from the source. All of the river is then above or below its middle reach.
      if (kind == "canals") {
        reach("top" i, 0); reach(i, "top" i)
        reach(n, "bottom" i); reach("bottom" i, i - 1)
        reach("top" i, "bottom" i)
      }
    }
    BEGIN {
      n = int(size / (kind == "canals" ? 6 : kind ~ /lake|springs|twin/ ? 3 : 2))
      if (order ~ /stem_first/) for (i = 1; i <= n; i++) stem(i)
      for (i = 1; i <= n; i++) {
        if (order ~ /stem_then_side/) stem(i)
        sides(i)
        if (order ~ /side_then_stem|scrambled/) stem(i)
      }
      if (order ~ /stem_last/) for (i = 1; i <= n; i++) stem(i)

      print "reach,from,to,length"
      for (k = rows; k > 0; k--) {
        pick = order == "scrambled" ? 1 + below(k) : order ~ /backward/ ? k : rows + 1 - k
        print "r" k "," row[pick] ",1"
        if (order == "scrambled") row[pick] = row[k]
      }
    }'
}

printf 'gauge,reach,offset\ng,r1,1\n' > gauges.csv
printf 'gauge,reach,offset,distance\ng,r1,1,1\n' > expected
failed=0
for kind in delta wide_braids any_braids lake springs twin canals; do
  for order in stem_first stem_last stem_then_side side_then_stem scrambled \
      backward_stem_first backward_stem_last backward_stem_then_side backward_side_then_stem; do
    for mirrored in 0 1; do
      network $kind $order $mirrored > reaches.csv
      timeout $limit "$PROGRAM" --reaches reaches.csv --gauges gauges.csv upstream r1 0 > out &&
        cmp expected out || { echo "failed: $kind, $order, mirrored=$mirrored"; failed=1; }
    done
  done
done
exit $failed
