#!/bin/sh
# Loading has to be quick, whatever a network's shape and the order of its rows. This loads a long
# river with each kind of side channel, in each order, and then again with all the flows reversed.
# A load takes a fraction of a second, and one that was quadratic would pass the time limit.
set -eu
. "$(dirname "$0")/networks.lib"

size=${1:-80000}
seconds=8

# The main stem runs from junction `top` down to 0, and each junction has side channels of one kind.
# The reaches have no names yet.
channels='
  function channel(from, to) { if (mirrored) reach("", to, from, 1); else reach("", from, to, 1) }
  function stem(i) { channel(i, i - 1) }
  function sides(i) {
    if (kind == "delta") channel(i, "sea")
    if (kind == "wide_braids") channel(i, i > 2000 ? i - 2000 : 0)
    if (kind == "any_braids") channel(i, below(i))
    if (kind == "lake") { channel("lake", "outlet" i); channel(i, "lake") }
    if (kind == "springs") { channel("spring" i, below(i)); channel("spring" i, i) }
    if (kind == "twin") { channel("twin" i, "twin" (i - 1)); channel(i, "twin" int(i / 2)) }

    # A canal beside the stem, whose top is also drained to the mouth, and whose bottom is also
    # fed from the source. All of the river is then above or below its middle reach.
    if (kind == "canals") {
      channel("top" i, 0); channel(i, "top" i)
      channel(top, "bottom" i); channel("bottom" i, i - 1)
      channel("top" i, "bottom" i)
    }
  }'

# About n reaches, where `layout` says where the stem is listed among the side channels.
stem_and_sides='
  top = int(n / (kind == "canals" ? 6 : kind ~ /lake|springs|twin/ ? 3 : 2))
  if (layout == "stem_first") for (i = 1; i <= top; i++) stem(i)
  for (i = 1; i <= top; i++) {
    if (layout == "stem_then_side") stem(i)
    sides(i)
    if (layout == "side_then_stem") stem(i)
  }
  if (layout == "stem_last") for (i = 1; i <= top; i++) stem(i)
  gauge("g", "r1", 1)'

# Names the reaches from the last row up, so that the gauge is on the one that's loaded last.
name_reaches() {
  awk -v lines="$(wc -l < reaches.csv)" '{ print (NR > 1 ? "r" (lines + 1 - NR) : "") $0 }' reaches.csv > named
  mv named reaches.csv
}

printf 'gauge,reach,offset,distance\ng,r1,1,1\n' > expected
failed=0
for kind in delta wide_braids any_braids lake springs twin canals; do
  for layout in stem_first stem_last stem_then_side side_then_stem; do
    orders='listed reversed'
    if [ $layout = side_then_stem ]; then orders="$orders shuffled"; fi
    for mirrored in 0 1; do
      network "$size" "kind = \"$kind\"; layout = \"$layout\"; mirrored = $mirrored; $stem_and_sides" "$channels"
      for order in $orders; do
        reorder $order
        name_reaches
        (expect_output upstream r1 0) ||
          { echo "failed: $kind, $layout, $order, mirrored=$mirrored"; failed=1; }
      done
    done
  done
done
exit $failed
