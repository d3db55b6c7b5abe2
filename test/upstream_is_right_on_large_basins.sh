#!/bin/sh
# Runs the built program on large basins, with tributaries and with braids whose channels cross,
# and compares its answers with distances that awk works out. Each run takes a second or two, and
# would take many minutes if loading or querying were quadratic.
set -eu
. "$(dirname "$0")/networks.lib"

n=100000
seconds=60

# Adds a reach with a gauge, and prints that gauge's row in the answer for the mouth. Junctions are
# numbered from the mouth, 0, and each shape adds its reaches in order of `from`.
drain='function drain(from, to, size,    number, offset) {
  number = reaches + 1; offset = number % (size + 1); far[0] = 1
  reach("r" number, "j" from, "j" to, size); gauge("g" number, "r" number, offset)
  print "g" number, "r" number, offset, far[to] + offset
  if (!(from in far) || far[to] + size < far[from]) far[from] = far[to] + size
}'

basin() {
  network $n "$1"'; reach("mouth", "j0", "sea", 1)' "$drain" > rows
  sort -t, -k4,4n -k1,1 rows > answer
}

# A tree, in which each junction drains to one of the 200 just below it.
tributaries() {
  basin 'for (i = 1; i <= n; i++) { to = i - 1 - below(i < 200 ? i : 200); drain(i, to, 1 + below(99)) }'
}

# Five channels side by side, each of which spills into its neighbors at every junction.
crossing_braids() {
  basin 'for (i = 1; i <= 5; i++) drain(i, 0, 1)
  for (i = 6; i <= n / 2; i++) {
    channel = (i - 1) % 5
    if (channel > 0) drain(i, i - 6, 1 + below(99))
    drain(i, i - 5, 1 + below(99))
    if (channel < 4) drain(i, i - 4, 1 + below(99))
  }'
}

# A channel of short reaches with long meanders that skip some of them, and a tributary at every
# junction. The way with the fewest reaches is never the shortest.
meanders() {
  basin 'for (i = 2; i <= n; i += 2) {
    drain(i - 1, i - 2, 5)
    drain(i, i - 2, 1)
    if (i >= 6) drain(i, i - 6, 1000)
  }'
}

for shape in tributaries crossing_braids meanders; do
  $shape
  { echo gauge,reach,offset,distance; cat answer; } > expected
  test "$(wc -l < answer)" -ge $n
  for order in listed reversed scattered; do
    echo "$shape, $order"
    reorder $order
    expect_output upstream mouth 0
  done

  # The limit is the distance of the middle gauge.
  limit=$(awk -F, -v n=$n 'NR == n / 2 { print $4 }' answer)
  expect_answer upstream mouth 0 --within "$limit"
  awk -F, -v limit="$limit" 'NR == 1 || $4 <= limit' expected | cmp - out

  # A pump from the sea to the top is refused, and the reaches that are named form a circle.
  top=$(tail -n 2 listed.csv | head -n 1 | cut -d, -f2)
  echo "pump,sea,$top,1" >> reaches.csv
  expect_refusal upstream mouth 0
  sed 's/.*: water would flow in a circle through //' error | tr ' ' '\n' | grep -vx -e '->' > circle
  test "$(head -n 1 circle)" = pump
  awk -F, -v at=sea '
    NR == FNR { from[$1] = $2; to[$1] = $3; next }
    from[$1] != at || seen[$1]++ { at = "lost"; exit }
    { at = to[$1] }
    END { exit at != "sea" }' reaches.csv circle
done

# A channel that spills again and again into a shorter one beside it, with the crossings listed last.
echo ladder
k=$((n / 2))
network $k 'for (i = 0; i < 2 * n; i++) reach("long" i, "a" i, "a" (i + 1), 1)
for (i = 0; i < n; i++) reach("short" i, "b" i, "b" (i + 1), 1)
reach("source", "spring", "lake", 1); reach("head", "lake", "a0", 1); gauge("top", "head", 0)
for (i = 0; i < n; i++) reach("crossing" i, "a" (2 * i), "b" (i + 1), 1)'
printf 'gauge,reach,offset,distance\ntop,head,0,%d\n' $k > expected
expect_output upstream short$((k - 1)) 0

# A river that's listed from its mouth up, and has a channel to the sea at every junction.
echo delta
network $n 'for (i = 1; i <= n; i++) { reach("spill" i, "j" i, "sea", 1); reach("main" i, "j" i, "j" (i - 1), 1) }
gauge("top", "main" n, 1)'
printf 'gauge,reach,offset,distance\ntop,main%d,1,%d\n' $n $n > expected
expect_output upstream main1 0
