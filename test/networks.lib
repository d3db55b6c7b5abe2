# What the scripts on `balance` share. They run it on each network as listed,
# reversed and shuffled. A run takes a second or so, and one that was quadratic would take minutes.
export LC_ALL=C

seconds=20

# Takes a size n and an awk program, which describes a network by calling `reach`, `gauged` and
# `offline`, and may give its balance by calling `row`. Each reach has length 10, and each gauge is at
# offset 5.
network() {
  : > rows
  awk -v n="$1" -v OFS=, '
    function below(k) { seed = (seed ? seed : 1) * 48271 % 2147483647; return seed % k }
    function reach(name, from, to, has_gauge) {
      line[++lines] = name "," from "," to ",10"
      if (has_gauge) print name, name, 5 > "gauges.csv"
    }
    function gauged(name, from, to) { reach(name, from, to, 1) }
    function offline(name) { print name > "offline.csv" }
    function row(query, name, distance, share) { print query, name, name, 5, distance, share > "rows" }
    BEGIN {
      print "gauge,reach,offset" > "gauges.csv"; offline("gauge")
      '"$2"'
      line[0] = "reach,from,to,length"
      for (k = 0; k <= lines; k++) print line[k] > "listed.csv"
      for (k = 0; k <= lines; k++) print line[k ? lines + 1 - k : 0] > "reversed.csv"
      print line[0] > "shuffled.csv"
      for (k = lines; k > 0; k--) { pick = 1 + below(k); print line[pick] > "shuffled.csv"; line[pick] = line[k] }
    }'
}

# Takes the options for `balance`. Every order has to give the rows of the network, or if it has
# none, the same rows as the first order does.
expect_quick() {
  sort -t, -k1,1 -k5,5n -k2,2 rows > expected
  for order in listed reversed shuffled; do
    timeout $seconds "$PROGRAM" --reaches $order.csv --gauges gauges.csv balance "$@" > out ||
      { echo "failed or crawled: $order $*"; exit 1; }
    test -s expected || tail -n +2 out > expected
    tail -n +2 out | cmp expected -
  done
}

# Rivers of several channels, made by repeating a random section. Every reach from one section to the
# next is gauged, so no balance depends on more than a section or two. The channels have different
# numbers of junctions, some have long heads or tails, and some meet a lake or the sea.
sections='
  channels = 2 + below(4)
  for (c = 0; c < channels; c++) { pace[c] = 1 + below(3); ends[c] = below(4) }
  for (cuts = 0; cuts < channels + 3; cuts++) {
    from[cuts] = below(channels - 1); to[cuts] = from[cuts] + 1 + below(channels - 1 - from[cuts])
    kind[cuts] = below(8); has_gauge[cuts] = !below(3)
  }
  for (i = 0; lines < n; i++) {
    for (c = 0; c < channels; c++) for (k = 0; k < pace[c]; k++)
      gauged("r" c "." i "." k, c "." i "." k, k + 1 < pace[c] ? c "." i "." (k + 1) : c "." (i + 1) ".0")
    for (k = 0; k < cuts; k++) {
      name = "cut" k "." i; top = from[k] "." i ".0"; foot = to[k] "." i ".0"
      if (kind[k] == 0) reach(name, top, "sea", has_gauge[k])
      else if (kind[k] == 1) gauged(name, "lake", foot)
      else if (kind[k] == 2) {
        gauged(name, "spring" name, "fork" name)
        reach("left" name, "fork" name, foot); reach("right" name, "fork" name, "field" name, has_gauge[k])
      } else reach(name, top, foot, has_gauge[k])
    }
  }
  for (c = 0; c < channels; c++) for (k = 0; k < n / 4; k++) {
    if (ends[c] == 0) gauged("head" c "." k, "h" c "." (k + 1), k ? "h" c "." k : c ".0.0")
    if (ends[c] == 1) gauged("tail" c "." k, k ? "t" c "." k : c "." i ".0", "t" c "." (k + 1))
  }'
