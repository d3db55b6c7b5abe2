# What the scripts on large networks share. Each sets `seconds`, the time limit for one run.
export LC_ALL=C

# Runs the command on reaches.csv and gauges.csv.
river() { timeout "$seconds" "$PROGRAM" --reaches reaches.csv --gauges gauges.csv "$@"; }

# An awk function for a random number from 0 to k - 1. The numbers are the same in every awk.
random='function below(k) { seed = (seed ? seed : 1) * 48271 % 2147483647; return seed % k }'

# Takes a size n, awk statements that describe a network, and any awk functions of their own. It
# writes reaches.csv, gauges.csv and offline.csv. The statements may print the rows of an answer.
#
# `gauged`, `ungauged` and `gauged_if` add a reach of length 10, whose gauge has the same name and is
# at offset 5. `row` prints the row of a balance for such a gauge.
network() {
  awk -v n="$1" -v OFS=, "$random ${3:-}"'
    function reach(name, from, to, size) { reaches++; print name, from, to, size > "listed.csv" }
    function gauge(name, on, offset) { print name, on, offset > "gauges.csv" }
    function offline(name) { print name > "offline.csv" }
    function ungauged(name, from, to) { reach(name, from, to, 10) }
    function gauged(name, from, to) { gauged_if(name, from, to, 1) }
    function gauged_if(name, from, to, has_gauge) {
      ungauged(name, from, to)
      if (has_gauge) gauge(name, name, 5)
    }
    function row(query, name, distance, share) { print query, name, name, 5, distance, share }
    BEGIN {
      print "reach,from,to,length" > "listed.csv"; gauge("gauge", "reach", "offset"); offline("gauge")
      '"$2"'
      printf "%d\n", seed > "seed"
    }'
  cp listed.csv reaches.csv
}

# Writes reaches.csv again, with the rows of the last network in one of these orders:
#   listed, reversed
#   shuffled    by the random numbers that come after the network's own
#   scattered   by sorting them on random keys
#   strided N   every Nth row, going round and round
reorder() {
  head -n 1 listed.csv > reaches.csv
  tail -n +2 listed.csv | case $1 in
    listed) cat ;;
    reversed) awk '{ line[NR] = $0 } END { for (k = NR; k > 0; k--) print line[k] }' ;;
    shuffled) awk -v seed="$(cat seed)" "$random"' { line[NR] = $0 }
      END { for (k = NR; k > 0; k--) { pick = 1 + below(k); print line[pick]; line[pick] = line[k] } }' ;;
    scattered) awk "$random"' { print below(2147483647), $0 }' | sort -n | cut -d' ' -f2 ;;
    strided) awk -v stride="$2" '{ line[NR - 1] = $0 }
      END { for (k = 0; k < NR; k++) print line[k * stride % NR] }' ;;
    *) echo "there's no order named $1" >&2; exit 1 ;;
  esac >> reaches.csv
}

# Takes the command's arguments, and writes its answer to `out`.
expect_answer() { river "$@" > out || { echo "failed or crawled: $*" >&2; exit 1; }; }

# Takes the command's arguments, and reads the rows that it should print below its header.
expect_rows() { cat > expected; expect_answer "$@"; tail -n +2 out | cmp expected - >&2; }

# The same, but the file `expected` has the whole answer.
expect_output() { expect_answer "$@"; cmp expected out; }

# Takes the command's arguments. It has to exit with 1 and print no answers, and its complaints go to
# the file `error`.
expect_refusal() {
  code=0
  river "$@" > out 2> error || code=$?
  test "$code" = 1
  test ! -s out
}

in_balance_order() { sort -t, -k1,1 -k5,5n -k2,2; }

# Takes the options for `balance`, and reads its rows in any order. It has to print them with the
# reaches as listed, reversed and shuffled.
expect_balance() {
  in_balance_order > balance
  expect_balance_when 'listed reversed shuffled' "$@"
}

# For a network whose rows aren't known. This prints them, if all three orders give the same ones.
agreed_balance() {
  reorder listed
  expect_answer balance "$@"
  tail -n +2 out > balance
  expect_balance_when 'reversed shuffled' "$@"
  cat balance
}

expect_balance_when() {
  orders=$1
  shift
  for order in $orders; do
    echo "$order: balance $*" >&2
    reorder $order
    expect_rows balance "$@" < balance
  done
}

# Rivers of several channels, made by repeating a random section. Every reach from one section to the
# next is gauged, so no balance depends on more than a section or two. The channels have different
# numbers of junctions, some have long heads or tails, and some meet a lake or the sea.
sections='
  channels = 2 + below(4)
  for (c = 0; c < channels; c++) { pace[c] = 1 + below(3); ends[c] = below(4) }
  for (cuts = 0; cuts < channels + 3; cuts++) {
    from[cuts] = below(channels - 1); to[cuts] = from[cuts] + 1 + below(channels - 1 - from[cuts])
    kind[cuts] = below(8); has_gauge[cuts] = !below(3)
  }
  for (i = 0; reaches < n; i++) {
    for (c = 0; c < channels; c++) for (k = 0; k < pace[c]; k++)
      gauged("r" c "." i "." k, c "." i "." k, k + 1 < pace[c] ? c "." i "." (k + 1) : c "." (i + 1) ".0")
    for (k = 0; k < cuts; k++) {
      name = "cut" k "." i; top = from[k] "." i ".0"; foot = to[k] "." i ".0"
      if (kind[k] == 0) gauged_if(name, top, "sea", has_gauge[k])
      else if (kind[k] == 1) gauged(name, "lake", foot)
      else if (kind[k] == 2) {
        gauged(name, "spring" name, "fork" name)
        ungauged("left" name, "fork" name, foot); gauged_if("right" name, "fork" name, "field" name, has_gauge[k])
      } else gauged_if(name, top, foot, has_gauge[k])
    }
  }
  for (c = 0; c < channels; c++) for (k = 0; k < n / 4; k++) {
    if (ends[c] == 0) gauged("head" c "." k, "h" c "." (k + 1), k ? "h" c "." k : c ".0.0")
    if (ends[c] == 1) gauged("tail" c "." k, k ? "t" c "." k : c "." i ".0", "t" c "." (k + 1))
  }'
