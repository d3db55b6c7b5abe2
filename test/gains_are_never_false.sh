#!/bin/sh
# Tests README.md's recipe for gains, on the example river.
set -eu
export LC_ALL=C

project=$(dirname "$0")/..
cp -R "$project/example" .

# Takes the lines of the flows and of the offline file, and the gains that they should give.
expect_gains() {
  printf "$1" > flows.csv
  printf "$2" > offline.csv
  "$PROGRAM" --reaches example/reaches.csv --gauges example/gauges.csv --offline offline.csv \
    balance > balance.csv
  awk -f example/gains.awk -v offline=offline.csv flows.csv balance.csv > gains
  found=$(sort gains | paste -s -d, -)
  test "$found" = "$3" || { printf '%s\n' "$1 with $2 gave $found, and not $3"; exit 1; }
}

expect_gains 'gauge,flow\nweir,12\nmill,5\nbridge,12.8\n' 'gauge\n' 'bridge 0.8,mill unknown,weir 12'
expect_gains 'gauge,flow\nmill,5\nbridge,12.8\n' 'gauge\n' 'bridge unknown,mill unknown'
expect_gains 'gauge,flow\nweir,\nmill,5\nbridge,12.8\n' 'gauge\n' 'bridge unknown,mill unknown,weir unknown'
expect_gains 'gauge,flow\nweir,0\nmill,5\nbridge,12.8\n' 'gauge\n' 'bridge 12.8,mill unknown,weir 0'
expect_gains 'gauge,flow\nweir,12\nmill,5\nbridge,12.8\n' 'gauge\nbridge\n' 'bridge unknown,mill unknown,weir 12'

# Every mix of readings and offline gauges, where `left` and `right` join above `town`. A gain is
# known exactly when its gauge is working and every reading that goes into it is a number.
printf 'reach,from,to,length\nl,a,fork,1\nr,b,fork,1\nt,fork,sea,1\n' > example/reaches.csv
printf 'gauge,reach,offset\nleft,l,0\nright,r,0\ntown,t,0\n' > example/gauges.csv
is_number() { case $1 in [-0-9]*) ;; *) return 1 ;; esac; }
is_offline() { case $offline in *$1*) ;; *) return 1 ;; esac; }

for offline in '' left right town 'left\nright' 'left\ntown' 'left\nright\ntown'; do
  for left in missing '' NA 0 1; do for right in missing '' 0 2; do for town in missing '' 0 7; do
    flows='gauge,flow\n' gains='' gain=$town has_rows=false
    for name in left right; do
      eval reading=\$$name
      [ "$reading" = missing ] || flows="$flows$name,$reading\n"
      if is_offline $name; then gains="$gains,$name unknown"; continue; fi

      has_rows=true
      if is_number "$reading"; then gains="$gains,$name $reading"
      elif [ "$reading" != missing ]; then gains="$gains,$name unknown"; fi
      if is_number "$gain" && is_number "$reading"; then gain=$((gain - reading)); else gain=unknown; fi
    done

    [ "$town" = missing ] || flows="${flows}town,$town\n"
    if is_offline town || [ "$town" = '' ]; then gains="$gains,town unknown"
    elif [ "$town" != missing ] || $has_rows; then gains="$gains,town $gain"; fi
    expect_gains "$flows" "gauge\n$offline\n" "${gains#,}"
  done; done; done
done

# The recipe has to find an offline gauge however the command does.
for offline in 'gauge\r\ntown\r\n' 'note,gauge\nice, town \n' '"note","gauge"\n"ice, snow","town"\n' \
    '\357\273\277gauge\ntown\n'; do
  expect_gains 'gauge,flow\r\nleft, \r\n"right", 2\r\ntown,7\r\n' "$offline" 'left unknown,right 2,town unknown'
  expect_gains 'gauge,flow\nleft,1\nright,2\ntown,7\n' "$offline" 'left 1,right 2,town unknown'
done

# It gives no gains unless it's told which gauges are offline.
for offline in '' no-such-file; do
  if awk -f example/gains.awk -v offline=$offline flows.csv balance.csv > gains 2> error; then exit 1; fi
  test ! -s gains
done
