#!/bin/sh
# Runs each command that README.md shows after a $, and expects it to print the lines below it.
set -eu
export LC_ALL=C

project=$(dirname "$0")/..
cp -R "$project/example" .
mkdir tmp
ln -s "$PROGRAM" tmp/river

awk '/^    \$ / { is_shown = 1 } !/^    / { is_shown = 0 } is_shown { print substr($0, 5) }' \
  "$project/README.md" > shown
test -s shown

# One of the commands is refused, so their exit codes aren't checked.
sed -n 's/^\$ //p' shown | while read -r command; do
  printf '$ %s\n' "$command"
  sh -c "$command" 2>&1 < /dev/null || true
done > printed
diff shown printed
