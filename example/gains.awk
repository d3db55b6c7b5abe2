# Prints what the river gains above each gauge, or `unknown`. No gauge's name may have a comma or a
# quote, and no cell a line break.
#
#     awk -f gains.awk -v offline=OFFLINE FLOWS BALANCE
#
# OFFLINE is the file that `balance` was given, or /dev/null. Without it, an offline gauge would
# look like one with nothing above it, since neither has rows in the balance.

# Splits a line of CSV into `cell`, without the quotes and spaces around each.
function read_cells(line,    parts, count, i) {
  count = split(line, parts, "\"")
  line = ""
  for (i = 1; i <= count; i++) {
    if (i % 2 == 0) gsub(/,/, ";", parts[i])
    line = line parts[i]
  }

  count = split(line, cell, ",")
  for (i = 1; i <= count; i++) gsub(/^(\357\273\277)?[ \t]*|[ \t\r]+$/, "", cell[i])
  return count
}

BEGIN {
  while (offline != "" && (status = (getline line < offline)) > 0) {
    count = read_cells(line)
    if (!column) { for (i = 1; i <= count; i++) if (cell[i] == "gauge") column = i }
    else if (cell[column] != "") unknown[cell[column]] = is_offline[cell[column]] = 1
  }

  if (offline == "" || status < 0) {
    print "gains.awk: -v offline=FILE has to name the offline gauges, or /dev/null" > "/dev/stderr"
    exit 2
  }
}

{ read_cells($0); gauge = cell[1] }
FNR == 1 || gauge == "" { next }

FILENAME == ARGV[1] {
  is_number = cell[2] ~ /^[-+]?([0-9]+\.?[0-9]*|\.[0-9]+)([eE][-+]?[0-9]+)?$/
  if (is_number && !(gauge in is_offline)) flow[gauge] = gain[gauge] = cell[2]
  else unknown[gauge] = 1
  next
}

gauge in flow && cell[2] in flow && cell[6] == "all" { gain[gauge] -= flow[cell[2]]; next }
{ unknown[gauge] = 1 }

END {
  for (gauge in gain) if (!(gauge in unknown)) print gauge, gain[gauge]
  for (gauge in unknown) print gauge, "unknown"
}
