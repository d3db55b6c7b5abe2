BEGIN { FS = "," }
FNR == 1 { next }
NR == FNR { flow[$1] = gain[$1] = $2; next }
{ gain[$1] -= flow[$2]; if ($6 == "part") unknown[$1] = 1 }
END { for (g in gain) print g, (g in unknown ? "unknown" : gain[g]) }
