#!/bin/sh
# Runs 400,000 records with one bike number through the built program, $PROGRAM, in an empty folder.
# An export that hides its bikes' numbers looks like this. All the rides are linked by overlaps.
set -eu

awk '
function clock(s) {
  return sprintf("2024-05-%02d %02d:%02d:%02d", 1 + s / 86400, s / 3600 % 24, s / 60 % 60, s % 60)
}
BEGIN {
  print "bike,start,end,from,to"
  for (i = 0; i < 200000; i++) {
    print "0," clock(i * 10) "," clock(i * 10 + 600) "," i % 500 "," i * 7 % 500
    print "0," clock(i * 10 + 1) "," clock(i * 10 + 5) ",workshop,workshop"
  }
}' > trips.csv

# It takes a second or two, or minutes if each false start is compared with each ride.
timeout 30 "$PROGRAM" trips.csv -o out > summary
grep -F '0 moves, 199,999 overlaps, 200,000 false starts, 0 duplicates, 0 bad rows, 200,000 warnings' summary

# Here half of the short rides are followed by one that's left open, and the rest by a skipped row.
awk '
function clock(s) {
  return sprintf("2024-05-%02d %02d:%02d:%02d", 1 + s / 86400, s / 3600 % 24, s / 60 % 60, s % 60)
}
BEGIN {
  print "bike,start,end,from,to"
  for (i = 0; i < 200000; i++) {
    print "0," clock(i * 10) "," clock(i * 10 + 5) ",1,2"
    print "0," clock(i * 10 + 6) "," (i % 2 == 0 ? clock(i * 10 + 200000) : "") ",2,3"
  }
}' > trips.csv

# Each skipped row but the last looks like a move, though an open ride covers it.
timeout 30 "$PROGRAM" trips.csv --skip-bad-rows -o out > summary
grep -F '99,999 moves, 299,998 overlaps, 0 false starts, 0 duplicates, 100,000 bad rows' summary
test "$(grep -c '^0,2,1,.*,yes,' out/moves.csv)" -eq 99999
