#!/bin/sh
# Runs ten years of three bikes through the built program, $PROGRAM, in an empty folder. Generated
# tests are short, so they'd miss a fault that only shows late in a bike's life or a report.
set -eu

# Every day, bike 1 is ridden from A to B and back, and then has a false start, whose row is
# repeated. Bike 2 is ridden from C to D, and taken back by van. Bike 3 has two trips at once.
awk '
function trip(bike, start, end, from, to) { print bike "," day " " start ":00," day " " end ":00," from "," to }
BEGIN {
  print "bike,start,end,from,to"
  split("31 28 31 30 31 30 31 31 30 31 30 31", days)
  for (y = 2015; y < 2025; y++) for (m = 1; m <= 12; m++) {
    for (d = 1; d <= days[m] + (m == 2 && y % 4 == 0); d++) {
      day = sprintf("%d-%02d-%02d", y, m, d)
      trip(1, "08:30", "09:00", "A", "B"); trip(1, "17:00", "17:30", "B", "A")
      trip(1, "20:00", "20:00", "A", "A"); trip(1, "20:00", "20:00", "A", "A")
      trip(2, "10:00", "11:00", "C", "D")
      trip(3, "10:00", "11:00", "E", "E"); trip(3, "10:30", "11:30", "E", "E")
    }
  }
}' > trips.csv
days=3653

"$PROGRAM" trips.csv -o out --service

# Expects this many rows of the report to match the pattern.
expect_rows() {
  found=$(tail -n +2 "out/$2.csv" | grep -cE -- "$3" || true)
  test "$found" -eq "$1" || { echo "expected $1 rows like '$3' in $2.csv, but found $found"; exit 1; }
}

expect_rows $((days - 1)) moves ''
expect_rows $((days - 1)) moves '^2,D,C,.* 11:00:00,.* 10:00:00,no,'
expect_rows $days overlaps ''
expect_rows $days set_aside '^false_start,1,'
expect_rows $days set_aside '^duplicate,1,'
expect_rows 0 warnings ''
expect_rows $((days * 8)) stock '^B,.* (09|1[0-6]):00:00,1,1$'
expect_rows $((days * 16)) stock '^B,.*,0,0$'
expect_rows $((days * 2)) stock '^[CD],.* 10:00:00,0,0$'
expect_rows $((days * 23 - 13)) stock '^C,.*,0,1$'  # It isn't taken back after its last trip.
expect_rows $((days * 23 - 10)) stock '^D,.*,0,1$'  # It isn't there before its first.
expect_rows $((days * 24)) stock '^E,.*,0,1$'
expect_rows $((days + 1)) outages '^B,surely_empty,'
expect_rows $((days - 1)) outages '^B,surely_empty,.* 17:00:00,.* 09:00:00,960$'
expect_rows 1 outages '^C,possibly_empty,2015-01-01 00:00:00,2025-01-01 00:00:00,'$((days * 1440))
expect_rows $((days * 5)) days ''
expect_rows $days days '^B,.*,960,960,,,0,0,0,0$'
expect_rows $((days - 2)) days '^C,.*,60,1440,,,0,2,0,0$'
