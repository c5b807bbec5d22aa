#!/bin/sh
# Runs the README's example through the built program, $PROGRAM, in an empty folder.
set -eu

cp -R "$(dirname "$0")/../example" .
"$PROGRAM" example/2024-05.csv example/2024-06.csv \
  --renumbered example/renumbered.csv --counts example/counts.csv --out reports > summary

expect_line() {
  grep -qxF -- "$2" "$1" || { echo "expected '$2' in $1, but got: $(cat "$1")"; exit 1; }
}

# The README shows the whole of these two.
diff - summary <<END
8 trips by 3 bikes: 1 move, 1 overlap, 1 false start, 0 duplicates, 0 bad rows, 0 warnings
END
diff - reports/moves.csv <<END
bike,from_station,to_station,earliest,latest,doubtful,trip_before,trip_after
501,7,31,2024-05-31 18:05:00,2024-06-01 07:46:00,no,example/2024-05.csv:5,example/2024-06.csv:2
END

expect_line reports/stock.csv '31,2024-06-01 03:00:00,1,2'
expect_line reports/stock.csv '112,2024-06-01 03:00:00,1,1'

"$PROGRAM" example/2024-05.csv example/2024-06.csv \
  --renumbered example/renumbered.csv --counts example/counts.csv --out reports --service > summary

expect_line summary 'minutes empty: 85 to 6,170; minutes full: 0 to 0'
expect_line reports/outages.csv '112,possibly_empty,2024-05-31 00:00:00,2024-05-31 09:25:00,565'
expect_line reports/outages.csv '112,surely_empty,2024-05-31 08:00:00,2024-05-31 09:25:00,85'
expect_line reports/days.csv '31,2024-06-01,0,975,0,0,0,1,0,0'
expect_line reports/days.csv '112,2024-05-31,85,565,,,0,0,0,0'

"$PROGRAM" example/2024-05.csv example/2024-06.csv \
  --renumbered example/renumbered.csv --counts example/counts.csv --out reports --service \
  --from 2024-06-01 --to 2024-06-30 > summary

expect_line summary '2 trips by 2 bikes: 1 move, 0 overlaps, 0 false starts, 0 duplicates, 0 bad rows, 0 warnings'
expect_line reports/moves.csv \
  '501,7,31,2024-05-31 18:05:00,2024-06-01 07:46:00,no,example/2024-05.csv:5,example/2024-06.csv:2'
expect_line summary 'minutes empty: 0 to 3,315; minutes full: 0 to 0'
