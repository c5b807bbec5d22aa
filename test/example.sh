#!/bin/sh
# Runs the README's example through the built program, $PROGRAM, in an empty folder.
set -eu

cp -R "$(dirname "$0")/../example" .
"$PROGRAM" example/2024-05.csv example/2024-06.csv \
  --renumbered example/renumbered.csv --counts example/counts.csv --out reports > summary

expect_line() {
  grep -qxF -- "$2" "$1" || { echo "expected '$2' in $1, but got: $(cat "$1")"; exit 1; }
}

expect_line summary '8 trips by 3 bikes: 1 move, 1 overlap, 1 false start, 0 duplicates, 0 bad rows, 0 warnings'
expect_line reports/moves.csv \
  '501,7,31,2024-05-31 18:05:00,2024-06-01 07:46:00,no,example/2024-05.csv:5,example/2024-06.csv:2'
expect_line reports/stock.csv '31,2024-06-01 03:00:00,1,2'
expect_line reports/stock.csv '112,2024-06-01 03:00:00,1,1'
