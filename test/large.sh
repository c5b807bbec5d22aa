#!/bin/sh
# Runs a large system's month through the built program, $PROGRAM, in an empty folder.
set -eu

bikes=${BIKES:-10000}
rides=${RIDES:-100}
stations=${STATIONS:-1000}

# Each bike's rides are spread over May. It's moved before every tenth, and the even stations get new
# numbers on the 16th. The counts are made up, so some fit the trips and most don't.
awk -v bikes="$bikes" -v rides="$rides" -v stations="$stations" '
function clock(s) {
  return sprintf("2024-05-%02d %02d:%02d:%02d", 1 + s / 86400, s / 3600 % 24, s / 60 % 60, s % 60)
}
function number(site, s) { return site % 2 == 0 && s >= 15 * 86400 ? site + 100000 : site }
function last_number(site) { return number(site, 31 * 86400) }
BEGIN {
  print "bikeid,starttime,stoptime,start station id,end station id" > "trips.csv"
  slot = int(31 * 86400 / rides)
  for (ride = 0; ride < rides; ride++) for (bike = 0; bike < bikes; bike++) {
    from = ride == 0 ? bike % stations : at[bike]
    left_at = from
    if (ride % 10 == 9) from = (from + 1) % stations
    at[bike] = int(rand() * stations)
    start = ride * slot + int(rand() * (slot - 601))
    if (from != left_at) {
      print bike "," last_number(left_at) "," last_number(from) "," \
        clock(ended[bike]) "-04:00," clock(start) "-04:00,no" > "real_moves"
    }

    end = ended[bike] = start + 600
    print bike "," clock(start) "," clock(end) "," number(from, start) "," number(at[bike], end) > "trips.csv"
  }

  print "old,new" > "renumbered.csv"
  print "station,time,bikes" > "counts.csv"
  for (site = 0; site < stations; site++) {
    if (site % 2 == 0) print site "," site + 100000 > "renumbered.csv"
    for (day = 0; day < 31; day++) print site "," clock(day * 86400 + 45000) "," int(bikes / stations) > "counts.csv"
  }
}'

"$PROGRAM" trips.csv --renumbered renumbered.csv --counts counts.csv --zone America/New_York -o out > summary
cat summary
tr -d , < summary |
  grep -qF "$((bikes * rides)) trips by $bikes bikes: $((bikes * (rides / 10))) moves 0 overlaps"
sort -o real_moves real_moves
tail -n +2 out/moves.csv | cut -d, -f1-6 | sort | cmp - real_moves
test "$(wc -l < out/stock.csv)" -eq $((stations * 31 * 24 + 1))
awk -F, 'NR > 1 && !(0 <= $3 && $3 <= $4) { print "bad bounds: " $0; exit 1 }' out/stock.csv

# With --service the other reports are the same, and the outages agree with every hour's stock.
"$PROGRAM" trips.csv --renumbered renumbered.csv --counts counts.csv --zone America/New_York \
  -o service --service
for report in out/*; do cmp "$report" "service/${report#out/}"; done
test "$(wc -l < service/days.csv)" -eq $((stations * 31 + 1))
awk -F, '
function hours(t) {
  return (substr(t, 6, 2) == "06" ? 31 : substr(t, 9, 2) - 1) * 24 \
    + substr(t, 12, 2) + substr(t, 15, 2) / 60 + substr(t, 18, 2) / 3600
}
FNR == 1 { next }
$2 == "possibly_empty" { for (h = int(hours($3)); h < hours($4); h++) may_be_empty[$1, h] }
$2 == "surely_empty" {
  for (h = int(hours($3)); h + 1 <= hours($4); h++) if (h >= hours($3)) is_empty[$1, h]
}
FILENAME ~ /stock/ {
  h = hours($2)
  if (($3 == 0) != (($1, h) in may_be_empty) || ($4 == 0) != (($1, h) in is_empty)) {
    print "the outages disagree with: " $0
    exit 1
  }
}' service/outages.csv service/stock.csv

# One week's reports are the month's rows for those days.
"$PROGRAM" trips.csv --renumbered renumbered.csv --counts counts.csv --zone America/New_York \
  -o week --service --from 2024-05-13 --to 2024-05-19 > summary
in_week='^[^,]*,2024-05-1[3-9]'
tr -d , < summary | grep -q "^$(grep -c "$in_week" trips.csv) trips by "
for report in stock.csv days.csv; do sed -n "1p; /$in_week/p" "service/$report" | cmp - "week/$report"; done
awk -F, 'NR == 1 || ($4 < "2024-05-20" && $5 > "2024-05-13")' service/moves.csv | cmp - week/moves.csv
awk -F, 'NR > 1 && ($3 < "2024-05-13" || $4 > "2024-05-20 00:00:00-04:00") { print "outside the week: " $0; exit 1 }' \
  week/outages.csv
