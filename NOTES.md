# Notes

## Open questions about the spec
None.

## Rules that must always hold
1. A station that only changed its number never creates a move.
2. No bike is counted as certainly present in two places at once, even by way of counts. The trips never make
   it certain during one of its rides, and no count does while it's surely on one that overlaps no other.
3. If a bike ends one trip at one station and starts its next at another, that move is written, and
   its window has every moment at which it could have happened, even if the trip files drop their
   seconds. Overlapping trips have no known order, so a move beside them is only written if none of
   them explains it.
4. Every trip that overlaps another trip of the same bike is reported, even one that was left open.
5. A station's real stock is never below its lowest or above its highest, as long as bikes only made
   the moves that the records imply, the counts are true, and its docks had room. That holds even if
   the trip files drop their seconds.
6. No row of a trip file is dropped in silence.
7. No move across a hole or beside an overlap is presented as sure, and the trips don't make a bike
   certain across a hole.
8. On the terms of rule 5, a station really was empty or full throughout a sure stretch. Whenever an open
   station really was empty, or full once its docks were counted, a possible stretch says so.
9. For an hour that stock.csv and outages.csv both cover, and a station that's open throughout, `lowest`
   is 0 just when a `possibly_empty` stretch has part of it, and `highest` is 0 just when a
   `surely_empty` stretch has all of it.
10. However the moves fell within their windows, each day's totals are within its bounds.
11. No count makes one bike fill two stations, even if only some times have seconds.
12. stock.csv, outages.csv and days.csv cover no time outside the chosen days.
13. Dates that take in every time in the input give the same reports as no dates.
14. No input file that's named is ignored or overwritten.
15. If a chosen day is in a stretch of 21 or more days without trips, that stretch gets a warning.
16. A bike counts at most once at a station, even when the clocks change.

## Other rules that a user would notice
- Station and bike numbers 72, 072 and 72.0 are the same. Other ids are compared as they're written.
  An empty cell, NULL, \N, NA, N/A, NaN and none all mean that there's no id.
- Cells may be separated by commas, semicolons, tabs or bars. Case, spaces and punctuation in headings
  don't matter, but # and № can also stand for "number".
- A trip with no bike, with no start or end time, or that ends before it starts is a bad row. So is a
  time in the year 0 or 9999.
- `--skip-bad-rows` applies only to trip files, and never to a row of several lines, which may be good
  rows behind a stray quote. For that reason, a row of any file is also refused if a cell of several
  lines has as many separators as a whole row.
- A skipped row makes a hole if any moment that its start or its end could mean could be between the two
  rides. It isn't a trip, so it doesn't end a stretch of days without trips. A false start does.
- A skipped row's own stations don't count toward `highest`. So if its ride stopped at a third station,
  or came before the bike's first ride or after its last, the real stock can be outside the bounds.
- A damaged row's bike and times are read from their columns' places, even if the row has too few or too
  many cells, or a stray quote. If the cells have shifted, that can doubt another bike's move.
- A false start goes back to the same station in under 60 seconds, unless the user gives another length.
- A false start never makes a move or narrows a window. One at a station where the bike shouldn't have
  been is reported, and the bike isn't certain anywhere between the rides on either side. It doesn't
  take its bike out of the stock, so the docks can briefly hold fewer than `lowest`.
- No move is implied to or from a trip's end that names no station.
- Order, overlaps, duplicates, false starts and station numbers go by a trip's times as they're written,
  with or without seconds. Times of counts and renumberings are always exact.
- A ride starts no later than its end, if that has seconds. So one from 9:00 to 9:00:20 has left by 9:00:20,
  and the move or hole before it ends then.
- A later ride's seconds don't narrow an earlier ride that has none. After rides from 9:00 to 9:00 and from
  9:00:20 to 9:00:40, the bike still counts toward the first station's `highest` until 9:01. But a count
  there can't take it while it's certain elsewhere, or surely on a ride that overlaps no other. One that needs
  it is treated like any other clash of counts, so it only gets a warning if an hour's `lowest` needs the
  bike. A count at the very moment when that begins still holds until then.
- A bike is surely on a ride from the latest that it could have started until the earliest that it could
  have ended.
- Records with the same bike, stations and times count as one trip, even in a repeated hour. The
  one that's read first says whether its times have seconds.
- A trip may start at the moment when the last one ends. Two trips that both start and end at one
  moment overlap, since their order is unknown.
- No move is implied inside a group of trips that overlap even with open rides closed. The bike is
  certain nowhere from the trip before any overlapping group to the trip after it.
- Whether a ride is left open goes by its times as they're written, and by the time that really passed
  if the clocks changed. A false start or a skipped row under it doesn't make it open. It still comes
  after a trip that took no time at the moment when it began, unless a third trip overlaps that one.
- With `--zone`, a time that the clocks repeated or skipped keeps both readings, unless one would make
  the trip end before it starts. So windows widen, and two trips in that hour may be reported as
  overlapping. A count at such a time needs an offset.
- A renumbering table that could mean two things, or that goes in a circle without dates, is refused.
  So is a row with no old number, unless another row has freed its new one.
- A row such as `3,3` doesn't make its number both an old and a new one, so a table that also lists its
  unchanged stations isn't refused for that.
- Renumbering rows with one date happen at once. So 1 to 9 and 9 to 2 on the same date are two stations,
  one of which takes the other's number.
- Two old numbers with one new number are one station, even before the date, since trip files may switch
  early. So are a closed station that has no row and one that's renumbered to its number.
- If numbers are swapped during a trip, its start has the old ones and its end the new.
- A station's name, or another spelling of its number, is the same station only if the renumbering table
  says so.
- Columns with unknown headings are ignored, except as README.md says for the table and the counts.
  There, any cell but a blank one is "anything", even NULL.
- A reused number changes hands when the clocks first show the row's date, or jump past it. A trip at
  that very moment has the new meaning. In a repeated hour, the row's time needs an offset, and a trip
  with no offset is a bad row if its number changed hands between the two passes.
- A dock count may be of the bikes in a station's docks, or of the docks. The counts file takes either,
  or both.
- Stock is through the hour: the bounds hold at every moment of it, and so on the hour too.
- stock.csv covers whole days, from the day of the first trip's start to that of the last, apart from
  calendar months in which no trip starts. A count of bikes outside those days isn't used.
- A count of bikes during a false start at that station isn't used, and gets a warning. If the false
  start's end has no seconds, that goes for the whole of its last minute.
- A count comes after any trip at the same moment. Two different counts for one station and moment are
  refused.
- Counts narrow the time between them only if both fit the trips and each other. One that the trips
  can't explain widens the bounds by the difference, as far as the counts on either side.
- If counts would make the lowest stocks of some stations need more bikes than could be at them, each of
  them gets a warning, and its lowest for that hour is what the trips alone give.
- Docks apply from their first count on, and between two counts the larger applies. They don't limit an
  hour in which the trips as they're written, or the counts in and around it, show more bikes than docks.
- A station's states go by its bounds at each moment, counts included. In an hour with a warning of
  contested bikes, counts don't raise its lowest at any moment.
- If two stations' counts need the same bike for only part of an hour, they raise neither above its
  `lowest` in stock.csv in that hour's outages. There's no warning.
- Between two counts of docks, possibly full goes by the smaller and surely full by the larger. So from
  a count of 0 to a larger one, a station is open and possibly full. After the last count, that one
  applies.
- 21 or more days without trips end a stretch, and are in neither outages.csv nor days.csv. A move whose
  window reaches a day that days.csv leaves out still touches that day, so it adds to no lowest.
- Minutes are time that really passed, and each cell or total is rounded once: down for sure, and up for
  possible. So the rows may not add up to the total, which also has the full minutes of a day whose full
  cells are blank.
- Choosing days never changes what's found on them. Every trip and count is still read, checked and used,
  and every station keeps its rows.
- A move belongs to every day that its window touches, as in days.csv. An overlap belongs to the days on
  which either trip starts, and those on which both are under way. So one row can be in two weeks' reports.
- A bad row belongs to the day of its start and to that of its end, but not to those between. If its start
  can't be read, it's listed and counted whatever days are chosen.
- A false start, a duplicate and a stray false start's warning belong to the day of their start, and a
  count's warning to the day of that count. A start that the clocks left unclear belongs to the day of
  either reading.
- A warning about a stretch of months, days or hours is kept whole if the stretch that it names has any
  part of the chosen days. Days before the first trip or after the last get no warning.
- Outages that are cut at the first day's start begin together, so they go by state.
- `--renumbered` or `--counts` is refused if it's given twice, even with the same file. Any other option
  that takes one value goes by its last.
- Without `--service`, an earlier run's outages.csv and days.csv are left as they are.
- Reports are replaced one at a time, each of them whole, and only after all the input has been read.
  A cell that a spreadsheet would run as a formula gets a ' in front.
