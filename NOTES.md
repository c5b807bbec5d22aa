# Notes

## Open questions about the spec
None.

## Rules that must always hold
1. A station that only changed its number never creates a move.
2. A bike counts at most once at a station, and is never certain in two places at once or fills two
   stations, whatever the counts, the clocks and the seconds. The trips never make it certain during one of
   its rides, and no count does while it's surely on one that overlaps no other.
3. If a bike ends one trip at one station and starts its next at another, that move is written, and its
   window has every moment at which it could have happened, even if the trip files drop their seconds.
4. Every trip that overlaps another of the same bike is reported, even one that was left open. Such trips
   have no known order, so a move beside them is only written if none of them explains it.
5. No move across a hole or beside an overlap is presented as sure, and the trips don't make a bike certain
   across a hole.
6. As long as bikes only made the moves that the records imply, the counts are true and the docks had room,
   a station's real stock is within its bounds, even if the trip files drop their seconds. It really was
   empty or full throughout a sure stretch. Whenever it was open and really was empty, or full once its
   docks were counted, a possible stretch says so.
7. For an hour that stock.csv and outages.csv both cover, and a station that's open throughout, `lowest` is
   0 just when a `possibly_empty` stretch has part of it, and `highest` is 0 just when a `surely_empty`
   stretch has all of it.
8. However the moves fell within their windows, each day's totals are within its bounds.
9. No input file that's named is ignored or overwritten, and no row of a trip file is dropped in silence.
10. stock.csv, outages.csv and days.csv cover no time outside the chosen days. Dates that take in every time
    in the input give the same reports as no dates.
11. If a chosen day is in a stretch of 21 or more days without trips, that stretch gets a warning.

## Other rules that a user would notice
These are the ones that neither SPEC.md nor README.md gives.

### Reading the files
- Station and bike numbers 72, 072 and 72.0 are the same. Other ids are compared as they're written. An
  empty cell, NULL, \N, NA, N/A, NaN and none all mean that there's no id. But in a column that isn't read,
  only a blank cell counts as having nothing in it.
- Cells may be separated by commas, semicolons, tabs or bars. Case, spaces and punctuation in headings don't
  matter, but # and № can also stand for "number".
- A trip with no bike, with no start or end time, or that ends before it starts is a bad row. So is a time
  in the year 0 or 9999.
- `--skip-bad-rows` never skips a row of several lines, which may be good rows behind a stray quote. A row of
  any file is also refused if a cell of several lines has as many separators as a whole row.
- A skipped row's bike and times are read from their columns' places, even if the cells have shifted, which
  can doubt another bike's move. It makes a hole if any moment that its start or its end could mean could be
  between two rides. Unlike a false start, it doesn't end a stretch of days without trips.
- With `--zone`, a trip's time that the clocks repeated or skipped keeps both readings, unless one would make
  the trip end before it starts. So windows widen, and two trips in that hour may be reported as overlapping.
  A count at such a time needs an offset.

### Trips and moves
- No move is implied to or from a trip's end that names no station.
- Records with the same bike, stations and times are one trip, even in a repeated hour. The one that's read
  first says whether its times have seconds.
- A trip may start at the moment when the last one ends. Two that both start and end at one moment overlap.
- No move is implied inside a group of trips that overlap even with open rides closed. The bike is certain
  nowhere from the trip before any overlapping group to the trip after it.
- A false start never makes a move or narrows a window. If it's at a station where the bike shouldn't have
  been, the bike isn't certain anywhere between the rides on either side. If the clocks leave a round trip's
  length unclear, the shorter reading decides whether it's a false start.
- Whether a ride is left open goes by its times as they're written, and by the time that really passed if the
  clocks changed. A false start or a skipped row under it doesn't make it open. It comes after a trip that
  took no time at the moment when it began, unless a third trip overlaps that one.

### Renumbering
- A table that could mean two things, or that goes in a circle without dates, is refused. So is a row with no
  old number, unless another row has freed its new one. A row such as `3,3` doesn't make its number both an
  old and a new one.
- Rows with one date happen at once. So 1 to 9 and 9 to 2 on the same date are two stations.
- Two old numbers with one new number are one station, even before the date. So are a closed station that has
  no row and one that's renumbered to its number.
- A reused number changes hands when the clocks first show the row's date, or jump past it. Each end of a
  trip goes by its own time as that's written, and has the new meaning from that very moment. In a repeated
  hour, the row's time needs an offset, and a trip with no offset is a bad row if its number changed hands
  between the two passes.

### Counts and stock
- stock.csv covers whole days, from the day of the first trip's start to that of the last, apart from calendar
  months in which no trip starts. A count of bikes outside those days isn't used.
- Nor is one during a false start at that station. If the false start's end has no seconds, that goes for the
  whole of its last minute.
- Times of counts and renumberings are exact, even without seconds. A count comes after any trip at the same
  moment. Two different counts for one station and moment are refused.
- Counts narrow the time between them only if both fit the trips and each other. One that the trips can't
  explain widens the bounds by the difference, as far as the counts on either side.
- If counts would make some stations' lowest stocks for an hour need more bikes than could be at them, counts
  don't raise those stations' lowest at any moment of that hour. If the outages need the same bike for only
  part of an hour, counts raise neither station above its `lowest` in stock.csv, and there's no warning.
- A count that needs a bike that's certain elsewhere, or surely on a ride that overlaps no other, is treated
  like those clashes. One at the very moment when that begins still holds until then. A bike is surely on a
  ride from the latest that it could have started until the earliest that it could have ended.
- Docks limit `highest` from their first count on, by the larger of the counts on either side, and after the
  last count, that one applies. They don't limit an hour in which the trips as they're written, or the counts
  in and around it, show more bikes than docks.

### The reports
- Minutes are time that really passed, and each cell or total is rounded once. So the rows may not add up to
  the total, which also has the full minutes of a day whose full cells are blank.
- A move whose window reaches a day that days.csv leaves out adds to no day's lowest.
- A start that the clocks left unclear belongs to the day of either reading.
- Days before the first trip or after the last get no warning, even if they're chosen.
- Outages that begin together, as those cut at the first chosen day do, are in order of state.
- An option that takes one value goes by its last, except for the two that can only be given once.
- Reports are replaced one at a time, each of them whole. Without `--service`, an earlier run's outages.csv
  and days.csv stay in the folder.
- A cell that a spreadsheet would run as a formula gets a ' in front.
