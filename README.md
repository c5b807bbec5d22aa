# Hidden Bike Move Finder

If a bike ends one trip at the park and starts the next at the station, somebody moved it.
`bikemoves` chains a bike share's trips bike by bike, writes those unrecorded moves with their time
windows, and gives each station's lowest and highest possible stock by hour. It can also report when
stations stood empty or full, and each day's moves.

## Running it

    stet build -o tmp/bikemoves
    tmp/bikemoves example/2024-05.csv example/2024-06.csv \
      --renumbered example/renumbered.csv --counts example/counts.csv --out tmp/reports

That prints `8 trips by 3 bikes: 1 move, 1 overlap, 1 false start, …`, and tmp/reports/moves.csv has:

    bike,from_station,to_station,earliest,latest,doubtful,trip_before,trip_after
    501,7,31,2024-05-31 18:05:00,2024-06-01 07:46:00,no,example/2024-05.csv:5,example/2024-06.csv:2

| Option | What it does |
|-|-|
| `-o`, `--out FOLDER` | Says where the reports go. It's required. |
| `--renumbered FILE`, `--counts FILE` | Name the table of renumbered stations and the dock counts. Each can only be given once. |
| `--zone America/New_York` | Names the clocks' time zone. Give it if the clocks change during your files, or if times have offsets. |
| `--day-first` | Reads 3/5/2024 as 3 May, and not as March 5. |
| `--false-start 90s` | Sets aside shorter trips that end where they began. The default is 60s, and 0s keeps them all. |
| `--column bike=Velo` | Adds a heading for `bike`, `start_time`, `end_time`, `start_station` or `end_station`. It can be repeated. |
| `--skip-bad-rows` | Lists the trips that can't be read, and carries on. A skipped ride can look like a doubtful move. |
| `--service` | Also writes outages.csv and days.csv, and prints the minutes that stations were empty or full. |
| `--from 2024-06-01`, `--to 2024-06-30` | Report on just those days, both included. Either may be given alone. |

It exits with 1 for bad data, naming the file and line, with 2 for a wrong option or an unreadable
file, and with 3 if a report couldn't be saved. It holds all the trips in memory: 4.5 million took 5
seconds and 1 GB, and 31 million took 38 seconds and 5 GB. Counts of bikes at every station add about half
to the time and a third to the memory. On two million trips and four cores, `--service` adds about a
fifth to the time, or doubles it if stations are so small that most trips begin or end an outage.

## What it reads
Every input is UTF-8 CSV with a header. Times look like `2024-05-31 18:05:00` or `5/31/2024 18:05`.
A trip's time without seconds means any moment of that minute, so the bounds allow for any seconds, and
a move before it runs to the minute's end. But a ride starts no later than an end that has seconds.

**Trip files** can come in any order, each with its own headings. The usual ones are known (`bikeid`,
`Bike number`, `starttime`, `started_at`, `from_station_id` and so on). A trip's station may be empty.

**The renumbering table** has the columns `old`, `new` and, optionally, `date`. An old number keeps
meaning its station until a dated row gives it to another, so trip files may switch early or late.
Dates are only needed where a number is reused. Reports call a station by its last number.

    old,new,date
    12,112,
    4,5,2024-06-01
    5,4,2024-06-01
    8,108,2024-06-01
    ,8,2024-07-15 09:00

Here 12 and 112 are one station, 4 and 5 swapped numbers at the start of June 1, and 8 became 108
before a new station opened as 8. If a station closes and its number is reused, give it a row too, as in
`8,8-closed,2024-06-01`.

A table with no date column is refused if some number is both an old and a new one, and an unread column
has anything in it. If that column isn't the dates, add an empty `date` column.

**Dock counts** have the columns `station`, `time`, and one or both of `bikes` (how many stood there)
and `docks` (how many docks it has in all). If one of those two is missing, each unread column that has
anything in it gets a warning.

## What it writes
| File | One row for each |
|-|-|
| moves.csv | implied move, with its window and the file and line of the trips on either side. It's `doubtful` if one of those overlaps another trip, or there's a hole between them. |
| stock.csv | station and hour, with bounds that hold at every moment of that hour |
| overlaps.csv | trip that starts before an earlier trip of the same bike has ended, with that trip |
| set_aside.csv | false start, repeated record or skipped row |
| warnings.csv | stretch of whole months, or else of 21 or more days, with no trips, false start in an unexpected place, ignored column of the counts, count that doesn't fit the trips or isn't used, or stretch of hours in which a station's counts need the same bikes as another's |

A ride was **left open** if it lasts over 24 hours, and another of the bike's rides starts after it does
and before it ends. For finding moves alone, it's taken as ending when it began, at no station. It still
overlaps those rides, so the moves beside them are doubtful.

There's a **hole** between two of a bike's rides if that time, with both ends, has the start or the end of
a skipped row of that bike, or any part of 21 or more whole days in a row on which no trip of any bike starts.

A bike counts toward `lowest` between two trips at the same station, unless there's a hole between
them. During a move or a hole it counts toward `highest` at both ends, and so it does before its first
trip and after its last. Counts narrow the bounds before and after them, and docks limit `highest`.

## When stations were empty or full
With `--service`, the command above also prints the sure and possible minutes of all the stations:

    minutes empty: 85 to 6,170; minutes full: 0 to 0

The second half is left out if there's no count of docks. Two more reports cover the stations and days of
stock.csv, except stretches of 21 or more days without trips.

**outages.csv** has a row for each unbroken stretch of a state, from `from` until just before `until`. A
sure stretch is also within a possible one.

    station,state,from,until,minutes
    112,possibly_empty,2024-05-31 00:00:00,2024-05-31 09:25:00,565
    112,surely_empty,2024-05-31 08:00:00,2024-05-31 09:25:00,85

| State | The station's bounds at that moment, with counts |
|-|-|
| `possibly_empty` | Its lowest is 0. |
| `surely_empty` | Its highest is 0. |
| `possibly_full` | Its highest is at least its docks, by the smaller of the counts on either side. |
| `surely_full` | Its lowest is at least its docks, by the larger of them. |

A station is never full before its first count of docks. While the larger count is 0, it's closed, and in
no state. Minutes are rounded down if they're sure, and up if they're possible.

**days.csv** has each station's sure and possible minutes for each day, and its moves in and out.

    station,day,empty_lowest,empty_highest,full_lowest,full_highest,in_lowest,in_highest,out_lowest,out_highest
    31,2024-06-01,0,975,0,0,0,1,0,0
    112,2024-05-31,85,565,,,0,0,0,0

The full cells are blank unless the docks were counted by the day's start. A move counts toward the
highest on every day that its window touches, so adding up that column can count it several times. It
counts toward the lowest only if it isn't doubtful, and touches just one day.

**A sure outage is only as sure as the stock bounds,** which have the limits below. It can be wrong if:
- a van brought or took bikes in a way that no trip shows, as when it took one away and brought it back,
  or left one that was moved again before its next ride;
- a bike stood there that's never ridden in your files, or that a skipped or missing ride left there;
- rides are missing, a trip's time or station is wrong, or the table lacks a renumbering;
- a count of bikes is wrong, or the docks changed in a way that their counts don't show;
- a bike was out on a false start, which frees a dock while the station still counts as full.

Broken bikes and docks count like any others, so riders may have met longer outages than these.

## Reporting on a week or a month
    tmp/bikemoves example/2024-05.csv example/2024-06.csv \
      --renumbered example/renumbered.csv --counts example/counts.csv --out tmp/june \
      --service --from 2024-06-01 --to 2024-06-30

That prints June's totals, and the reports leave out May:

    2 trips by 2 bikes: 1 move, 0 overlaps, 0 false starts, 0 duplicates, 0 bad rows, 0 warnings
    minutes empty: 0 to 3,315; minutes full: 0 to 0

A date is always written `2024-06-01`, even with `--day-first`, and goes by the same clocks as the
reports. The other days' trips and counts still tell where the bikes were, so give all the files that you
have. They're all read and checked, so a week takes about as long as the whole.

| Output | What's left |
|-|-|
| stock.csv, days.csv | the rows for the chosen days. They gain none, so here there's just June 1. |
| outages.csv | each stretch, cut at the first day's start and the last day's end |
| moves.csv | each move whose window touches those days, with its whole window |
| overlaps.csv | each pair in which either trip starts on those days, or both are under way at once on them |
| set_aside.csv | each row that starts on those days, and each skipped row that ends on them or whose start can't be read |
| warnings.csv | each warning about a column, or about a trip, a count or any part of a stretch on those days. A stretch without trips is named by its whole months if one of them has a chosen day, and otherwise by all its days. |
| The printed lines | the trips that start on those days, their bikes, and what the reports list |

The example's move was made in the night of May 31, so it's in both May's report and June's. Adding up
several reports' moves, overlaps, bad rows or warnings can count one more than once.

## Limits
**The bounds assume that bikes only made the moves that the records imply.** No record shows a van that
brings a bike back to where it was, a stop at a third station, or a bike that's never ridden. If a
count reveals such a thing, it gets a warning, and the bounds around it widen to include it. But a count
is only checked against the trips and the count before it, so two that can't both be true get no warning
if one between them fits each. The bounds also count a bike that's out on a false start as still at its
station.

**Some missing records make no hole,** so their rides can still pass as sure moves:
- a skipped row whose bike can't be read, or neither of whose times can, which is only listed in
  set_aside.csv;
- a skipped row whose times are both wrong, or that has one wrong and one that can't be read. A wrong time
  makes its hole where it's written, so it can also make another move doubtful;
- a skipped row that starts before one ride ends and ends after the next one starts, since the time between
  its start and its end isn't a hole;
- a row that was never in the files, or a missing file, if that leaves fewer than 21 whole days in a
  row without trips.

Even across a hole, the bike doesn't count toward `highest` at stations that only its missing rides went
to. A skipped row before a bike's first ride, or after its last, changes nothing. With `--from` or `--to`,
a skipped row isn't listed if its start is written on another day, and its end is too or can't be read. So
run once without dates to see them all.

**A wrong end time isn't always noticed.** A ride of 24 hours or less still hides the moves under it,
though its overlaps are listed. A longer one with no ride under it is taken as real.

**Order goes by the times as they're written.** So without seconds, two rides with the same stations in
the same minutes count as one, a false start that crosses into the next minute counts as a ride, and
an overlap of a few seconds can go unseen. A ride without seconds leaves its bike possible at its first
station for the whole minute, even if a later ride's seconds show that it had gone. A count can't make it
certain there once it's certain elsewhere, or surely on a ride that overlaps no other.

**Stations are only as good as the table.**
- If two stations merged, earlier moves between them are missed.
- These can look like moves: a station that changed its number twice in a day, unless its rows have
  times or no dates; a trip that has only the old numbers though they were swapped during it; and a
  month that has just names, or 5329.1 for 5329.10, unless the table lists them.

## What's proved, and what's tested
The proofs start from the cells that have been read, and stop before the reports are written. It's also
proved that nothing is written until the inputs have been read. Reading files, times and headings, telling
which times have seconds, handing all that to the proved code, refusing a repeated option, writing the
reports and never crashing are only tested.

Below, a ride is a trip that isn't set aside. Order and overlaps go by the times as they're written.
Except under Chosen days, the rules are about a run without `--from` and `--to`.

### Renumbering
- A row's old and new numbers mean one station, so no move joins them. The trip files may switch early
  or late, unless that number is reused in between.
- A number means itself if no row changes it, or once it's been given out again.
- In an hour that the clocks repeated, a trip is kept only if its stations are the same both times.

Only tested: which tables are accepted.

### Setting aside
- Each trip is just one of a ride, a false start and a duplicate.
- A duplicate repeats the trip that it names. That trip is kept, and no repeat is.
- A false start ends where it began. A trip that does so is a false start if it was surely under the
  limit, and isn't if it surely wasn't.

### Overlaps and moves
- Every ride that overlaps another is listed, and each pair that's listed does overlap.
- Between two rides in a row that overlap nothing, there's a move just when both name a station and the
  stations differ. It's doubtful just when a hole is between them.
- A move beside an overlap is always doubtful. Unless a ride was left open, it's only found if the bike
  moved whichever of the overlapping rides is right.
- No move goes from a station to itself.
- Just the rides that were left open are taken as ending when they began. If two rides under one are then
  in a row and overlap nothing, their move is found.
- Away from open rides, a move's window runs from the earliest that the ride before could have ended to
  the latest that the ride after could have started, whatever the seconds were.
- A ride starts no later than an end that has seconds.

Only tested: the other moves beside an open ride and their windows, and finding the holes.

### Where a bike was, by its trips alone
A bike counts toward a station's `lowest` while it's **certain** there, and toward its `highest` while
it's **possible** there.
- It counts at most once at a station.
- It's never certain in two places at once, or during one of its rides as that's written.
- It's certain between two rides at one station, allowing for any seconds, and nowhere else. Even there it
  isn't if either ride overlaps another, a false start disagrees or there's a hole.
- It's possible at both ends of a move for the whole window. Under an open ride, it may stop being
  possible at the first end sooner, once a later ride has surely started.
- It's possible at its first station until its first ride, and at its last station after its last.

Only tested: that it's possible nowhere else, and which false starts get a warning. If a bike has a ride
without seconds that ends in the minute when it starts, or one that starts and ends in a repeated or
skipped hour, then it's also only tested that the bike is certain wherever it should be.

### Stock and outages
Every bike's time at a station goes into that station's bounds, just once. Every count of bikes is used,
unless the trips don't cover its day or it's during a false start there, and then it's listed as unused.
If the trips rule out a count that's used, it's always called unexplained.

These rules are proved **if the records tell the whole story:** bikes came and went only when their trips
allow, the counts are true, and a station's docks were between their counts on either side and had room.
[Limits](#limits) says how that can fail.
- A station's real stock is within its hour's bounds at every moment.
- No count is called unexplained, and a station's counts don't widen the bounds that its trips give.
- A station really was empty or full throughout a sure stretch.
- Whenever an open station really was empty, or full once its docks were counted, a possible stretch
  says so, if the report covers that time.
- An open station is surely empty whenever its trips alone show that. One with a bike that's certain by
  its trips isn't possibly empty.

On any records, two stretches of one state never touch, each day gets just its own parts of them, and
rounding takes a length to the whole minute below or above.

**It's only tested that counts never put one bike in two stations' `lowest`, make it fill both, or make it
certain while it's surely on a ride that overlaps no other.** Just one step of that check is proved: its
list of where each bike could be leaves out the times when the bike is certain elsewhere or on such a ride.

Also only tested:
- how far a count that doesn't fit widens the bounds, and when docks lower `highest`;
- that full and closed go by just the two nearest counts of docks;
- that the outages agree with stock.csv;
- which hours and days are covered (that the hours are in order is checked as the command runs);
- adding up the minutes, which way each state is rounded, the blank cells and the order of the rows.

### Each day's moves
- Each move is counted just once at each of its two stations.
- Each day's totals are within its bounds, however the moves fell within their windows, and whether or
  not the doubtful ones were made.

### Chosen days
Telling whether a moment is on one of the chosen days is only tested. If that's right, then:
- No outage has any time outside those days.
- The rules that pick the hours, moves and overlaps for those days are as described under
  [Reporting on a week or a month](#reporting-on-a-week-or-a-month).

Only tested: that the other reports and the printed totals go by those rules, that a stretch without trips
gets its warning, and that wide enough dates change nothing.

### The tests
They compare all seven reports with a plain model on messy records, and the chosen days' reports with
whole ones that are cut down by hand. They compare the bounds with every possible history of small
stations, and with the real stock when the seconds are dropped. They also run the command on generated
cities where each bike's real place is known, on a failing disk, on a million trips, and on ten years of
three bikes.
