# Hidden Bike Move Finder

If a bike ends one trip at the park and starts the next at the station, somebody moved it. `bikemoves` is a
command for a bike share's operator. It reads your trip files, follows each bike from trip to trip, and
lists those unrecorded moves with the time in which each must have happened. It also gives the fewest and
the most bikes that each station could have held in each hour.

## Running it
Build the command once with `stet build -o tmp/bikemoves`. Then run it on the two months in example/:

    tmp/bikemoves example/2024-05.csv example/2024-06.csv \
      --renumbered example/renumbered.csv --counts example/counts.csv --out tmp/reports

It writes five reports in tmp/reports, and prints one line:

    8 trips by 3 bikes: 1 move, 1 overlap, 1 false start, 0 duplicates, 0 bad rows, 0 warnings

This is the whole of tmp/reports/moves.csv. Bike 501 was left at station 7 in the evening, and was at
station 31 by the next morning.

    bike,from_station,to_station,earliest,latest,doubtful,trip_before,trip_after
    501,7,31,2024-05-31 18:05:00,2024-06-01 07:46:00,no,example/2024-05.csv:5,example/2024-06.csv:2

The reports and this page use these words:
- An **overlap** is two trips of one bike at the same time, so one of them must be wrong.
- A **false start** is a trip of under a minute that ends where it began. A **duplicate** repeats another
  record. Both are set aside, and every other trip is a **ride**.
- A **bad row** can't be read as a trip. It stops the run, unless you ask for it to be skipped.
- A **hole** is a time between two of a bike's rides in which others may be missing. There is one if that
  time, with both its ends, has the start or the end of a skipped row of that bike, or any part of 21 or
  more whole days in a row on which no trip of any bike starts.
- A move's **window** runs from `earliest` to `latest`. The move is **doubtful** if there's a hole between
  its two rides or either overlaps another, and otherwise it's **sure**.

| Option | What it does |
|-|-|
| `-o`, `--out FOLDER` | Says where the reports go. It's required. |
| `--renumbered FILE`, `--counts FILE` | Name the table of renumbered stations and the dock counts. Each can only be given once. |
| `--zone America/New_York` | Names the clocks' time zone. Give it if the clocks change during your files, or if times have offsets. |
| `--day-first` | Reads 3/5/2024 as 3 May, and not as March 5. |
| `--column bike=Velo` | Adds a heading for `bike`, `start_time`, `end_time`, `start_station` or `end_station`. It can be repeated. |
| `--false-start 90s` | Changes the length under which a round trip is a false start. With 0s, none is. |
| `--skip-bad-rows` | Lists the trip files' bad rows, and carries on. |
| `--service` | Also reports when stations were empty or full. |
| `--from 2024-06-01`, `--to 2024-06-30` | Report on just those days, both included. Either may be given alone. |

The command exits with 1 for bad data, naming the file and line, with 2 for a wrong option or an unreadable
file, and with 3 if a report couldn't be saved. It holds all the trips in memory, so 31 million took 38
seconds and 5 GB. Many counts, or `--service` with very small stations, can double the time.

## What it reads
Every input is UTF-8 CSV with a header. Times look like `2024-05-31 18:05:00` or `5/31/2024 18:05`.

**Trip files** can come in any order, each with its own headings. The usual ones are known, such as `bikeid`,
`Bike number`, `starttime`, `started_at` and `from_station_id`. A trip's station may be empty. A time without
seconds means any moment of that minute, but a ride starts no later than an end that has seconds.

**The renumbering table** has the columns `old`, `new` and, optionally, `date`. An old number keeps meaning
its station until a dated row gives it to another, so trip files may switch early or late. Dates are only
needed where a number is reused. Reports call a station by its last number.

    old,new,date
    12,112,
    4,5,2024-06-01
    5,4,2024-06-01
    8,108,2024-06-01
    ,8,2024-07-15 09:00

Here 12 and 112 are one station, 4 and 5 swapped numbers at the start of June 1, and 8 became 108 before a
new station opened as 8. If a station closes and its number is reused, give it a row too, as in
`8,8-closed,2024-06-01`. A table with no date column is refused if some number is both old and new, and an
unread column has anything in it. If that column isn't the dates, add an empty `date` column.

**Dock counts** have the columns `station`, `time`, and one or both of `bikes` (how many stood there) and
`docks` (how many docks it has in all). If one of those two is missing, each unread column that has anything
in it gets a warning.

## What it writes
| File | What it lists |
|-|-|
| moves.csv | Each move, with the file and line of the rides on either side. |
| stock.csv | Each station's `lowest` and `highest` stock for each hour. These **bounds** hold at every moment of the hour. |
| overlaps.csv | Each ride that starts before an earlier one of the same bike has ended, with that ride. |
| set_aside.csv | Each false start, duplicate and skipped row. |
| warnings.csv | Whole months, or else 21 or more days, without trips; false starts in unexpected places; ignored columns of the counts; counts that don't fit the trips or aren't used; and hours in which two stations' counts need the same bikes. |

A bike is **certain** at a station between two rides that leave it there and take it again, unless there's a
hole between them. It then counts toward `lowest`. During a move or a hole it's only **possible**, and counts
toward `highest` at both ends. It's also possible at its first station until its first ride, and at its last
after its last. Counts narrow the bounds before and after them, and docks limit `highest`.

A ride was **left open** if it lasts over 24 hours, and another of the bike's rides starts after it does and
before it ends. For finding moves alone, it's taken as ending when it began, at no station. It still overlaps
those rides, so the moves beside them are doubtful.

## When stations were empty or full
With `--service`, the example also prints the sure and the possible minutes of all the stations. The second
half is left out if there's no count of docks.

    minutes empty: 85 to 6,170; minutes full: 0 to 0

Two more reports then cover the stations and days of stock.csv, except for 21 or more days in a row without
trips. **outages.csv** has each unbroken stretch of a state, from `from` until just before `until`.

| State | What the station's bounds say at that moment |
|-|-|
| `possibly_empty` | Its lowest is 0. |
| `surely_empty` | Its highest is 0. |
| `possibly_full` | Its highest is at least its docks, by the smaller of the counts on either side. |
| `surely_full` | Its lowest is at least its docks, by the larger of them. |

A sure stretch is also within a possible one. A station is never full before its first count of docks. While
the larger count is 0, it's closed, and in no state. Sure minutes are rounded down, and possible ones up.

**days.csv** has each station's sure and possible minutes for each day, and its fewest and most moves in and
out. The full cells are blank unless the docks were counted by the day's start. A move counts toward the
highest on every day that its window touches, so adding up that column can count it several times. It counts
toward the lowest only if it's sure, and touches just one day.

## Reporting on a week or a month
Add `--from 2024-06-01 --to 2024-06-30` to report on June alone. A date is always written that way, even with
`--day-first`, and goes by the reports' clocks. The other days are still read, checked and used to tell where
the bikes were, so give all the files that you have.

| Output | What it keeps |
|-|-|
| stock.csv, days.csv | Every station's rows for the chosen days. They gain no days. |
| outages.csv | Each stretch, cut at the first day's start and the last day's end. |
| moves.csv | Each move whose window touches those days, with its whole window. |
| overlaps.csv | Each pair in which either ride starts on those days, or both are under way at once on them. |
| set_aside.csv | Each row that starts on those days, and each skipped row that ends on them or whose start can't be read. |
| warnings.csv | Each warning about a column, or about a trip's start, a count or any part of a stretch on those days. A stretch without trips is named by its whole months if one of them has a chosen day, and otherwise by all its days. |
| The printed lines | The trips that start on those days, their bikes, and what the reports list. |

So one move, overlap, bad row or warning can be in two months' reports, as the example's move is.

## Limits
**These can give wrong answers with no warning.**
- An undated table such as `1,2` and `2,3` makes one station of all three. One forgotten date can merge
  stations too.
- A station can be `surely_empty` before it opens or after it closes. Counts of 0 docks avoid that.
- Free docks given as `docks` can make a station falsely `surely_full`. So can two merged stations' docks,
  which are taken as one station's. Earlier moves between merged stations are missed too.
- A mistyped `--column`, an unknown heading such as `start station no`, or a `time` column beside the table's
  `date` is ignored, which can make false sure moves.
- One ride that starts mid-month can hide that month's missing file, since only 21 whole days without trips
  make a hole. Missing rides then pass as sure moves.
- False moves also come from a station that changed its number twice in a day, unless its rows have times or
  no dates; from a trip that has only the old numbers though they were swapped during it; and from a month
  that has just names, or 5329.1 for 5329.10, unless the table lists them.
- A ride with a wrong end hides the moves under it if it lasts 24 hours or less, though its overlaps are
  listed. A longer one with no ride under it is taken as real.

**The bounds and the sure outages assume that the records tell the whole story.** No record shows a van that
brings a bike back to where it was, a stop at a third station, or a bike that's never ridden. They can also
be wrong if a trip or a count is wrong, or if the docks changed in a way that their counts don't show. A count
that reveals such a thing gets a warning, and the bounds around it widen. But it's only checked against the
trips and the count before it, so two that can't both be true get no warning if one between them fits each.
A bike that's out on a false start still counts as at its station. Broken bikes and docks count like any
others, so riders may have met longer outages than these.

**A skipped row doesn't always make a hole.** It makes none if its bike or both its times can't be read, or
if it's before the bike's first ride or after its last. Only its start and its end make holes, where they're
written, so a wrong time can doubt the wrong move. Its stations never count toward `highest`. If neither time
is written on the chosen days it may not be listed, so run once without dates to see them all.

**Order goes by the times as they're written.** So without seconds, two rides with the same stations in the
same minutes count as one, a false start that crosses into the next minute counts as a ride, and an overlap
of a few seconds can go unseen. Such a ride leaves its bike possible at its first station for the whole
minute, even if a later ride's seconds show that it had gone.

## What's proved, and what's tested
The compiler proves these rules for every input, from the cells that have been read up to the findings that
the reports are written from.
- **A row of the renumbering table never creates a move,** even if the trip files switch early or late,
  unless that number is reused in between.
- **Each trip is just one of** a ride, a false start and a duplicate. A false start ends where it began, and
  a duplicate repeats a trip that's kept.
- **Every ride that overlaps another is listed,** and each pair that's listed does overlap.
- **Between two rides in a row that overlap nothing, there's a move just when they name different stations.**
  Its window has all the time between them, whatever the seconds were, and it's doubtful just when they have
  a hole between them. A move beside an overlap is always doubtful.
- **By its trips, a bike is never certain in two places at once,** or during one of its rides as that's
  written, and it counts at most once at a station.
- **If the records tell the whole story, a station's real stock is within its bounds,** and no count is
  called unexplained. That means that bikes came and went only when their trips allow, the counts are true,
  and the docks were between their counts on either side and had room.
- **On the same terms, a station really was empty or full throughout a sure stretch.** Whenever it was open
  and really was empty, or full once its docks were counted, a possible stretch says so, if the report covers
  that time.
- **Each day's moves are within its bounds,** however they fell within their windows.
- **Nothing is written until the inputs have been read.**

Take everything else as only tested, including:
- reading files, headings, times and options, handing them to the proved code, writing the reports, and
  never crashing;
- which renumbering tables are accepted, finding the holes, and most moves beside a ride that was left open;
- that counts never put one bike in two stations' `lowest`, make it fill both, or make it certain while it's
  surely on a ride that overlaps no other;
- how far a count that doesn't fit widens the bounds, when docks lower `highest`, and that the outages agree
  with stock.csv;
- which hours and days are covered, what the reports keep for the chosen days, the warnings that are listed,
  and the totals.

The tests compare all seven reports with a slow, plain model on messy records, and the bounds with every
possible history of small stations. They also run the command on made-up cities where each bike's real place
is known, on a failing disk, and on a million trips. To check everything, run `stet prove --thorough` and
then `stet test --thorough --scripts`. `stet prove --list-claims` prints all that's proved, in exact terms.

## Working on the code
Start with `run` in src/main.stet. It reads the files, has findings.stet follow each bike and build each
station's history (stock.stet), settles counts that need the same bike in contests.stet, and writes through
reports.stet. A module's tests are beside it, those of the whole command are in src/end_to_end/, and longer
proofs are in src/proofs/. [NOTES.md](NOTES.md) has the rules that must always hold, and the finer ones that
this page leaves out.
