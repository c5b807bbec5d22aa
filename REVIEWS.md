# Reviews

## 2027-01-08, after `--from` and `--to`
One small bug was found. The gaps after it matter more, but an owner could have wanted them.

### What was tried
- About 18,000 generated fleets, with mixed seconds and offsets, around midnights and changes of the
  clocks. In half, the real place of each bike was known, and the moves, windows, stock and outages all
  fitted it. The rest had overlaps, open rides, skipped rows and wrong counts, and never needed more bikes
  than there were. Chosen days always gave the whole run's rows of stock, days and moves, and nothing crashed.
- 42 ways to write a time, 16 ways to write `--from` and `--to`, and counts of 4,294,967,295.
- Files that were cut short, joined together, given twice or piped in; other encodings and line endings;
  a report as an input; and inputs that a report reaches by a link. No input was overwritten.
- Cities of up to 1.7 million trips or 2.9 million counts, true and wrong, which took 11 seconds at most.
  With a new bike number on each of 1.7 million trips, counts and `--service` took 80.

### Bug: a count makes a bike certain at a station during one of its rides
Run `bikemoves t.csv --counts c.csv --service -o out` on these two files:

    bike,start,end,from,to
    1,2024-05-01 08:00:00,2024-05-01 08:10:00,3,1
    1,2024-05-01 09:00,2024-05-01 09:00,1,2
    1,2024-05-01 09:00:10,2024-05-01 09:30:00,2,3

    station,time,bikes,docks
    1,2024-05-01 00:00,,1
    1,2024-05-01 09:00:50,1,

**The right answer.** The only bike is on a ride from 09:00:10, so it can't surely fill station 1 after
that, and the count should get a warning. Rule 2 of NOTES.md says that no bike is certainly present "even by
way of counts, or during one of its rides". Open question 3 only lets it count toward `highest`.

**What it did.** It printed `0 warnings`, and outages.csv has the row below. The error is under a minute.

    1,surely_full,2024-05-01 08:10:00,2024-05-01 09:00:50,50

### Gaps for the owner to decide
Each was seen in a run. README.md or NOTES.md names or allows all but 5 and 10. The likeliest harm is first.

1. **Should a week with no data get a warning?** With trips on May 1 and July 28, `--service --from
   2024-07-08 --to 2024-07-14` prints `0 warnings` and `minutes empty: 0 to 0`, and stock.csv has the whole
   week. If the second trip is on June 28, June 8 to 14 does get a warning.
2. **Should one ride hide a missing month?** June's file is left out, and July's has a ride that began on
   June 15. There's no warning, a move from May 31 to July 1 is sure, and so are outages of all June.
3. **Should a skipped row that can't be placed cast doubt?** A ride from 2 to 3 with an empty start is
   listed, but moves.csv has it as a sure move. If its start says 2042 for 2024, then with `--from` and `--to` it
   isn't even listed, and the run prints `0 bad rows`. A station that only skipped rows took a bike to
   is `surely_empty` while it's there.
4. **Should an unread column get a warning when a worse one is read in its place?**
   - With `start station` (names) and `start station no`, the names are used. After a month with numbers,
     a bike that stayed put gets a sure move from `2` to `Park`.
   - With `old,new,date,time`, the time is ignored. If 4 and 5 swap at 14:00, a bike that's left at 4 in the
     morning and taken from 5 in the afternoon gets a sure move.
5. **Should one merged station's docks stand for both?** With 1 and 2 renumbered to 9 in June, and one
   dock counted at each at different times in May, 9 has one dock in May. It's `surely_full` with one bike,
   though a dock is free. README.md only says that earlier moves between them are missed.
6. **Should a false start without seconds narrow a window?** A bike is left at 2 at 8:10, goes from 2 to
   2 from 9:00 to 9:01, and is taken from 3 at noon. That may have been two seconds, but the window starts at 9:01.
   Half of all 30-second false starts cross a minute like this.
7. **Should moves under a wrong end of 24 hours or less be written?** A 23-hour record hides the move
   between two rides under it. So does the repeated hour, for rides at 1:05 and 1:40. The overlaps are listed.
8. **Should a run without `--service` leave an earlier run's outages.csv and days.csv?** After `--from
   2024-05-02`, the folder's days.csv still has May 1, which looks like a breach of rule 12.
9. **Should the written order make a sure move within one minute?** A ride from 1 to 2, from 9:00:10 to 9:00:50,
   that's repeated without seconds gives a sure move from 2 to 1.
10. **Should a ride from 9:00:20 to 9:00 be refused?** It stops the run with "the trip ends before it
    starts", though 9:00 means any moment of that minute, and a ride from 9:00 to 9:00:20 is accepted.
11. **Does rule 13 go by dates as they're written?** In America/Asuncion, a trip at the skipped time
    2023-10-01 00:30 adds all of September 30 to the reports. So `--from 2023-10-01` changes them, though
    no earlier date is in the file.

## 2027-01-08, a second look at the same code
Three bugs were found, of which the first matters most. The bug and the gaps above still stand.

### What was tried
- 6,000 generated cities, each run with fixed numbers and then as an operator might export it: with swapped
  and reused numbers in the trips and the counts, and shuffled and repeated rows in three files of different
  layouts. The moves, stock, outages, days and kinds of warning were always the same.
- 27,000 single bikes with messy rides, to see that each counts only once at a station. That found bug 2.
- Repeated and mistyped options, tables that could mean two things, and counts that disagree.
- Three runs into one folder at once, and runs that were killed. Every report was whole, though a killed
  run leaves a hidden `.saving~` file.
- A million trips with a very busy station, or with 1 in 1,000 left open, which took 13 seconds at most.

### Bug 1: all but the last `--renumbered` or `--counts` file is dropped in silence
Run `bikemoves t.csv --renumbered a.csv --renumbered b.csv -o out`. Under the heading `old,new`, a.csv has
`2,12` and b.csv has `3,13`. This is t.csv:

    bike,start,end,from,to
    1,2024-05-01 08:00:00,2024-05-01 08:10:00,1,2
    1,2024-05-01 09:00:00,2024-05-01 09:10:00,12,3

**The right answer.** No move, or else a refusal of the second option. SPEC.md says that a station that only
changed its number never creates a move. The help doesn't offer to repeat these options, but trips come in
monthly files, so a user could well give a table or counts for each month.

**What it did.** It printed `1 move` and `0 warnings`, and wrote a sure move from 2 to 12. Counts are lost
in the same way: a station where the first file counted 5 bikes was `surely_empty` at that time. The dropped
file needn't exist, and isn't protected. `--counts out/stock.csv --counts c2.csv -o out` overwrote it,
though NOTES.md says that an input never is.

### Bug 2: one bike counts twice at a station when the clocks change
Run `bikemoves t.csv --zone America/New_York -o out` on:

    bike,start,end,from,to
    1,2024-11-03 01:10:00,2024-11-03 01:30:00,1,1

**The right answer.** Station 1's `highest` is 1, since there's only one bike. README.md says that a bike
counts only once at a station, and it does if the same times are written without seconds.

**What it did.** `highest` is 2 in both of the 01:00 hours. With two docks, the station is `possibly_full`
for 40 minutes, and a count of 2 bikes at `01:45:00-04:00` gets no warning. A skipped hour does it too.

### Bug 3: a count between two that can't both be true hides their warning
Run `bikemoves t.csv --counts c.csv -o out` on these two files:

    bike,start,end,from,to
    1,2024-05-01 07:00:00,2024-05-01 07:10:00,3,1
    1,2024-05-01 19:00:00,2024-05-01 19:10:00,2,3
    2,2024-05-01 09:00:00,2024-05-01 09:10:00,3,4
    2,2024-05-01 20:00:00,2024-05-01 20:10:00,1,3

    station,time,bikes
    1,2024-05-01 08:00,0
    1,2024-05-01 12:00,1
    1,2024-05-01 16:00,2

**The right answer.** A warning. Bike 1 had gone by 8:00 and only bike 2 comes later, so 2 at 16:00 needs a
van that the trips don't show. README.md says that if a count reveals such a thing, it gets a warning.

**What it did.** It printed `0 warnings`, and used all three counts to narrow the bounds. Without the count
at noon, it does warn that "the count is 2 where the trips and line 2 allow 0 to 1".

### More gaps for the owner to decide
Each was seen in a run, and no rule forbids it. The likeliest harm is first.

1. **Should a table that merges stations for want of dates get a warning?** If every number goes up by one
   (`1,2`, `2,3` and so on) with no dates, they all become one station. With 1,000 stations, about 50,000
   moves became `0 moves` and `0 warnings`, and the run took 29 seconds in place of 1. One forgotten date
   does it too: `8,108,` beside `7,8,2024-06-01` loses the moves between 7 and 8.
2. **Should more bikes than docks get a warning?** If `docks` holds the free docks, a station with 2 bikes
   and 1 free dock is `surely_full`. One with none free, which really is full, is closed and in no state.
3. **Should a station be empty before it opens, or after it closes?** With `8,8-closed,2024-05-02` and
   `,8,2024-05-20`, each is `surely_empty` for the 18 or 19 days when it didn't exist. That was 95% of
   the printed sure minutes. Only counts of 0 docks avoid it.
4. **Should docks at a station that no trip names get a warning?** If the counts say `Park` where the trips
   say `2`, Park is a new station that adds 1,440 sure empty minutes a day, and 2 is never full.
5. **Should a `--column` that matches no file be refused?** With `start_station=OrignID` for `Origin ID`,
   the names under `start station` are read in its place, while the ends have numbers. There's no warning.
6. **Should an open ride cost its bike all later certainty?** In a year of a million trips, giving 1 in
   1,000 an end in 2099 listed 147,730 overlaps, and took the sure empty minutes from 60,448 to 0.
7. **Should a stray false start make a move doubtful?** A bike is left at 2, has a false start at 7 and is
   taken from 3. There's a warning, but the move from 2 to 3 is sure, and days.csv allows 7 no move at all.
8. **Should more ids be cleaned up?** A `2` with a no-break space after it gives a sure move from 2 to 2, as
   it looks. `0` and `-1`, which an export may use for no station, make sure moves too.
9. **Should two counts be used together?** With bug 3's trips and counts of 2 at 16:00 and 18:00, both bikes
   must have stood there in between, but `lowest` is 1. The bound is true, but looser than it need be.

## 2027-01-08, what has been fixed since
From the first review, the bug, gap 1, and gap 3 where the row's end can be read. The owner chose no warning
for the bug's count. From the second, bugs 1 and 2. Bug 3 and the other gaps still stand.
