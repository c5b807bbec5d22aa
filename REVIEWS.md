# Reviews

## 2027-01-08, after `--from` and `--to`
One small bug was found. The gaps after it matter more, but an owner could have wanted them.

### What was tried
- About 18,000 generated fleets, with mixed seconds and offsets, around midnights and changes of the
  clocks. In half, the real place of each bike was known, and the moves, windows, stock and outages all
  fitted it. The rest had overlaps, open rides, skipped rows and wrong counts, and never needed more bikes
  than there were. Chosen days always gave the whole run's rows of stock, days and moves, and nothing crashed.
- 42 ways to write a time, 16 ways to write `--from` and `--to`, and counts of 4,294,967,295.
- Files that were cut short, joined together, given twice or piped in; other encodings and line endings;
  a report as an input; and inputs that a report reaches by a link. No input was overwritten.
- Cities of up to 1.7 million trips or 2.9 million counts, true and wrong, which took 11 seconds at most.
  With a new bike number on each of 1.7 million trips, counts and `--service` took 80.

### Bug: a count makes a bike certain at a station during one of its rides
Run `bikemoves t.csv --counts c.csv --service -o out` on these two files:

    bike,start,end,from,to
    1,2024-05-01 08:00:00,2024-05-01 08:10:00,3,1
    1,2024-05-01 09:00,2024-05-01 09:00,1,2
    1,2024-05-01 09:00:10,2024-05-01 09:30:00,2,3

    station,time,bikes,docks
    1,2024-05-01 00:00,,1
    1,2024-05-01 09:00:50,1,

**The right answer.** The only bike is on a ride from 09:00:10, so it can't surely fill station 1 after
that, and the count should get a warning. Rule 2 of NOTES.md says that no bike is certainly present "even by
way of counts, or during one of its rides". Open question 3 only lets it count toward `highest`.

**What it did.** It printed `0 warnings`, and outages.csv has the row below. The error is under a minute.

    1,surely_full,2024-05-01 08:10:00,2024-05-01 09:00:50,50

### Gaps for the owner to decide
Each was seen in a run. README.md or NOTES.md names or allows all but 5 and 10. The likeliest harm is first.

1. **Should a week with no data get a warning?** With trips on May 1 and July 28, `--service --from
   2024-07-08 --to 2024-07-14` prints `0 warnings` and `minutes empty: 0 to 0`, and stock.csv has the whole
   week. If the second trip is on June 28, June 8 to 14 does get a warning.
2. **Should one ride hide a missing month?** June's file is left out, and July's has a ride that began on
   June 15. There's no warning, a move from May 31 to July 1 is sure, and so are outages of all June.
3. **Should a skipped row that can't be placed cast doubt?** A ride from 2 to 3 with an empty start is
   listed, but moves.csv has it as a sure move. If its start says 2042 for 2024, then with `--from` and `--to` it
   isn't even listed, and the run prints `0 bad rows`. A station that only skipped rows took a bike to
   is `surely_empty` while it's there.
4. **Should an unread column get a warning when a worse one is read in its place?**
   - With `start station` (names) and `start station no`, the names are used. After a month with numbers,
     a bike that stayed put gets a sure move from `2` to `Park`.
   - With `old,new,date,time`, the time is ignored. If 4 and 5 swap at 14:00, a bike that's left at 4 in the
     morning and taken from 5 in the afternoon gets a sure move.
5. **Should one merged station's docks stand for both?** With 1 and 2 renumbered to 9 in June, and one
   dock counted at each at different times in May, 9 has one dock in May. It's `surely_full` with one bike,
   though a dock is free. README.md only says that earlier moves between them are missed.
6. **Should a false start without seconds narrow a window?** A bike is left at 2 at 8:10, goes from 2 to
   2 from 9:00 to 9:01, and is taken from 3 at noon. That may have been two seconds, but the window starts at 9:01.
   Half of all 30-second false starts cross a minute like this.
7. **Should moves under a wrong end of 24 hours or less be written?** A 23-hour record hides the move
   between two rides under it. So does the repeated hour, for rides at 1:05 and 1:40. The overlaps are listed.
8. **Should a run without `--service` leave an earlier run's outages.csv and days.csv?** After `--from
   2024-05-02`, the folder's days.csv still has May 1, which looks like a breach of rule 12.
9. **Should the written order make a sure move within one minute?** A ride from 1 to 2, from 9:00:10 to 9:00:50,
   that's repeated without seconds gives a sure move from 2 to 1.
10. **Should a ride from 9:00:20 to 9:00 be refused?** It stops the run with "the trip ends before it
    starts", though 9:00 means any moment of that minute, and a ride from 9:00 to 9:00:20 is accepted.
11. **Does rule 13 go by dates as they're written?** In America/Asuncion, a trip at the skipped time
    2023-10-01 00:30 adds all of September 30 to the reports. So `--from 2023-10-01` changes them, though
    no earlier date is in the file.
