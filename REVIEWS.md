# Reviews

## 2027-01-08, at ec7ff74
**No bug found.**

### What was tried
- About 10,700 random plans against a separate model that lists every instant. They had overlapping schedules, mixed units, costly drop-offs, seasons over New Year and Feb 29, and starts from the year 4 to 9990. About 5,300 got a forecast, of which 700 were moved by a fetch season and 2,400 had a short needed date. The rest had no date, or needed one outside the season. Every figure, note, offer and exit code matched, as did the 16 given cases.
- About 100 odd plans: fetch seasons a day either side of the release, malformed numbers, dates and times, the largest values, the calendar's ends, control characters, and other encodings and line breaks.
- A plan given twice, cut short at every character and reached through a link, the output fed back in, and a full disk.
- Speed. Ten years of twenty schedules with a short needed date took at most 3 s, and a forecast of 100,000 schedules 0.6 s.

### For the owner to decide
These break no written rule, but could hurt a user. "The example" is examples/varmland.plan.

1. **A fetch season that's out of reach gets no advice.** Add `fetch from 2028-06-01 to 2028-08-31` and `need 2028-06-01` to the example. It exits with 1, and says only that the battery alone would allow 2028-03-11, as the ticket asks. Yet `after 17 positions` or a battery of 15596.3 mAh makes that date safe. With `fetch from Jun to Aug` both are offered, only because the summer before has a safe day. Should a needed date get its rows here too?
2. **Dropping off earlier can break the reserve, with no warning.** Start on 2027-03-01 with 135 mAh, no reserve, `draw 0.5 mAh a day`, `release 100 mAh`, `cold Mar 25%` and no other cost. The release date is 2027-05-01, but 2027-03-31 is short by 9.4 mAh. It takes a costly drop-off, and was settled in the needed-date ticket.
3. **A plan that has lost its last lines can get a date that's too late.** Cut the example after its `usual` schedule, and it gives 2028-10-15 in place of 2028-03-11. What's left is a valid plan, and the forecast doesn't say which schedules it counted. Should it?
4. **The slow plans that README.md names do take minutes.** Twenty schedules of 60 to 79 s on a ten-year battery take 0.2 s, but 152 s with `need 9999-12-31`. Three hundred of about an hour, just short of a ten-year need, take 88 s. A thousand one-day periods with a short needed date take only 1 s, but 940 MB. None is likely for a real collar.

## 2027-01-08, second review, at 1fd597b
**No bug found.** The code is the same as above, so this review looked elsewhere, and tried the program that `stet release` builds too.

### What was tried
- About 33,000 typos, each one word or one character away from a plan that has every kind of line. A separate reader and model agreed on which are refused and at what line, and on the date, totals, Cold column and verdict of the 2,000 that get a forecast. Fifteen long-lived ones were left out.
- About 2,900 random plans with just the battery that the needed date takes, and again with one picocoulomb less. They had shuffled lines, intervals of up to 400 days, and lives across 2100 and 2400. The verdict always turned at that picocoulomb, and moving a plan 400 years on changed only its years. All 6,400 offers, written back in as printed, were safe and gave the date shown.
- About 100 other ways to write a time, a date, a season, a penalty or a name.
- Input from a terminal, a named pipe, a pipe that stalls for a minute, a non-blocking pipe and a connection that breaks mid-plan. Closed streams, a slow reader, a limit on file size, odd file names, and files joined together. A failed read never got a forecast, and lost output exited with 3.
- Speed, with a short needed date. Daily dusk and dawn positions for five years (3,650 lines), weekly studies and one-second bursts took under a second, and twenty dense schedules for ten years under 2 s. The slowest took 8 s: twenty schedules of 2 to 21 s, and 730 schedules with a need in 9999.

### For the owner to decide
These break no written rule either. The four above still stand.

1. **A study can be lost with no note.** The notes cover only dated periods, and go only by the release date.
   - Add `schedule calving every 30 min from 2028-02-01 to 2028-02-10` and `need 2028-01-15` to the example. It says "safe with 1881.8 mAh to spare", and not that the collar would be off before that study begins. Should a needed date get notes too?
   - Add `fetch from Jan to Feb 20` instead. The collar drops off six days into the yearly `winter` study, which no note mentions.
2. **A line that's joined to a comment goes unpaid.** End the example with `# studies` and no line break, and append `schedule summer every 1 h from Jul to Aug`, as `cat` or `>>` would. It gives 2028-03-11 in place of 2028-02-08. That's a valid comment, so it's one more reason to list the schedules that were counted (3 above).
3. **Two warnings that decide whether a date is safe are in README.md alone,** and not in the output or `--help`. The needed-date ticket asked for no more. Should they be printed?
   - With `need 2028-05-31`, the example is offered `after 17 positions`. If that longer message takes 60 s and not 40, the date is short by 759.4 mAh, and the latest safe one is 2028-04-13.
   - If the example's cold figures meant lost capacity, its date would be five days too late: 2028-03-11 in place of 2028-03-06.
