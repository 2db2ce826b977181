# Notes

## Open questions about the spec
None.

## Rules that must always hold
1. The recommended release date never leaves the projected charge below our reserve, on that day or on any day before it.
2. It's the latest such date on which the collar can be fetched, and we're told that there's none only if there's none.
3. Every position that a schedule asks for is paid for, and two schedules asking for the same instant cost only one.
4. The count toward the next transmission carries across days and seasons.
5. A quantity means the same in any unit, and no rounding makes the battery look better than it is.
6. The months add up: every day to the release date is in one of them, with that month's cold penalty.
7. A plan with a mistake or a missing line gets no forecast, and we're told where the mistake is.
8. The needed date is called safe exactly when dropping off that day leaves our reserve.
9. Any change that's offered, written into the plan as printed, makes the needed date safe and gives the latest date shown.
10. No earlier choice would have done, and `not enough` means that none would.
11. We're never given a release date on which the collar can't be fetched. That goes for the latest date of a change that's offered too.
12. A `fetch` line never makes the release date later, and leaves it alone if it's already in the season.
13. The forecast names exactly the schedules that it counted.
14. A study that the release date or the needed date cuts short, or misses entirely, gets its note, and a note is never untrue.
15. A valid plan's needed date gets its verdict whenever the battery alone allows some date.

## Other rules
- All dates and times are on the collar's own clock, which has no summer time.
- A cold penalty is a surcharge: at 25%, all that the collar draws in that month costs a quarter more, for good. The drop-off pays it too.
- A cycle begins on the first day of its season, each time that the season comes round, or on the collar's first day if it has no season. From there it runs on across midnight, so a 5-hour cycle drifts round the clock.
- A study period adds to the usual schedule, and doesn't replace it.
- The collar may drop off at any time on its release date, so the whole of that day is paid for.
- Positions that are unsent at release cost no last transmission.
- A day can be unsafe though a later one is safe, since a costly drop-off may fit on Apr 1 but not on Mar 31. There's no warning about that, as `need` checks any one date. So a date that moves into the fetch season passes over the season's unsafe days, back to an earlier year if need be.
- The `draw` lines are charged all the time, so a position's or a transmission's cost comes on top of them.
- The count toward a transmission starts at 0. A transmission is charged on the day of the position that sets it off.
- A charge that's exactly the reserve is safe.
- A season that began before the collar's first day keeps its own rhythm. Only the positions from that day on are counted.
- In a year with no Feb 29, a season that begins on it begins on Mar 1, and one that ends on it ends on Feb 28.
- The time between a schedule's positions is a whole number of seconds.
- A quantity is never rounded as it's read. One that's finer than 1 nA, 1 ms, 1 picocoulomb or 0.01% is refused, as is one that's too large to hold, such as a charge over about 2,562 Ah.
- A reserve that's more than the battery is a mistake in the plan, and is reported at the later of those two lines.
- A line ends with LF or CR LF. A comment that goes on past another kind of line break, such as a lone CR, is a mistake in the plan, since it could hide a setting.
- Charge is printed to 0.1 mAh. What's used is rounded up, and the rest down, so a column may not add up in its last digit. That goes for the reserve too, so that a safe charge is never printed as less than it. The dates and the Over reserve column use the exact reserve.
- A schedule is named as counted even if it takes no position in the collar's life. Control characters in a name are replaced wherever it's shown.
- Each year's run of a yearly study stands alone, even if the next begins the day after, so `from Jan to Dec` is cut short on any day but Dec 31. The notes go by a season's days, and not by whether a position falls on them.
- A study gets no note if the note's date would be after 9999-12-31.
- The calendar ends on 9999-12-31. A battery that outlasts it gets that date, and a note. If the fetch season moves the date, that note is left out, and the battery alone is said to allow 9999-12-31. There's no other limit on the years.
- A needed date before the start, or outside the fetch season, is a mistake in the plan, and is reported at the later of those two lines.
- A fetch period that ends before the start isn't a mistake in the plan. It just leaves no date.
- A plan with no safe date at all prints nothing on standard output, even if it has a needed date, and exits with 1.
- If the output is lost, the exit code is 3 whatever the verdict. A pipe whose reader has gone ends the tool quietly with 141 instead. A message that the fetch season leaves no date comes before any verdict, so it's given either way.
- What's spare on the needed date is rounded down. A shortfall is rounded up, and is how far below the reserve the charge would end if the collar ran on as planned, so it may be more than the battery.
- A change that a plan couldn't hold is never offered, since it couldn't be written in. That's a battery over about 2,562 Ah, or an interval that's multiplied to over about 292 million years.
