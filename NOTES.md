# Notes

## Open questions about the spec
None.

## Rules that must always hold
1. The recommended release date never leaves the projected charge below our reserve, on that day or on any day before it.
2. It's the latest such date on which the collar can be fetched, so a `fetch` line never makes it later, and leaves it alone if it's already in the season. We're told that there's none only if there's none. All that goes for the latest date of a change that's offered too.
3. Every position that a schedule asks for is paid for, and two schedules asking for the same instant cost only one.
4. The count toward the next transmission carries across days and seasons.
5. A quantity means the same in any unit, and no rounding makes the battery look better than it is.
6. The months add up: every day to the release date is in one of them, with that month's cold penalty.
7. A plan with a mistake or a missing line gets no forecast, and we're told where the mistake is.
8. A valid plan's needed date gets its verdict whenever the battery alone allows some date, and is called safe exactly when dropping off that day leaves our reserve.
9. A change that's offered is the first of its row's choices that makes the needed date safe, and `not enough` means that none would. Written into the plan as printed, it makes that date safe and gives the latest date shown.
10. The forecast names exactly the schedules that it counted.
11. A study that the release date or the needed date cuts short, or misses entirely, gets its note, and a note is never untrue.

## Other rules
### Reading a plan
- A line ends with LF or CR LF. A comment that goes on past another kind of line break, such as a lone CR, is a mistake in the plan, since it could hide a setting.
- A quantity that's finer than 1 nA, 1 ms, 1 picocoulomb or 0.01% is refused, as is one that's too large to hold, such as a charge over about 2,562 Ah, or a number of over 5,000 digits.
- The time between a schedule's positions is a whole number of seconds.
- A reserve that's more than the battery is a mistake in the plan. It's reported at the later of those two lines, and so is a needed date that's before the start or outside the fetch season.
- A fetch period that ends before the start isn't a mistake in the plan. It just leaves no date.

### Dates and seasons
- All dates and times are on the collar's own clock, which has no summer time.
- A cycle begins on the first day of its season, each time that the season comes round, or on the collar's first day if it has no season. From there it runs on across midnight, so a 5-hour cycle drifts round the clock. If the season began before the collar's first day, it keeps that rhythm, and only the positions from that day on are counted.
- In a year with no Feb 29, a season that begins on it begins on Mar 1, and one that ends on it ends on Feb 28.
- The calendar ends on 9999-12-31, and there's no other limit on the years. A battery that outlasts it gets that date, and a note. If the fetch season moves the date, that note is left out, and the battery alone is said to allow 9999-12-31.

### What's charged
- The `draw` lines are charged all the time, so a position's or a transmission's cost comes on top of them.
- The count toward a transmission starts at 0. A transmission is charged on the day of the position that sets it off, and positions that are unsent at release cost no last one.
- A cost with its cold penalty is rounded up to a picocoulomb, and so is a reserve that's a percentage.
- The drop-off pays its month's cold penalty, so a costly one may fit on Apr 1 but not on Mar 31. There's no warning that an earlier day is unsafe, as `need` checks any one date. A date that moves into the fetch season passes over the season's unsafe days, back to an earlier year if need be.

### What's printed
- Each figure is rounded by itself, so a column may not add up in its last digit. The reserve is rounded down, so that a safe charge is never printed as less than it. The dates and the Over reserve column use the exact reserve.
- A schedule is named as counted even if it takes no position in the collar's life. Control characters in a name are replaced wherever it's shown.
- Each year's run of a yearly study stands alone, even if the next begins the day after, so `from Jan to Dec` is cut short on any day but Dec 31. The notes go by a season's days, and not by whether a position falls on them.
- A study gets no note if the note's date would be after 9999-12-31.
- A change that a plan couldn't hold is never offered, since it couldn't be written in. That's a battery over about 2,562 Ah, or an interval that's multiplied to over about 292 million years.
- A pipe whose reader has gone ends the tool quietly with 141, and not with 3. A message that the fetch season leaves no date comes before any verdict, so it's given even if the output is lost.
