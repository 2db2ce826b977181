# Notes

## Open questions about the spec
- **What is a cold-weather penalty?** It's taken as a surcharge: at 25%, all that the collar draws in that month costs a quarter more, for good. There are two other readings, and under either the date that we give is too late. The example's is 2028-03-11.
  - The battery delivers only 75% of its charge, so that all costs a third more. The example's date is then 2028-03-06. Researchers who mean that should write 33.34%.
  - A quarter of the capacity is out of reach until the battery warms up again. Researchers who mean that should leave out the `cold` lines and raise their reserve by that part, which moves the example's date to 2027-11-27.
- **When does a cycle begin?** On the first day of its season, each time that the season comes round, or on the collar's first day if it has no season. From there it runs on across midnight, so a 5-hour cycle drifts round the clock. A collar that restarts its cycles every midnight would take more positions, unless they divide a day. With the example's usual cycle at 7 h, that's a date 5 days earlier.
- **Does a study period replace the usual schedule?** No, it adds to it, since the spec has two schedules asking for the same instant.
- **When on the release date does the collar drop off?** At any time, so the whole of that day is paid for.
- **Should we warn that an earlier date may be unsafe?** We don't. The drop-off pays its month's cold penalty too, so a costly one may fit on Apr 1 but not on Mar 31. The alternative is to print a note, or to recommend only a date before which every day is safe too.
- **Are the unsent positions transmitted at release?** No, they cost no last transmission. If the collar does send them, add that cost to the `release` line.
- **Should the first line give the reserve exactly?** It's rounded down like the charge that's left, so 1999.95 mAh is printed as 1999.9. The date and the Over reserve column use the exact reserve.

## Rules that must always hold
1. The recommended release date never leaves the projected charge below our reserve, on that day or on any day before it.
2. It's the latest such date, and we're told that there's none only if there's none.
3. Every position that a schedule asks for is paid for, and two schedules asking for the same instant cost only one.
4. The count toward the next transmission carries across days and seasons.
5. A quantity means the same in any unit, and no rounding makes the battery look better than it is.
6. The months add up: every day to the release date is in one of them, with that month's cold penalty.
7. A plan with a mistake or a missing line gets no forecast, and we're told where the mistake is.

## Other rules
- All dates and times are on the collar's own clock, which has no summer time.
- The `draw` lines are charged all the time, so a position's or a transmission's cost comes on top of them.
- The count toward a transmission starts at 0. A transmission is charged on the day of the position that sets it off.
- A charge that's exactly the reserve is safe.
- A season that began before the collar's first day keeps its own rhythm. Only the positions from that day on are counted.
- In a year with no Feb 29, a season that begins on it begins on Mar 1, and one that ends on it ends on Feb 28.
- The time between a schedule's positions is a whole number of seconds.
- A quantity is never rounded as it's read. One that's finer than 1 nA, 1 ms, 1 picocoulomb or 0.01% is refused, as is one that's too large to hold, such as a charge over about 2,562 Ah.
- A reserve that's more than the battery is a mistake in the plan, and is reported at the later of those two lines.
- A line ends with LF or CR LF. A comment that goes on past another kind of line break, such as a lone CR, is a mistake in the plan, since it could hide a setting.
- Charge is printed to 0.1 mAh. What's used is rounded up, and the rest down, so a column may not add up in its last digit. That goes for the reserve too, so that a safe charge is never printed as less than it.
- A note follows the release date for each dated period that ends before the start, or that the release cuts short or comes before.
- The calendar ends on 9999-12-31. A battery that outlasts it gets that date, and a note.
