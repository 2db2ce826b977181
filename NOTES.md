# Notes

## Open questions about the spec
- **What is a cold-weather penalty?** It's taken as a surcharge: at 25%, all that the collar draws in that month costs a quarter more, for good. It could instead mean that part of the capacity is out of reach until the battery warms up again. Researchers who mean that should raise their reserve by that part.
- **When does a cycle begin?** On the first day of its season, each time that the season comes round, or on the collar's first day if it has no season. From there it runs on across midnight, so a 5-hour cycle drifts round the clock. A collar that restarts its cycles every midnight would take a few more positions.
- **Does a study period replace the usual schedule?** No, it adds to it, since the spec has two schedules asking for the same instant.
- **When on the release date does the collar drop off?** At any time, so the whole of that day is paid for.

## Rules that must always hold
1. The recommended release date never leaves the projected charge below our reserve, on that day or on any day before it.
2. It's the latest such date, and we're told that there's none only if there's none.
3. Every position that a schedule asks for is paid for, and two schedules asking for the same instant cost only one.
4. The count toward the next transmission carries across days and seasons.
5. A quantity means the same in any unit, and no rounding makes the battery look better than it is.
6. The months add up: every day to the release date is in one of them, with that month's cold penalty.
7. A plan with a mistake or a missing line gets no forecast, and we're told where the mistake is.
