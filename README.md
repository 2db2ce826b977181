# Wolf Collar Battery Calendar

`collar` is a command for researchers who program wildlife collars. You give it a plan, which is a text file with a collar's battery, current draws, recording schedules and cold-weather penalties. It prints the projected charge by month, and the latest date on which the collar can drop off and still have the reserve that you ask for.

It can also keep that date within a *fetch season*, when collars can be collected, and check a *needed date* that your study has to reach.

## Running it
With the Stet toolchain installed, run these commands in this folder. The first builds the program, and the second forecasts a sample plan.

    stet release -o out/collar
    out/collar examples/varmland.plan

That plan is:

    # An adult female, collared in Värmland. The figures are made up: take yours from the data sheet.
    start     2027-02-10
    battery   13 Ah
    reserve   15%

    draw      150 uA                       # asleep
    draw      4 mA for 90 min a day        # VHF beacon
    position  32 mA for 75 s
    transmit  350 mA for 40 s after 7 positions
    release   500 mA for 3 s

    cold      Nov 10%
    cold      Dec to Feb 25%
    cold      Mar 12.5%

    schedule  usual   every 4 h
    schedule  winter  every 1 h     from Feb 15 to Apr 15
    schedule  denning every 30 min  from 2027-06-01 to 2027-06-30

And its forecast is:

    Battery: 13000.0 mAh on 2027-02-10, with a reserve of 1950.0 mAh
    Schedules counted: usual, winter, denning

    Month      Cold  Positions  Transmissions  Used mAh  Left mAh  Over reserve mAh
    2027-02    +25%        366             52     785.8   12214.2           10264.2
    2027-03  +12.5%        744            106    1356.6   10857.6            8907.6
    2027-04       -        450             64     836.9   10020.7            8070.7
    2027-05       -        186             27     526.6    9494.1            7544.1
    2027-06       -       1440            206    2049.2    7445.0            5495.0
    2027-07       -        186             26     522.8    6922.3            4972.3
    2027-08       -        186             27     526.6    6395.7            4445.7
    2027-09       -        180             26     509.2    5886.6            3936.6
    2027-10       -        186             26     522.8    5363.9            3413.9
    2027-11    +10%        180             26     560.1    4803.9            2853.9
    2027-12    +25%        186             26     653.4    4150.5            2200.5
    2028-01    +25%        186             27     658.3    3492.2            1542.2
    2028-02    +25%        444             63    1024.3    2468.0             518.0
    2028-03  +12.5%        264             38     483.1    1984.9              34.9

    Days: 396
    Positions: 5184, with 4 not yet sent at release
    Transmissions: 740
    Dropping off: uses 0.5 mAh, and leaves 1984.5 mAh

    Latest safe release date: 2028-03-11
    Note: schedule winter is cut short, as it would run to 2028-04-15

A date is *safe* if at least the reserve is left after the whole of that day and the drop-off. The last month runs only to the release date. Charge is printed to 0.1 mAh: what's used or short is rounded up, and the rest is rounded down.

A schedule that runs for a single period or a yearly season is called a *study*. It gets a note if the collar drops off partway through a run of it, or before it has run at all. So does a single period that ends before the start. A yearly study that has run, and is between two runs at the release, gets none. These notes are in the plan's order.

**Check the list of schedules. A lost line can't be detected.** If the plan is cut off, or a line is joined to the end of a comment, what's left may be a valid plan with a date that's too late. `Schedules counted` names every schedule that was read, in the plan's order, repeats too. It doesn't show a lost `draw`, `cold` or `release` line, so look for those in the plan itself.

The forecast is only as good as the plan. It knows nothing of self-discharge, slow fixes under trees or repeated transmissions, unless you allow for them in the draws, the costs or the reserve.

Give `-` in place of a file to read the plan from standard input. The exit code says how the run ended.

| Code | Meaning |
|-|-|
| 0 | There's a forecast, and any needed date is safe. |
| 1 | There's no forecast, because no date is safe, or none in the fetch season is. |
| 2 | The plan is wrong or can't be read, and the message says why. |
| 3 | The output couldn't be written, whatever it would have said. |
| 4 | There's a forecast, but the battery falls short of the needed date. |

## Writing a plan
Write one setting on each line, in any order. `#` begins a comment. A COST is a charge, such as `0.4 mAh`, or a current for a time, such as `32 mA for 45 s`.

| Line | How many | Meaning |
|-|-|-|
| `start 2027-02-10` | one | The collar runs from 00:00 on this day. |
| `battery 19 Ah` | one | The charge that it has then. |
| `reserve 15%` or `reserve 2 Ah` | one | What has to be left after it drops off. |
| `draw 150 uA` or `draw COST a day` | one or more | What it uses whatever the schedules say. These add up. |
| `position COST` | one | One position. |
| `transmit COST after 7 positions` | one | One transmission, and how many positions set it off. |
| `release COST` | at most one | The drop-off mechanism. Leave it out if that has its own battery. |
| `cold Nov 10%` or `cold Dec to Feb 25%` | at most one for each month | All that's used in those months costs this much more. |
| `schedule NAME every 4 h` | one or more | A cycle of positions. NAME is one word. |
| `need 2028-05-31` | at most one | The day on which the study needs the collar to drop off. It can't be before the start, or outside the fetch season. |
| `fetch from May to Sep` | at most one | When a collar can be fetched. It's a yearly season or a single period, written as a schedule's is below. |

A schedule's line may go on with these, in this order:
- `from 2027-06-01 to 2027-06-30` for a single period, or `from Dec 15 to Mar 1` or `from May to Aug` for a season that comes round every year. Both ends are included.
- `starting 06:30`, for the time of the first position on the season's first day. Without it, that's 00:00.

Schedules add to each other, and those that ask for the same second share one position.

| For | The units are |
|-|-|
| current | `A`, `mA`, `uA` or `µA`, `nA` |
| time | `d`, `h`, `min`, `s`, `ms` |
| charge | `Ah`, `mAh`, `uAh` or `µAh`, `As`, `mAs`, `C`, `mC` |

Write numbers with a decimal point, and no commas. NOTES.md has the finer rules.

**Cold is a surcharge,** and not lost capacity: at 25%, all that's used in the month costs a quarter more. If your figure is for lost capacity, writing it as it is gives a date that's too late. Write this instead:
- If the battery delivers 25% less in the cold, all costs a third more, so write `33.34%`. For any other loss, write 100 × loss / (100 − loss), rounded up.
- If a quarter of the capacity is out of reach until the battery warms up again, leave out the `cold` lines, and raise the reserve by that quarter.

## Dropping off when the collar can be fetched
Add `fetch from May to Sep` to the sample plan, and the release date is the latest safe day in that season:

    Latest safe release date: 2027-09-30
    Note: the battery alone would allow 2028-03-11, but the collar can't be fetched then

The table, the totals, the drop-off and the notes on study periods all go by the new date. A date that's already in the season stays as it is, with no note. If no safe day is in the season, there's no forecast, and the message gives the date that the battery alone would allow.

## Checking a needed date
Add `need 2028-03-01` to the sample plan, and the forecast is followed by a verdict on dropping off that very day:

    Needed date: 2028-03-01, safe with 471.2 mAh to spare
    Note: the needed date cuts schedule winter short, as it would run to 2028-04-15

What's spare is the charge over the reserve after the drop-off. Whether the date is safe or short, the output ends with a note for each study that it cuts short or misses, by the same rules as for the release date. With `need 2028-05-31`, it's this instead:

    Needed date: 2028-05-31, short by 2206.9 mAh
    One change at a time:
      battery: 15596.3 mAh, latest date 2028-05-31
      transmit: after 17 positions, latest date 2028-06-01
      usual (line 16): not enough
      winter (line 17): every 4 h, latest date 2028-07-16
      denning (line 18): not enough
      all schedules: intervals times 2, latest date 2028-10-24
    Note: the transmit row assumes that a longer message costs no more

The shortfall is how far below the reserve the charge would end if the collar ran on as planned, so it may be more than the battery. Each row changes one thing, and leaves the rest of the plan as written. It gives the first of its choices that makes the needed date safe, with the changed plan's latest safe release date, which is in the fetch season if there is one.

| Row | Its choices, in order |
|-|-|
| battery | Whole steps of 0.1 mAh. A reserve that's a percentage grows with the battery. |
| transmit | Each number of positions above the plan's own, up to 50. |
| each schedule | Those of 1, 2, 5, 10, 15, 20 and 30 min, and 1, 2, 3, 4, 6, 8, 12 and 24 h, that are longer than its own interval. Its season and starting time stay. |
| all schedules, if there are two or more | Every interval times 2, then 3, and so on up to 12. |

**Longer messages may cost more.** The transmit row assumes that a transmission costs the same however many positions it carries, and a note says so whenever that row has an offer. Check the data sheet, write in the cost of the longer message, and run the plan again.

A later choice isn't always cheaper, since it may lose shared positions or move a transmission into the cold. So if you take another than the one that's shown, run the plan again too.

If the battery allows some date, but none in the fetch season, the needed date's verdict, rows and notes are printed with no forecast, and the exit code is 1. If no date at all is safe, there's only the message that says so.

## What's proved and what's only tested
A rule that's *proved* has been checked by the compiler for every possible plan, in every run that finishes. A number that overflowed would stop the program, and not give a wrong answer. A rule that's *only tested* has been tried on examples and on generated plans.

### What's proved
- **No line of the file is skipped.** Every schedule and draw that's read is counted, and numbers are converted with no rounding. If a line is refused or a required one is missing, there's no forecast.
- **The charge adds up.** Each instant that any schedule asks for costs one position, and the count toward a transmission carries across days and seasons. Each day pays its month's cold penalty, and each month's row adds up just its own days.
- **The release date is the latest safe day in the fetch season.** The charge is never below the reserve before then, and you're told that there's no date only if there's none.
- **A needed date is called safe exactly when it is.** Each change that's offered is the first of its row's choices that a plan can hold and that makes the date safe. It never lowers the reserve, and it comes with the changed plan's release date. `not enough` means that no such choice would do.
- **A study gets a note exactly when a date cuts it short or misses it,** as described above, unless the note's date would be after the year 9999.
- **The release date, the months' rows and the verdict are printed as they were worked out,** with charge rounded as described above. If a plan exits with 0 or 4, its whole forecast and any verdict were printed.

### What's only tested
- **What each line of a plan means is only tested.** That covers the sizes of the units, of a day and of 100%, which word is which amount, date or time, and which lines are mistakes.
- **The rest of the output is only tested.** That covers the table's layout, its Cold column and the totals under it, the names and dates in the notes on studies, the wording of notes and messages, and that the exit code is 3 only when output is lost.
- **The words of an offer are only tested.** The tests write each offer back into its plan as it's printed, and check that it gives the date shown.
- **Speed is only tested.** A forecast usually takes under a second, and a short needed date up to about five seconds for ten years of twenty schedules, none denser than a minute. It can take minutes if a short needed date comes with hundreds of schedules, or is centuries away with many dense ones.

The tests also compare every printed line with a separate, slow model, for generated plans in mixed units. Those collars start in 2027 and last for up to two years, so other years and longer lives are tried only by examples.

## Working on the code
Start at `src/main.stet`. It reads the plan with `plan_file`, chooses the date with `release`, checks a needed date with `need`, and has `report/` write the answers. A module's tests are beside it, `src/command/` tests the whole command by subject, and the scripts in `test/` run the built program. NOTES.md lists the rules that must always hold. A change has to pass these commands:

    stet prove --thorough
    stet test --thorough --scripts
