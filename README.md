# Wolf Collar Battery Calendar

`collar` reads a wildlife collar's schedules, battery, current draws and cold-weather penalties. It prints the projected charge by month, and the latest date on which the collar can drop off and still have its reserve. That date can be kept to the season when collars can be fetched. Given the date that a study needs, it says whether that's safe, and if not, what would reach it.

    stet release -o out/collar
    out/collar examples/varmland.plan

That plan is:

    # An adult female, collared in Värmland. The figures are made up: take yours from the data sheet.
    start     2027-02-10
    battery   13 Ah
    reserve   15%

    draw      150 uA                       # asleep
    draw      4 mA for 90 min a day        # VHF beacon
    position  32 mA for 75 s
    transmit  350 mA for 40 s after 7 positions
    release   500 mA for 3 s

    cold      Nov 10%
    cold      Dec to Feb 25%
    cold      Mar 12.5%

    schedule  usual   every 4 h
    schedule  winter  every 1 h     from Feb 15 to Apr 15
    schedule  denning every 30 min  from 2027-06-01 to 2027-06-30

And its forecast is:

    Battery: 13000.0 mAh on 2027-02-10, with a reserve of 1950.0 mAh
    Schedules counted: usual, winter, denning

    Month      Cold  Positions  Transmissions  Used mAh  Left mAh  Over reserve mAh
    2027-02    +25%        366             52     785.8   12214.2           10264.2
    2027-03  +12.5%        744            106    1356.6   10857.6            8907.6
    2027-04       -        450             64     836.9   10020.7            8070.7
    2027-05       -        186             27     526.6    9494.1            7544.1
    2027-06       -       1440            206    2049.2    7445.0            5495.0
    2027-07       -        186             26     522.8    6922.3            4972.3
    2027-08       -        186             27     526.6    6395.7            4445.7
    2027-09       -        180             26     509.2    5886.6            3936.6
    2027-10       -        186             26     522.8    5363.9            3413.9
    2027-11    +10%        180             26     560.1    4803.9            2853.9
    2027-12    +25%        186             26     653.4    4150.5            2200.5
    2028-01    +25%        186             27     658.3    3492.2            1542.2
    2028-02    +25%        444             63    1024.3    2468.0             518.0
    2028-03  +12.5%        264             38     483.1    1984.9              34.9

    Days: 396
    Positions: 5184, with 4 not yet sent at release
    Transmissions: 740
    Dropping off: uses 0.5 mAh, and leaves 1984.5 mAh

    Latest safe release date: 2028-03-11
    Note: schedule winter is cut short, as it would run to 2028-04-15

The last month runs only to the release date. Give `-` in place of a file to read standard input. The exit code is 0 for a forecast, 1 if no date is safe or none in the fetch season is, 2 for a plan that's wrong or can't be read, 3 if the output couldn't be written, and 4 if there's a forecast but the needed date is short.

**Check the list of schedules. A lost line can't be detected.** If the plan is cut off, or a line is joined to the end of a comment, what's left may be a valid plan with a date that's too late. `Schedules counted` names every schedule that was read, in the plan's order, repeats too. It doesn't show a lost `draw`, `cold` or `release` line, so look for those in the plan itself.

A study, be it a single period or a yearly season, gets a note if the collar drops off partway through a run of it, or before it has run at all. So does a single period that ends before the start. These notes are in the plan's order. A yearly study that has run, and is between two runs at the release, gets none.

## Dropping off when the collar can be fetched
Add `fetch from May to Sep` to that plan, and the release date is the latest safe day in that season:

    Latest safe release date: 2027-09-30
    Note: the battery alone would allow 2028-03-11, but the collar can't be fetched then

The table, the totals, the drop-off and the notes on study periods all go by the new date. A date that's already in the season stays as it is, with no note. If no safe day is in the season, there's no forecast, and the message gives the date that the battery alone would allow. A needed date still gets its verdict, rows and notes then, as below. They're all that's on standard output, and the exit code is still 1.

## Checking a needed date
Add `need 2028-03-01` to the plan at the top, and the forecast is followed by a verdict on dropping off that very day:

    Needed date: 2028-03-01, safe with 471.2 mAh to spare
    Note: the needed date cuts schedule winter short, as it would run to 2028-04-15

What's spare is the charge over the reserve after the drop-off. Whether the date is safe or short, the output ends with a note for each study that it cuts short or misses, by the same rules as for the release date. With `need 2028-05-31`, it's this instead:

    Needed date: 2028-05-31, short by 2206.9 mAh
    One change at a time:
      battery: 15596.3 mAh, latest date 2028-05-31
      transmit: after 17 positions, latest date 2028-06-01
      usual (line 16): not enough
      winter (line 17): every 4 h, latest date 2028-07-16
      denning (line 18): not enough
      all schedules: intervals times 2, latest date 2028-10-24
    Note: the transmit row assumes that a longer message costs no more

The shortfall is how far below the reserve the charge would end if the collar ran on as planned. Each row changes one thing, and leaves the rest of the plan as written. It gives the first of its choices that makes the needed date safe, with the changed plan's latest safe release date, which is in the fetch season if there is one.

| Row | Its choices, in order |
|-|-|
| battery | Whole steps of 0.1 mAh. A reserve that's a percentage grows with the battery. |
| transmit | Each number of positions above the plan's own, up to 50. |
| each schedule | Those of 1, 2, 5, 10, 15, 20 and 30 min, and 1, 2, 3, 4, 6, 8, 12 and 24 h, that are longer than its own interval. Its season and starting time stay. |
| all schedules, if there are two or more | Every interval times 2, then 3, and so on up to 12. |

**Longer messages may cost more.** The transmit row assumes that a transmission costs the same however many positions it carries, and a note says so whenever that row has an offer. Check the data sheet, write in the cost of the longer message, and run the plan again.

A later choice isn't always cheaper, since it may lose shared positions or move a transmission into the cold. So if you take another than the one that's shown, run the plan again too.

## Writing a plan
Write one setting on each line, in any order. `#` begins a comment. A COST is a charge, such as `0.4 mAh`, or a current for a time, such as `32 mA for 45 s`.

| Line | How many | Meaning |
|-|-|-|
| `start 2027-02-10` | one | The collar runs from 00:00 on this day. |
| `battery 19 Ah` | one | The charge that it has then. |
| `reserve 15%` or `reserve 2 Ah` | one | What has to be left after it drops off. |
| `draw 150 uA` or `draw COST a day` | one or more | What it uses whatever the schedules say. These add up. |
| `position COST` | one | One position. |
| `transmit COST after 7 positions` | one | One transmission, and how many positions set it off. |
| `release COST` | at most one | The drop-off mechanism. Leave it out if that has its own battery. |
| `cold Nov 10%` or `cold Dec to Feb 25%` | at most one for each month | All that's used in those months costs this much more. |
| `schedule NAME every 4 h` | one or more | A cycle of positions. NAME is one word. |
| `need 2028-05-31` | at most one | The day on which the study needs the collar to drop off. It can't be before the start, or outside the fetch season. |
| `fetch from May to Sep` | at most one | When a collar can be fetched. It's a yearly season or a single period, written as a schedule's is below. |

A schedule's line may go on with these, in this order:
- `from 2027-06-01 to 2027-06-30` for a single period, or `from Dec 15 to Mar 1` or `from May to Aug` for a season that comes round every year. Both ends are included.
- `starting 06:30`, for the time of the first position on the season's first day. Without it, that's 00:00.

Schedules add to each other, and those that ask for the same second share one position.

| For | The units are |
|-|-|
| current | `A`, `mA`, `uA` or `µA`, `nA` |
| time | `d`, `h`, `min`, `s`, `ms` |
| charge | `Ah`, `mAh`, `uAh` or `µAh`, `As`, `mAs`, `C`, `mC` |

Write numbers with a decimal point, and no commas. NOTES.md has the finer rules.

**Cold is a surcharge,** and not lost capacity: at 25%, all that's used in the month costs a quarter more. If your figure is for lost capacity, writing it as it is gives a date that's too late. Write this instead:
- If the battery delivers 25% less in the cold, all costs a third more, so write `33.34%`. For any other loss, write 100 × loss / (100 − loss), rounded up.
- If a quarter of the capacity is out of reach until the battery warms up again, leave out the `cold` lines, and raise the reserve by that quarter.

## What's proved and what's tested
All that's called proved here holds for every input, in every run that finishes. Overflow is checked at run time, and would stop the program.

**Reading the plan.** These are proved:
- A number is converted exactly, given the size of its unit. It's refused only if it isn't a plain number of up to 5,000 digits, is too fine or is too large.
- The lines are read in order, and none is skipped. If one is refused, the message has its number, and there's no forecast. Nor is there one if a required setting is missing.
- Nothing but its lines goes into the plan, and no line changes a setting that an earlier one gave. Every schedule that's read is in the plan, and the daily draw is the sum of all the draws that are read.
- The finished plan has the other settings just as they were read. A reserve that's a percentage is that share of the whole battery, rounded up to a picocoulomb.
- A plan whose needed date is before its start, or outside its fetch season, is refused.

What a line says is only tested: how it's split into words and a comment, the units' sizes, which word is which amount, date or time, and that each is stored as the right setting. So is which lines are mistakes, such as one with words left over at its end.

**The forecast.** These are proved of the plan that was read:
- The release date leaves at least the reserve, after that whole day and the drop-off, and the charge is never below the reserve before then. No later date in the fetch season is safe, up to the end of the year 9999, and a date is always found if the season has a safe one. With no `fetch` line, the season is every day.
- The release date is in the fetch season. A `fetch` line never makes the date later, and leaves it alone if it's already in the season. The date that the battery alone would allow is the one that the plan gets without that line.
- As a cross-check that leaves out the cold, the battery covers the sum of all the draws, positions and transmissions to the release date, the drop-off and the reserve.
- A season runs on just the days from its first to its last, over New Year and around Feb 29 too. A schedule's cycle counts from the day on which its season last began.
- A day's positions are exactly the instants that at least one schedule asks for.
- The transmissions so far are always the positions so far divided by the number of positions in the `transmit` line, rounded down, so no count is lost at midnight or between seasons.
- Each day costs its draws, positions and transmissions, plus its month's penalty, rounded up to a picocoulomb.
- There's one row for each month from the start to the release, in order. It adds up just that month's days, and has the charge at the end of the month, or of the release date in the last row.

That the program has the right figures for the length of a day and for 100% is only tested.

**The needed date.** These are proved of the plan that was read, by the same rules as the release date:
- It's called safe exactly when dropping off that day leaves the reserve, and what's spare or short is the exact difference.
- A short date gets every row of changes, in order, and a safe one gets none.
- A change that's offered is one of its row's choices, and alters nothing else in the plan. It makes the needed date safe, and the date that's given with it is the changed plan's latest safe one in the fetch season.
- No earlier choice that a plan can hold would have done, and a row has no offer only if none would.
- No offer lowers the reserve, and the changed plan passes the cross-check above on the needed date.

That an offer's printed words make that same change, when you write them into the plan, is only tested.

**Printing.** These are proved:
- The forecast begins with the battery, the reserve and the names of just the plan's schedules, in order. It has every month's row and the drop-off, and ends with the release date and then all the notes.
- Each charge in the forecast is rounded to 0.1 mAh: up if it's used, and otherwise down.
- If the fetch season moved the date, the first note has the date that the battery alone would allow.
- A study is found to be cut short or missed by a date exactly when it is, unless the note's date would be after 9999-12-31. The date that's found is the last of the run that's cut short, or the first on which a missed study would run.
- The forecast has a note for each study that's found to be cut short or missed by the release, and for each single period that ends before the start. Its only other note is one if the release is on 9999-12-31.
- The verdict has the needed date, and what's spare rounded down or the shortfall rounded up. After a shortfall comes every row, ending with its latest date or with `not enough`, and then the note on longer messages just if the transmit row has an offer. Last comes a note for just those studies that are found to be cut short or missed by the needed date, in the plan's order.
- A plan that's accepted gets a forecast unless no date in its fetch season is safe, and only that gives the exit code 1. If the season is the reason, the message ends with the date that the battery alone would allow.
- An accepted plan's needed date gets its verdict whenever the battery alone allows some date. If there's no forecast, the exit code is 1, or 3 if there was a verdict to print. With 1, that verdict was printed whole, and nothing else was. A plan with no safe date at all prints nothing.
- Once the command line is accepted, an exit code of 0 or 4 means that the whole forecast was printed, with the verdict on any needed date. With 0 that date is safe, and with 4 it's short.

These parts of the printing are only tested:
- The table's headings, its Cold column, and the totals of days, positions and transmissions under it.
- How a schedule's name is shown, and that a study's note has the right words, name and date in it.
- The order of the forecast's notes on studies, and the wording of its note on the calendar's end.
- The name, line number and change in each of a needed date's rows.
- The rest of each message's wording, and that the message reaches standard error.
- That the exit code is 3 only when the output couldn't be written.
- The libraries that write out a figure and line up the table.

**The tests.** Besides examples, they generate collars and write each one's plan in mixed units, forms and orders, with uneven amounts, times to the second and seasons that may begin or end on Feb 29. What's read is compared with what was written, to the picocoulomb. Every line of the forecast is compared with a slow model that shares none of the program's code. So are the verdict on a needed date, its rows and its notes, and each change that's offered is written back into the plan's text and run again. Those comparisons are made with and without a generated fetch season. A word that's spoiled has to be reported with its line. The generated collars start in 2027 and last for up to two years, so other years and longer lives are tried only by examples.

The forecast is only as good as the plan. It knows nothing of self-discharge, slow fixes under trees or repeated transmissions, unless you allow for them in the draws, the costs or the reserve.

**Speed** is only tested. A forecast usually takes under a second, even for a battery that lasts to the year 9999, since days that are alike are counted once. A short needed date on a plan of ten years with twenty schedules, none denser than a minute, takes up to about five seconds. Two kinds of plan are slower:
- Many dense cycles that hardly ever line up the same way, for centuries. Twenty of about a minute each take some 2 seconds a century for the forecast, and more with a needed date.
- Hundreds of schedules with a needed date that's short. Each schedule's choices are tried with all the others, so the time and memory grow with the square of their number. 300 that run all year take about a minute.
