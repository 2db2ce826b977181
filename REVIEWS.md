# Reviews

## 2027-01-08, at ec7ff74
**No bug found.**

### What was tried
- About 10,700 random plans against a separate model that lists every instant. They had overlapping schedules, mixed units, costly drop-offs, seasons over New Year and Feb 29, and starts from the year 4 to 9990. About 5,300 got a forecast, of which 700 were moved by a fetch season and 2,400 had a short needed date. The rest had no date, or needed one outside the season. Every figure, note, offer and exit code matched, as did the 16 given cases.
- About 100 odd plans: fetch seasons a day either side of the release, malformed numbers, dates and times, the largest values, the calendar's ends, control characters, and other encodings and line breaks.
- A plan given twice, cut short at every character and reached through a link, the output fed back in, and a full disk.
- Speed. Ten years of twenty schedules with a short needed date took at most 3 s, and a forecast of 100,000 schedules 0.6 s.

### For the owner to decide
These break no written rule, but could hurt a user. "The example" is examples/varmland.plan.

1. **A fetch season that's out of reach gets no advice.** Add `fetch from 2028-06-01 to 2028-08-31` and `need 2028-06-01` to the example. It exits with 1, and says only that the battery alone would allow 2028-03-11, as the ticket asks. Yet `after 17 positions` or a battery of 15596.3 mAh makes that date safe. With `fetch from Jun to Aug` both are offered, only because the summer before has a safe day. Should a needed date get its rows here too?
2. **Dropping off earlier can break the reserve, with no warning.** Start on 2027-03-01 with 135 mAh, no reserve, `draw 0.5 mAh a day`, `release 100 mAh`, `cold Mar 25%` and no other cost. The release date is 2027-05-01, but 2027-03-31 is short by 9.4 mAh. It takes a costly drop-off, and was settled in the needed-date ticket.
3. **A plan that has lost its last lines can get a date that's too late.** Cut the example after its `usual` schedule, and it gives 2028-10-15 in place of 2028-03-11. What's left is a valid plan, and the forecast doesn't say which schedules it counted. Should it?
4. **The slow plans that README.md names do take minutes.** Twenty schedules of 60 to 79 s on a ten-year battery take 0.2 s, but 152 s with `need 9999-12-31`. Three hundred of about an hour, just short of a ten-year need, take 88 s. A thousand one-day periods with a short needed date take only 1 s, but 940 MB. None is likely for a real collar.
