// The command's notes on the studies that a date cuts short or misses.
import server/scenarios { CommandResult }
import ../main { out_of_reach, run_plan }
import ./samples { half_year_plan, varmland_before, varmland_plan }

test "a needed date that's safe may miss a study" with scenarios {
  plan = varmland_plan + """
    schedule calving every 30 min from 2028-02-01 to 2028-02-10
    need 2028-01-15
    """
  stdout = varmland_before("2028-02").replace("denning", "denning, calving") + """
    2028-02    +25%        792            113    1521.4    1970.9              20.9

    Days: 382
    Positions: 5268, with 4 not yet sent at release
    Transmissions: 752
    Dropping off: uses 0.6 mAh, and leaves 1970.4 mAh

    Latest safe release date: 2028-02-26
    Note: schedule winter is cut short, as it would run to 2028-04-15

    Needed date: 2028-01-15, safe with 1881.8 mAh to spare
    Note: the needed date misses schedule calving, which begins on 2028-02-01

    """
  expect run_plan(plan) == CommandResult { stdout }
}

test "both dates may miss a yearly study" with scenarios {
  plan = varmland_plan + """
    schedule autumn every 1 h from Oct to Nov
    fetch from May to Sep
    need 2027-09-01
    """
  stdout = varmland_before("2027-10").replace("denning", "denning, autumn") + """

    Days: 233
    Positions: 3738, with 0 not yet sent at release
    Transmissions: 534
    Dropping off: uses 0.5 mAh, and leaves 5886.2 mAh

    Latest safe release date: 2027-09-30
    Note: the battery alone would allow 2028-02-06, but the collar can't be fetched then
    Note: schedule autumn begins on 2027-10-01, after the release date

    Needed date: 2027-09-01, safe with 4427.8 mAh to spare
    Note: the needed date misses schedule autumn, which begins on 2027-10-01

    """
  expect run_plan(plan) == CommandResult { stdout }
}

test "a needed date on the release date repeats its notes, but for a period that's over"
    with scenarios {
  plan = half_year_plan("2027-12-20") + """
    schedule snow every 2 h from Dec 1 to Feb 29
    schedule old every 1 h from 2027-01-01 to 2027-01-31
    schedule snow every 6 h from Feb 29 to Mar 1
    fetch from Feb 1 to Feb 29
    need 2028-02-29
    """
  stdout = """
    Battery: 2000.0 mAh on 2027-12-20, with a reserve of 200.0 mAh
    Schedules counted: usual, snow, old, snow

    Month    Cold  Positions  Transmissions  Used mAh  Left mAh  Over reserve mAh
    2027-12     -        144             24     204.0    1796.0            1596.0
    2028-01     -        372             62     527.0    1269.0            1069.0
    2028-02     -        348             58     493.0     776.0             576.0

    Days: 72
    Positions: 864, with 0 not yet sent at release
    Transmissions: 144
    Dropping off: uses 0.0 mAh, and leaves 776.0 mAh

    Latest safe release date: 2028-02-29
    Note: the battery alone would allow 2028-04-21, but the collar can't be fetched then
    Note: schedule old ends on 2027-01-31, before the collar starts
    Note: schedule snow is cut short, as it would run to 2028-03-01

    Needed date: 2028-02-29, safe with 576.0 mAh to spare
    Note: the needed date cuts schedule snow short, as it would run to 2028-03-01

    """
  expect run_plan(plan) == CommandResult { stdout }
}

test "the needed date's notes are in the plan's order, whatever their kind" with scenarios {
  plan = half_year_plan("2027-12-20") + """
    schedule pups every 2 h from May to Jun
    schedule moose every 3 h from 2028-04-20 to 2028-05-10
    schedule leap every 1 h from Feb 29 to Feb 29
    need 2028-04-30
    """
  stdout = """
    Battery: 2000.0 mAh on 2027-12-20, with a reserve of 200.0 mAh
    Schedules counted: usual, pups, moose, leap

    Month    Cold  Positions  Transmissions  Used mAh  Left mAh  Over reserve mAh
    2027-12     -         72             12     132.0    1868.0            1668.0
    2028-01     -        186             31     341.0    1527.0            1327.0
    2028-02     -        192             32     337.0    1190.0             990.0
    2028-03     -        186             31     341.0     849.0             649.0
    2028-04     -        246             41     396.0     453.0             253.0
    2028-05     -        184             30     242.0     211.0              11.0

    Days: 145
    Positions: 1066, with 4 not yet sent at release
    Transmissions: 177
    Dropping off: uses 0.0 mAh, and leaves 211.0 mAh

    Latest safe release date: 2028-05-12
    Note: schedule pups is cut short, as it would run to 2028-06-30

    Needed date: 2028-04-30, safe with 253.0 mAh to spare
    Note: the needed date misses schedule pups, which begins on 2028-05-01
    Note: the needed date cuts schedule moose short, as it would run to 2028-05-10

    """
  expect run_plan(plan) == CommandResult { stdout }
}

test "a needed date gets its notes on lost studies though the fetch season is out of reach"
    with scenarios {
  plan = half_year_plan("2028-12-20") + """
    schedule leap every 1 h from Feb 29 to Feb 29
    schedule summer every 2 h from Jun to Aug
    fetch from Jul to Sep
    need 2029-07-01
    """
  stdout = """
    Needed date: 2029-07-01, short by 520.0 mAh
    One change at a time:
      battery: 2577.8 mAh, latest date 2029-07-01
      transmit: after 26 positions, latest date 2029-07-01
      usual (line 7): every 12 h, latest date 2029-07-08
      leap (line 8): not enough
      summer (line 9): not enough
      all schedules: intervals times 2, latest date 2029-07-15
    Note: the transmit row assumes that a longer message costs no more
    Note: the needed date misses schedule leap, which begins on 2032-02-29
    Note: the needed date cuts schedule summer short, as it would run to 2029-08-31

    """
  expect run_plan(plan) == out_of_reach("2029-05-31", stdout)
}

test "at the calendar's end, a study gets a note only if its date is in the calendar"
    with scenarios {
  plan = """
    start 9999-11-20
    battery 2 Ah
    reserve 10%
    draw 1 mAh a day
    position 0.1 mAh
    transmit 1 mAh after 6 positions
    schedule snow every 4 h from Dec 1 to Feb 1
    schedule spring every 4 h from Mar to Apr
    schedule yule every 4 h from Dec 20 to Dec 31
    need 9999-12-25

    """
  stdout = """
    Battery: 2000.0 mAh on 9999-11-20, with a reserve of 200.0 mAh
    Schedules counted: snow, spring, yule

    Month    Cold  Positions  Transmissions  Used mAh  Left mAh  Over reserve mAh
    9999-11     -          0              0      11.0    1989.0            1789.0
    9999-12     -        186             31      80.6    1908.4            1708.4

    Days: 42
    Positions: 186, with 0 not yet sent at release
    Transmissions: 31
    Dropping off: uses 0.0 mAh, and leaves 1908.4 mAh

    Latest safe release date: 9999-12-31
    Note: the calendar ends here, so the battery may last longer

    Needed date: 9999-12-25, safe with 1724.0 mAh to spare
    Note: the needed date cuts schedule yule short, as it would run to 9999-12-31

    """
  expect run_plan(plan) == CommandResult { stdout }
}
