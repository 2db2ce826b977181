// What the command counts in a forecast.
import server/scenarios { CommandResult, run_command, write_file }
import ../main { run_plan, with_tool }
import ./samples { varmland_forecast, varmland_plan }

test "a plan that's cut off names only the schedule that's left" with scenarios {
  stdout = """
    Battery: 13000.0 mAh on 2027-02-10, with a reserve of 1950.0 mAh
    Schedules counted: usual

    Month      Cold  Positions  Transmissions  Used mAh  Left mAh  Over reserve mAh
    2027-02    +25%        114             16     400.8   12599.2           10649.2
    2027-03  +12.5%        186             26     588.1   12011.1           10061.1
    2027-04       -        180             26     509.2   11502.0            9552.0
    2027-05       -        186             27     526.6   10975.4            9025.4
    2027-06       -        180             25     505.3   10470.2            8520.2
    2027-07       -        186             27     526.6    9943.6            7993.6
    2027-08       -        186             27     526.6    9417.0            7467.0
    2027-09       -        180             25     505.3    8911.8            6961.8
    2027-10       -        186             27     526.6    8385.2            6435.2
    2027-11    +10%        180             26     560.1    7825.1            5875.1
    2027-12    +25%        186             26     653.4    7171.8            5221.8
    2028-01    +25%        186             27     658.3    6513.5            4563.5
    2028-02    +25%        174             25     614.6    5899.0            3949.0
    2028-03  +12.5%        186             26     588.1    5310.9            3360.9
    2028-04       -        180             26     509.2    4801.8            2851.8
    2028-05       -        186             26     522.8    4279.1            2329.1
    2028-06       -        180             26     509.2    3770.0            1820.0
    2028-07       -        186             27     526.6    3243.4            1293.4
    2028-08       -        186             26     522.8    2720.7             770.7
    2028-09       -        180             26     509.2    2211.6             261.6
    2028-10       -         90             13     254.6    1957.0               7.0

    Days: 614
    Positions: 3684, with 2 not yet sent at release
    Transmissions: 526
    Dropping off: uses 0.5 mAh, and leaves 1956.6 mAh

    Latest safe release date: 2028-10-15

    """
  expect run_plan(varmland_plan.cut_text("schedule  winter").0) == CommandResult { stdout }
}

test "a schedule that's joined to a comment isn't named" with scenarios {
  joined = run_plan(varmland_plan + "# studiesschedule summer every 1 h from Jul to Aug\n")
  expect joined.stdout.lines()[1] == "Schedules counted: usual, winter, denning"
  expect joined == CommandResult { stdout: varmland_forecast }
}

test "a file from a Windows editor may have mixed units and a drifting cycle" with scenarios {
  plan = """
    # Tik i Värmland
    schedule usual every 300min starting 06:30
    schedule kill every 0.125 d from 2027-11-28 to 2027-12-03 starting 00:30
    battery 2880 C
    reserve 80000 µAh
    start 2027-11-20
    draw 125000 nA
    draw 4 mA for 0.5 h a day
    position 0.032 A for 45000 ms
    transmit 7200 mAs after 7 positions
    release 3.6 As
    cold december to Jan 33.34%

    """
  stdout = """
    Battery: 800.0 mAh on 2027-11-20, with a reserve of 80.0 mAh
    Schedules counted: usual, kill

    Month       Cold  Positions  Transmissions  Used mAh  Left mAh  Over reserve mAh
    2027-11        -         71             10     103.4     696.6             616.6
    2027-12  +33.34%        169             24     360.9     335.7             255.7
    2028-01  +33.34%        105             15     242.7      93.1              13.1

    Days: 64
    Positions: 345, with 2 not yet sent at release
    Transmissions: 49
    Dropping off: uses 1.4 mAh, and leaves 91.7 mAh

    Latest safe release date: 2028-01-22

    """
  with_tool(() => {
    write_file("tik.plan", "\u{feff}" + plan.replace("\n", "\r\n"))
    expect run_command("tik.plan") == CommandResult { stdout }
  })
}

test "a season may begin before the start, or on a Feb 29 that the year lacks" with scenarios {
  plan = """
    start 2029-02-10
    battery 200 mAh
    reserve 20 mAh
    draw 2 mAh a day
    position 1 mAh
    transmit 5 mAh after 7 positions
    schedule snow every 3 d from Dec 15 to Feb 29
    schedule thaw every 7 h from Feb 29 to Mar 3
    schedule den every 12 h from Apr 1 to Apr 2 starting 23:59:59

    """
  stdout = """
    Battery: 200.0 mAh on 2029-02-10, with a reserve of 20.0 mAh
    Schedules counted: snow, thaw, den

    Month    Cold  Positions  Transmissions  Used mAh  Left mAh  Over reserve mAh
    2029-02     -          7              1      50.0     150.0             130.0
    2029-03     -         11              1      78.0      72.0              52.0
    2029-04     -          3              1      52.0      20.0               0.0

    Days: 72
    Positions: 21, with 0 not yet sent at release
    Transmissions: 3
    Dropping off: uses 0.0 mAh, and leaves 20.0 mAh

    Latest safe release date: 2029-04-22

    """
  expect run_plan(plan) == CommandResult { stdout }
}
