// How a fetch season moves the command's release date, or leaves it none.
import server/scenarios { CommandResult }
import ../main { never_safe, out_of_reach, run_plan }
import ./samples { short_lived_plan, varmland_before, varmland_forecast, varmland_plan }

test "the collar in Värmland drops off in September, and a needed date's verdict follows the note"
    with scenarios {
  stdout = varmland_before("2027-10") + """

    Days: 233
    Positions: 3738, with 0 not yet sent at release
    Transmissions: 534
    Dropping off: uses 0.5 mAh, and leaves 5886.2 mAh

    Latest safe release date: 2027-09-30
    Note: the battery alone would allow 2028-03-11, but the collar can't be fetched then

    """
  expect run_plan(varmland_plan + "fetch from May to Sep\n") == CommandResult { stdout }
  expect run_plan(varmland_plan + "need 2027-08-15\nfetch from May to Sep\n") == CommandResult {
    stdout: stdout + "\nNeeded date: 2027-08-15, safe with 4717.3 mAh to spare\n",
  }
}

test "a release date on the fetch season's last day stays as it is" with scenarios {
  expect run_plan(varmland_plan + "fetch from Nov 15 to Mar 11\n")
    == CommandResult { stdout: varmland_forecast }
}

test "a date that moves to Feb 29 pays February's penalty for the drop-off" with scenarios {
  stdout = varmland_before("2028-03") + """

    Days: 385
    Positions: 4920, with 6 not yet sent at release
    Transmissions: 702
    Dropping off: uses 0.6 mAh, and leaves 2467.5 mAh

    Latest safe release date: 2028-02-29
    Note: the battery alone would allow 2028-03-11, but the collar can't be fetched then
    Note: schedule winter is cut short, as it would run to 2028-04-15

    """
  expect run_plan(varmland_plan + "fetch from Dec 1 to Feb 29\n") == CommandResult { stdout }
}

test "a fetch period may cut a month and a study short" with scenarios {
  stdout = varmland_before("2027-06") + """
    2027-06       -        480             69     684.4    8809.8            6859.8

    Days: 121
    Positions: 2226, with 0 not yet sent at release
    Transmissions: 318
    Dropping off: uses 0.5 mAh, and leaves 8809.4 mAh

    Latest safe release date: 2027-06-10
    Note: the battery alone would allow 2028-03-11, but the collar can't be fetched then
    Note: schedule denning is cut short, as it would run to 2027-06-30

    """
  expect run_plan(varmland_plan + "fetch from 2027-05-01 to 2027-06-10\n")
    == CommandResult { stdout }
}

test "a fetch season that leaves no date exits with 1, and is named as the reason" with scenarios {
  plan = short_lived_plan + "fetch from May to Sep\n"

  // Its 81 days cost 18 mAh each, and the draw alone is more than the battery has to give.
  advice = """
    Needed date: 2027-05-01, short by 558.0 mAh
    One change at a time:
      battery: 1620.0 mAh, latest date 2027-05-01
      transmit: not enough
      usual (line 7): not enough

    """
  expect run_plan(plan) == out_of_reach("2027-03-31", "")
  expect run_plan(plan + "need 2027-05-01\n") == out_of_reach("2027-03-31", advice)
  for input in [plan, plan + "need 2027-05-01\n"] {
    expect run_plan(input.replace("10%", "99%")) == never_safe("2027-02-10")
  }
}

test "a needed date gets its advice though the fetch season is out of reach" with scenarios {
  plan = varmland_plan + "fetch from 2028-06-01 to 2028-08-31\nneed 2028-06-01\n"
  stdout = """
    Needed date: 2028-06-01, short by 2220.5 mAh
    One change at a time:
      battery: 15612.3 mAh, latest date 2028-06-01
      transmit: after 17 positions, latest date 2028-06-01
      usual (line 16): not enough
      winter (line 17): every 4 h, latest date 2028-07-16
      denning (line 18): not enough
      all schedules: intervals times 2, latest date 2028-08-31
    Note: the transmit row assumes that a longer message costs no more

    """
  expect run_plan(plan) == out_of_reach("2028-03-11", stdout)
}

test "a fetch season's last month may be too cold to drop off in" with scenarios {
  plan = """
    # The battery alone allows 2027-04-05, but dropping off costs double in March, so with the fetch
    # line the answer is 2027-02-28 and not 2027-03-31.
    start 2027-02-01
    battery 395 mAh
    reserve 100 mAh
    draw 1 mAh a day
    position 0 mAh
    transmit 0 mAh after 1 positions
    release 200 mAh
    cold Mar 100%
    schedule usual every 4 h
    fetch from Oct to Mar

    """
  stdout = """
    Battery: 395.0 mAh on 2027-02-01, with a reserve of 100.0 mAh
    Schedules counted: usual

    Month    Cold  Positions  Transmissions  Used mAh  Left mAh  Over reserve mAh
    2027-02     -        168            168      28.0     367.0             267.0

    Days: 28
    Positions: 168, with 0 not yet sent at release
    Transmissions: 168
    Dropping off: uses 200.0 mAh, and leaves 167.0 mAh

    Latest safe release date: 2027-02-28
    Note: the battery alone would allow 2027-04-05, but the collar can't be fetched then

    """
  expect run_plan(plan) == CommandResult { stdout }
}
