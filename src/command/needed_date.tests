// What the command says of a needed date: its verdict, and the changes that would reach it.
import server/scenarios { CommandResult }
import ../main { run_plan }
import ./samples { small_forecast, small_plan, varmland_forecast, varmland_plan }

// For March 20. After 9 positions there are 5 fewer transmissions, which pays for one more day. The
// study takes as many positions at 3 h as at 2 h, since it shares fewer.
const small_advice = """
  One change at a time:
    battery: 600.9 mAh, latest date 2027-03-20
    transmit: after 9 positions, latest date 2027-03-20
    usual (line 9): every 6 h, latest date 2027-03-27
    study (line 10): every 4 h, latest date 2027-03-20
    all schedules: intervals times 2, latest date 2027-04-02
  Note: the transmit row assumes that a longer message costs no more

  """

test "a needed date gets a verdict after the forecast, and exits with 4 if it's short"
    with scenarios {
  expect run_plan(small_plan + "\nneed 2027-03-19") == CommandResult {
    stdout: small_forecast + "\nNeeded date: 2027-03-19, safe with 9.6 mAh to spare\n",
  }

  expect run_plan(small_plan + "\nneed 2027-03-20") == CommandResult {
    exit_code: 4,
    stdout: small_forecast + "\nNeeded date: 2027-03-20, short by 0.8 mAh\n" + small_advice,
  }
}

test "the collar in Värmland is safe on March 1, and short on May 31" with scenarios {
  advice = """
    Needed date: 2028-05-31, short by 2206.9 mAh
    One change at a time:
      battery: 15596.3 mAh, latest date 2028-05-31
      transmit: after 17 positions, latest date 2028-06-01
      usual (line 16): not enough
      winter (line 17): every 4 h, latest date 2028-07-16
      denning (line 18): not enough
      all schedules: intervals times 2, latest date 2028-10-24
    Note: the transmit row assumes that a longer message costs no more

    """
  expect run_plan(varmland_plan + "need 2028-03-01\n") == CommandResult {
    stdout: varmland_forecast
      + "\nNeeded date: 2028-03-01, safe with 471.2 mAh to spare\n"
      + "Note: the needed date cuts schedule winter short, as it would run to 2028-04-15\n",
  }

  expect run_plan(varmland_plan + "need 2028-05-31\n")
    == CommandResult { exit_code: 4, stdout: "{varmland_forecast}\n{advice}" }
}

test "a needed date may leave nothing to spare, and follows the notes" with scenarios {
  plan = """
    need 2027-05-01
    start 2027-05-01
    battery 110 mAh
    reserve 100 mAh
    draw 1 mAh a day
    position 1 mAh
    transmit 1 mAh after 3 positions
    release 1 mAh
    schedule usual every 4 h
    schedule den every 30 min from 2027-06-01 to 2027-06-30
    """
  stdout = """
    Battery: 110.0 mAh on 2027-05-01, with a reserve of 100.0 mAh
    Schedules counted: usual, den

    Month    Cold  Positions  Transmissions  Used mAh  Left mAh  Over reserve mAh
    2027-05     -          6              2       9.0     101.0               1.0

    Days: 1
    Positions: 6, with 0 not yet sent at release
    Transmissions: 2
    Dropping off: uses 1.0 mAh, and leaves 100.0 mAh

    Latest safe release date: 2027-05-01
    Note: schedule den begins on 2027-06-01, after the release date

    Needed date: 2027-05-01, safe with 0.0 mAh to spare
    Note: the needed date misses schedule den, which begins on 2027-06-01

    """
  expect run_plan(plan) == CommandResult { stdout }
}

test "a needed date is short in the cold, though a later date is safe" with scenarios {
  plan = """
    start 2027-03-01
    battery 1000 mAh
    reserve 100 mAh
    draw 1 mAh a day
    position 0 mAh
    transmit 0 mAh after 7 positions
    release 850 mAh
    cold Mar 10%
    schedule usual every 4 h
    need 2027-03-31
    """
  stdout = """
    Battery: 1000.0 mAh on 2027-03-01, with a reserve of 100.0 mAh
    Schedules counted: usual

    Month    Cold  Positions  Transmissions  Used mAh  Left mAh  Over reserve mAh
    2027-03  +10%        186             26      34.1     965.9             865.9
    2027-04     -         90             13      15.0     950.9             850.9

    Days: 46
    Positions: 276, with 3 not yet sent at release
    Transmissions: 39
    Dropping off: uses 850.0 mAh, and leaves 100.9 mAh

    Latest safe release date: 2027-04-15

    Needed date: 2027-03-31, short by 69.1 mAh
    One change at a time:
      battery: 1069.1 mAh, latest date 2027-06-24
      transmit: not enough
      usual (line 9): not enough

    """
  expect run_plan(plan) == CommandResult { exit_code: 4, stdout }
}

test "a shortfall may be more than any battery" with scenarios {
  plan = """
    start 2027-01-01
    battery 2000 Ah
    reserve 50%
    draw 100 Ah a day
    position 1 mAh
    transmit 1 mAh after 4 positions
    schedule usual every 6 h
    need 2027-12-31
    """
  stdout = """
    Battery: 2000000.0 mAh on 2027-01-01, with a reserve of 1000000.0 mAh
    Schedules counted: usual

    Month    Cold  Positions  Transmissions  Used mAh   Left mAh  Over reserve mAh
    2027-01     -         36              9  900045.0  1099955.0           99955.0

    Days: 9
    Positions: 36, with 0 not yet sent at release
    Transmissions: 9
    Dropping off: uses 0.0 mAh, and leaves 1099955.0 mAh

    Latest safe release date: 2027-01-09

    Needed date: 2027-12-31, short by 35501825.0 mAh
    One change at a time:
      battery: not enough
      transmit: not enough
      usual (line 7): not enough

    """
  expect run_plan(plan) == CommandResult { exit_code: 4, stdout }
}

test "schedules of the same name are told apart by their lines" with scenarios {
  plan = """
    start 2027-05-01
    need 2027-05-30
    battery 310 mAh
    reserve 100 mAh
    draw 1 mAh a day
    position 1 mAh
    transmit 0 mAh after 50 positions
    schedule wolf every 4 h
    schedule wolf every 3 h
    """
  stdout = """
    Battery: 310.0 mAh on 2027-05-01, with a reserve of 100.0 mAh
    Schedules counted: wolf, wolf

    Month    Cold  Positions  Transmissions  Used mAh  Left mAh  Over reserve mAh
    2027-05     -        192              3     208.0     102.0               2.0

    Days: 16
    Positions: 192, with 42 not yet sent at release
    Transmissions: 3
    Dropping off: uses 0.0 mAh, and leaves 102.0 mAh

    Latest safe release date: 2027-05-16

    Needed date: 2027-05-30, short by 180.0 mAh
    One change at a time:
      battery: 490.0 mAh, latest date 2027-05-30
      transmit: not enough
      wolf (line 8): not enough
      wolf (line 9): every 4 h, latest date 2027-05-30
      all schedules: intervals times 2, latest date 2027-05-30

    """
  expect run_plan(plan) == CommandResult { exit_code: 4, stdout }
}

test "an interval of under an hour is offered in minutes" with scenarios {
  plan = """
    start 2027-06-01
    battery 1 Ah
    reserve 12.5%
    draw 5 mAh a day
    position 0.25 mAh
    transmit 2 mAh after 10 positions
    schedule usual every 4 h
    schedule kill every 5 min from 2027-06-10 to 2027-06-19 starting 18:00
    need 2027-07-15

    """
  stdout = """
    Battery: 1000.0 mAh on 2027-06-01, with a reserve of 125.0 mAh
    Schedules counted: usual, kill

    Month    Cold  Positions  Transmissions  Used mAh  Left mAh  Over reserve mAh
    2027-06     -       1571            157     781.8     218.2              93.2

    Days: 15
    Positions: 1571, with 1 not yet sent at release
    Transmissions: 157
    Dropping off: uses 0.0 mAh, and leaves 218.2 mAh

    Latest safe release date: 2027-06-15
    Note: schedule kill is cut short, as it would run to 2027-06-19

    Needed date: 2027-07-15, short by 643.8 mAh
    One change at a time:
      battery: 1735.8 mAh, latest date 2027-07-15
      transmit: not enough
      usual (line 7): not enough
      kill (line 8): every 15 min, latest date 2027-08-04
      all schedules: intervals times 2, latest date 2027-07-15

    """
  expect run_plan(plan) == CommandResult { exit_code: 4, stdout }
}
