// The plans that the command refuses, and where it says that the mistake is.
import server/scenarios { CommandResult }
import ../main { refusal, run_plan }
import ./samples { short_lived_plan, varmland_plan }

test "a needed date before the start exits with 2" with scenarios {
  plan = """
    need 2027-04-30
    battery 1 Ah
    start 2027-05-01
    reserve 10%
    draw 1 mAh a day
    position 1 mAh
    transmit 1 mAh after 7 positions
    schedule usual every 4 h
    """
  expect run_plan(plan)
    == refusal(2, "line 3: the needed date, 2027-04-30, is before the start, 2027-05-01")
}

test "a needed date outside the fetch season, or a second season, exits with 2" with scenarios {
  expect run_plan(varmland_plan + "need 2028-03-01\nfetch from May to Sep\n")
    == refusal(2, "line 20: the needed date, 2028-03-01, is outside the fetch season")
  expect run_plan(short_lived_plan + "fetch from Feb to Mar\nfetch from May to Sep\n")
    == refusal(2, "line 9: the fetch season is given twice")
}

test "a reserve that's more than the battery exits with 2" with scenarios {
  plan = """
    start 2027-05-01
    reserve 1001 mAh
    draw 5 mAh a day
    battery 1 Ah
    position 0.5 mAh
    transmit 3 mAh after 6 positions
    schedule usual every 4 h

    """
  expect run_plan(plan) == refusal(2, "line 4: the reserve is more than the battery holds")
}

test "a comment that hides a line exits with 2" with scenarios {
  plan = """
    start 2027-05-01
    battery 1 Ah
    reserve 10%
    draw 5 mAh a day
    position 0.5 mAh
    transmit 3 mAh after 6 positions
    schedule usual every 4 h # all year\rschedule den every 1 h from May to Jun

    """
  expect run_plan(plan) == refusal(
    2,
    "line 7: an unusual line break makes the next line part of this comment: type the break again",
  )
}

test "a missing line exits with 2, and is named" with scenarios {
  plan = """
    start 2027-05-01
    battery 1 Ah
    reserve 10%
    draw 5 mAh a day
    position 0.5 mAh
    schedule usual every 4 h

    """
  expect run_plan(plan) == refusal(2, `the plan has no "transmit" line`)
}
