// These tests run the real main on a simulated machine.
import server/scenarios { CommandResult, run_command, start_command, write_file }
import ./command/samples {
  half_year_plan, short_lived_plan, small_forecast, small_plan, varmland_before, varmland_forecast,
  varmland_plan,
}

fn with_tool(scene: fn()) {
  scenarios.run(main, autostart: false, files: [("plan", small_plan)], scene)
}

// Gives the command this plan on standard input.
pub fn run_plan(plan: Str) -> CommandResult {
  var ran = CommandResult {}
  with_tool(() => { ran = run_command("-", input: plan) })
  ran
}

fn refusal(exit_code: u8, message: Str) -> CommandResult {
  CommandResult { exit_code, stderr: "collar: {message}\n" }
}

pub fn never_safe(start: Str) -> CommandResult {
  refusal(1, "no release date is safe: even on {start}, the charge would end below the reserve")
}

pub fn out_of_reach(battery_alone: Str, stdout: Str) -> CommandResult {
  message = "no safe release date is in the fetch season: the battery alone would allow "
  CommandResult { ..refusal(1, message + battery_alone), stdout }
}

test "a plan is forecast from a file or from standard input" with scenarios {
  with_tool(() => {
    expect run_command("plan") == CommandResult { stdout: small_forecast }
    expect run_command("-", input: small_plan) == CommandResult { stdout: small_forecast }
  })
}

test "a comment needn't be UTF-8" with scenarios {
  with_tool(() => {
    write_file("latin1", concat(["# V", [0xe4], "rmland\n", small_plan]))
    expect run_command("latin1") == CommandResult { stdout: small_forecast }
  })
}

test "a plan with no safe date exits with 1, and its needed date gets no verdict" with scenarios {
  tiny_battery = """
    start 2027-05-01
    battery 13 mAh
    reserve 15%
    draw 150 uA
    position 2 mAh
    transmit 4 mAh after 7 positions
    schedule usual every 4 h
    """
  need_line = each("", "\nneed 2028-05-01")
  expect run_plan(tiny_battery + need_line) == never_safe("2027-05-01")
  expect run_plan(small_plan.replace("10%", "99%") + need_line) == never_safe("2027-01-30")
}

test "a plan that's wrong or missing exits with 2, and gets no forecast" with scenarios {
  with_tool(() => {
    expect run_command("-", input: small_plan.replace("45 s", "45 sec"))
      == refusal(2, `line 5: expected a unit (d, h, min, s, ms), but found "sec"`)
    expect run_command("-", input: "") == refusal(2, `the plan has no "start" line`)
    expect run_command("x") == refusal(2, `"x": no such file or folder`)
    expect run_command("").exit_code == 2
  })
}

test "the plan in the help can be forecast" with scenarios {
  with_tool(() => {
    example = run_command("--help").stdout.lines()[4..16].map(line => Text(line))
    expect example[11].trim() == "fetch     from May to Sep"
    expect run_command("-", input: example.join("\n")).exit_code == 0
  })
}

test "the help says what cold means, and where to read more" with scenarios {
  with_tool(() => {
    help = run_command("--help").stdout
    expect help.contains("Cold is a surcharge, and not lost capacity")
      and help.contains("README.md")
  })
}

test "a reader that goes away ends the tool with 141" with scenarios {
  with_tool(() => {
    process = start_command("plan")
    process.close_output()
    expect process.wait_for_exit(1m) == 141
  })
}

test "a needed date before the start exits with 2" with scenarios {
  plan = """
    need 2027-04-30
    battery 1 Ah
    start 2027-05-01
    reserve 10%
    draw 1 mAh a day
    position 1 mAh
    transmit 1 mAh after 7 positions
    schedule usual every 4 h
    """
  expect run_plan(plan)
    == refusal(2, "line 3: the needed date, 2027-04-30, is before the start, 2027-05-01")
}

test "a needed date outside the fetch season, or a second season, exits with 2" with scenarios {
  expect run_plan(varmland_plan + "need 2028-03-01\nfetch from May to Sep\n")
    == refusal(2, "line 20: the needed date, 2028-03-01, is outside the fetch season")
  expect run_plan(short_lived_plan + "fetch from Feb to Mar\nfetch from May to Sep\n")
    == refusal(2, "line 9: the fetch season is given twice")
}

test "a plan that's cut off names only the schedule that's left" with scenarios {
  stdout = """
    Battery: 13000.0 mAh on 2027-02-10, with a reserve of 1950.0 mAh
    Schedules counted: usual

    Month      Cold  Positions  Transmissions  Used mAh  Left mAh  Over reserve mAh
    2027-02    +25%        114             16     400.8   12599.2           10649.2
    2027-03  +12.5%        186             26     588.1   12011.1           10061.1
    2027-04       -        180             26     509.2   11502.0            9552.0
    2027-05       -        186             27     526.6   10975.4            9025.4
    2027-06       -        180             25     505.3   10470.2            8520.2
    2027-07       -        186             27     526.6    9943.6            7993.6
    2027-08       -        186             27     526.6    9417.0            7467.0
    2027-09       -        180             25     505.3    8911.8            6961.8
    2027-10       -        186             27     526.6    8385.2            6435.2
    2027-11    +10%        180             26     560.1    7825.1            5875.1
    2027-12    +25%        186             26     653.4    7171.8            5221.8
    2028-01    +25%        186             27     658.3    6513.5            4563.5
    2028-02    +25%        174             25     614.6    5899.0            3949.0
    2028-03  +12.5%        186             26     588.1    5310.9            3360.9
    2028-04       -        180             26     509.2    4801.8            2851.8
    2028-05       -        186             26     522.8    4279.1            2329.1
    2028-06       -        180             26     509.2    3770.0            1820.0
    2028-07       -        186             27     526.6    3243.4            1293.4
    2028-08       -        186             26     522.8    2720.7             770.7
    2028-09       -        180             26     509.2    2211.6             261.6
    2028-10       -         90             13     254.6    1957.0               7.0

    Days: 614
    Positions: 3684, with 2 not yet sent at release
    Transmissions: 526
    Dropping off: uses 0.5 mAh, and leaves 1956.6 mAh

    Latest safe release date: 2028-10-15

    """
  expect run_plan(varmland_plan.cut_text("schedule  winter").0) == CommandResult { stdout }
}

test "a schedule that's joined to a comment isn't named" with scenarios {
  joined = run_plan(varmland_plan + "# studiesschedule summer every 1 h from Jul to Aug\n")
  expect joined.stdout.lines()[1] == "Schedules counted: usual, winter, denning"
  expect joined == CommandResult { stdout: varmland_forecast }
}
