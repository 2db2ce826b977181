// These tests run the real main on a simulated machine.
import server/scenarios { CommandResult, run_command, start_command, write_file }

// A day costs 6 + 2.4 mAh and a transmission 2 mAh, before the cold.
const small_plan = """
  start     2027-01-30
  battery   0.6 Ah
  reserve   10%   # of the battery
  draw      250 uA
  position  32 mA for 45 s
  transmit  360 mA for 20 s after 8 positions
  release   1 A for 3.6 s
  cold      Dec to Feb 12.5%
  schedule  usual every 4 h
  schedule  study every 2 h from 2027-03-01 to 2027-03-02
  """

// Worked out by hand. March 1 and 2 cost 6 + 4.8 mAh each, and the 20th would end with 60.2 mAh,
// which is over the reserve until the drop-off is paid for.
const small_forecast = """
  Battery: 600.0 mAh on 2027-01-30, with a reserve of 60.0 mAh

  Month      Cold  Positions  Transmissions  Used mAh  Left mAh  Over reserve mAh
  2027-01  +12.5%         12              1      21.2     578.8             518.8
  2027-02  +12.5%        168             21     311.9     267.0             207.0
  2027-03       -        126             16     196.4      70.6              10.6

  Days: 49
  Positions: 306, with 2 not yet sent at release
  Transmissions: 38
  Dropping off: uses 1.0 mAh, and leaves 69.6 mAh

  Latest safe release date: 2027-03-19

  """

// For March 20. After 9 positions there are 5 fewer transmissions, which pays for one more day. The
// study takes as many positions at 3 h as at 2 h, since it shares fewer.
const small_advice = """
  One change at a time:
    battery: 600.9 mAh, latest date 2027-03-20
    transmit: after 9 positions, latest date 2027-03-20
    usual (line 9): every 6 h, latest date 2027-03-27
    study (line 10): every 4 h, latest date 2027-03-20
    all schedules: intervals times 2, latest date 2027-04-02

  """

fn with_tool(scene: fn()) {
  scenarios.run(main, autostart: false, files: [("plan", small_plan)], scene)
}

fn refusal(exit_code: u8, message: Str) -> CommandResult {
  CommandResult { exit_code, stderr: "collar: {message}\n" }
}

test "a plan is forecast from a file or from standard input" with scenarios {
  with_tool(() => {
    expect run_command("plan") == CommandResult { stdout: small_forecast }
    expect run_command("-", input: small_plan) == CommandResult { stdout: small_forecast }
  })
}

test "a comment needn't be UTF-8" with scenarios {
  with_tool(() => {
    write_file("latin1", concat(["# V", [0xe4], "rmland\n", small_plan]))
    expect run_command("latin1") == CommandResult { stdout: small_forecast }
  })
}

test "a plan with no safe date exits with 1" with scenarios {
  with_tool(() => {
    expect run_command("-", input: small_plan.replace("10%", "99%")) == refusal(
      1,
      "no release date is safe: even on 2027-01-30, the charge would end below the reserve",
    )
  })
}

test "a needed date gets a verdict after the forecast, and exits with 4 if it's short"
    with scenarios {
  with_tool(() => {
    expect run_command("-", input: small_plan + "\nneed 2027-03-19") == CommandResult {
      stdout: small_forecast + "\nNeeded date: 2027-03-19, safe with 9.6 mAh to spare\n",
    }

    expect run_command("-", input: small_plan + "\nneed 2027-03-20") == CommandResult {
      exit_code: 4,
      stdout: small_forecast + "\nNeeded date: 2027-03-20, short by 0.8 mAh\n" + small_advice,
    }
  })
}

test "a needed date makes no difference to a plan with no safe date" with scenarios {
  with_tool(() => {
    hopeless = small_plan.replace("10%", "99%")
    expect run_command("-", input: hopeless + "\nneed 2028-05-01")
      == run_command("-", input: hopeless)
  })
}

test "a plan that's wrong or missing exits with 2, and gets no forecast" with scenarios {
  with_tool(() => {
    expect run_command("-", input: small_plan.replace("45 s", "45 sec"))
      == refusal(2, `line 5: expected a unit (d, h, min, s, ms), but found "sec"`)
    expect run_command("-", input: "") == refusal(2, `the plan has no "start" line`)
    expect run_command("x") == refusal(2, `"x": no such file or folder`)
    expect run_command("").exit_code == 2
  })
}

test "the plan in the help can be forecast" with scenarios {
  with_tool(() => {
    example = run_command("--help").stdout.lines()[4..15].map(line => Text(line))
    expect run_command("-", input: example.join("\n")).exit_code == 0
  })
}

test "a reader that goes away ends the tool with 141" with scenarios {
  with_tool(() => {
    process = start_command("plan")
    process.close_output()
    expect process.wait_for_exit(1m) == 141
  })
}
