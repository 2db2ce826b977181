// These tests run the real main on a simulated machine, to try its input, help and exit codes.
// Those in command/ do the same for what it says of a plan, with a file for each subject.
import server/scenarios { CommandResult, run_command, start_command, write_file }
import ./command/samples { small_forecast, small_plan }

pub fn with_tool(scene: fn()) {
  scenarios.run(main, autostart: false, files: [("plan", small_plan)], scene)
}

// Gives the command this plan on standard input.
pub fn run_plan(plan: Str) -> CommandResult {
  var ran = CommandResult {}
  with_tool(() => { ran = run_command("-", input: plan) })
  ran
}

pub fn refusal(exit_code: u8, message: Str) -> CommandResult {
  CommandResult { exit_code, stderr: "collar: {message}\n" }
}

pub fn never_safe(start: Str) -> CommandResult {
  refusal(1, "no release date is safe: even on {start}, the charge would end below the reserve")
}

pub fn out_of_reach(battery_alone: Str, stdout: Str) -> CommandResult {
  message = "no safe release date is in the fetch season: the battery alone would allow "
  CommandResult { ..refusal(1, message + battery_alone), stdout }
}

test "a plan is forecast from a file or from standard input" with scenarios {
  with_tool(() => {
    expect run_command("plan") == CommandResult { stdout: small_forecast }
    expect run_command("-", input: small_plan) == CommandResult { stdout: small_forecast }
  })
}

test "a comment needn't be UTF-8" with scenarios {
  with_tool(() => {
    write_file("latin1", concat(["# V", [0xe4], "rmland\n", small_plan]))
    expect run_command("latin1") == CommandResult { stdout: small_forecast }
  })
}

test "a plan with no safe date exits with 1, and its needed date gets no verdict" with scenarios {
  tiny_battery = """
    start 2027-05-01
    battery 13 mAh
    reserve 15%
    draw 150 uA
    position 2 mAh
    transmit 4 mAh after 7 positions
    schedule usual every 4 h
    """
  need_line = each("", "\nneed 2028-05-01")
  expect run_plan(tiny_battery + need_line) == never_safe("2027-05-01")
  expect run_plan(small_plan.replace("10%", "99%") + need_line) == never_safe("2027-01-30")
}

test "a plan that's wrong or missing exits with 2, and gets no forecast" with scenarios {
  with_tool(() => {
    expect run_command("-", input: small_plan.replace("45 s", "45 sec"))
      == refusal(2, `line 5: expected a unit (d, h, min, s, ms), but found "sec"`)
    expect run_command("-", input: "") == refusal(2, `the plan has no "start" line`)
    expect run_command("x") == refusal(2, `"x": no such file or folder`)
    expect run_command("").exit_code == 2
  })
}

test "the plan in the help can be forecast" with scenarios {
  with_tool(() => {
    example = run_command("--help").stdout.lines()[4..16].map(line => Text(line))
    expect example[11].trim() == "fetch     from May to Sep"
    expect run_command("-", input: example.join("\n")).exit_code == 0
  })
}

test "the help says what cold means, and where to read more" with scenarios {
  with_tool(() => {
    help = run_command("--help").stdout
    expect help.contains("Cold is a surcharge, and not lost capacity")
      and help.contains("README.md")
  })
}

test "a reader that goes away ends the tool with 141" with scenarios {
  with_tool(() => {
    process = start_command("plan")
    process.close_output()
    expect process.wait_for_exit(1m) == 141
  })
}
