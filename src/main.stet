import cli
import io
import system
import time { Date }
import ./need
import ./plan { Plan }
import ./plan_file
import ./release
import ./report/forecast
import ./report/needed_date

// Forecasts a collar's battery by month, and finds the latest safe date for it to drop off.
// PLAN has one setting on each line, like this:
//
//   start     2027-02-10
//   battery   19 Ah
//   reserve   15%
//   draw      150 uA
//   position  32 mA for 45 s
//   transmit  350 mA for 40 s after 8 positions
//   release   500 mA for 3 s
//   cold      Dec to Feb 25%
//   schedule  usual every 4 h
//   schedule  winter every 1 h from Feb 15 to Apr 15
//   need      2028-05-31
//   fetch     from May to Sep
//
// Cold is a surcharge, and not lost capacity: at 25%, all that's used costs a quarter more.
// README.md says what to write if your figure is for lost capacity.
data Options {
  plan: cli.FileOrDash,  // the collar's plan, or - for standard input
}

Options is cli.Cli { plan as "PLAN" }

table Exit        | code: u8 {
  success         | 0  // There's a forecast, and any needed date is safe.
  no_release_date | 1  // No date is safe, or none in the fetch season is.
  bad_plan        | 2  // The plan is wrong, or can't be read.
  lost_output     | 3  // There was something to print, and it couldn't be written.
  falls_short     | 4  // There's a forecast, but the needed date is short.
}

// These three say what's printed, and with which exit code, for each outcome of choosing a release.
// With a release date, it's the whole forecast and then any verdict, unless the output is lost.
spec fn ends_with_a_forecast(plan: Plan, code: u8) -> Bool {
  any forecast.report(_, _) returned text {
    code == 3
      or if plan.need is none {
        code == 0 and io.printed() == some(text.bytes) and needed_date.report never called
      } else {
        any needed_date.report(_, verdict) returned ending {
          code == (if verdict.spare >= 0 { 0 } else { 4 })
            and io.printed() == some(text.bytes + "\n".bytes + ending.bytes)
        }
      }
  }
}

// If the fetch season leaves no date, the message ends with the one that the battery would allow.
// Any verdict is printed by itself, unless the output is lost.
spec fn ends_out_of_season(plan: Plan, battery_alone: Date, code: u8) -> Bool {
  forecast.report never called
    and (any complain(message) returned _ { message.ends_with(" {battery_alone}") })
    and if plan.need is none {
      ends_with_no_report(code)
    } else {
      any needed_date.report(_, _) returned text {
        code == 3 or (code == 1 and io.printed() == some(text.bytes))
      }
    }
}

// With no safe date at all, nothing is printed, even if there's a needed date.
spec fn ends_with_no_report(code: u8) -> Bool {
  code == 1
    and io.printed() == some([])
    and forecast.report never called
    and needed_date.report never called
}

fn main() -> u8 {
  // The plan is made of the whole input, and a release is chosen for any plan that's accepted.
  claim before plan_file.parse(text) {
    any io.Reader.read_all(_, _) returned contents { text == contents.utf8_lossy() }
  }

  claim after plan_file.parse(_) returned plan {
    any release.choose(asked) returned _ { asked == plan }
  }

  // A forecast is only made of the plan that was read, with the release that was chosen.
  claim before forecast.report(shown, chosen) {
    (any plan_file.parse(_) returned plan { plan == shown })
      and any release.choose(plan) returned outcome { plan == shown and outcome == :found(chosen) }
  }

  // A needed date gets its verdict whenever the battery alone allows some date.
  claim after release.choose(plan) returned :found(_) | :out_of_season(_) {
    any need.check(checked) returned _ { checked == plan }
  }

  claim after need.check(checked) returned some(verdict) {
    any needed_date.report(plan, shown) returned _ { plan == checked and shown == verdict }
  }

  // A plan that's refused exits with 2 and prints nothing. The message names the line at fault.
  claim if plan_file.parse failed _ {
    result == 2 and io.printed() == some([]) and forecast.report never called
  }

  claim after plan_file.parse(_) failed invalid {
    any complain(message) returned _ {
      if invalid.line is some(line) { message.starts_with("line {line}: ") }
    }
  }

  // Any other plan ends as its outcome calls for.
  claim not release.choose returned :found(_)
    or any release.choose(plan) returned :found(_) { ends_with_a_forecast(plan, result) }

  claim not release.choose returned :out_of_season(_)
    or any release.choose(plan) returned :out_of_season(battery_alone) {
      ends_out_of_season(plan, battery_alone, result)
    }

  claim if release.choose returned :never_safe { ends_with_no_report(result) }

  // Nothing else exits with 0, 1 or 4, except that --help exits with 0.
  claim if result is 0 | 1 | 4 {
    release.choose called or (result == 0 and cli.read<Options> failed _)
  }

  // No step is repeated, so the claims above are all about the same calls.
  claim release.choose.calls.size <= 1
    and need.check.calls.size <= 1
    and forecast.report.calls.size <= 1
    and needed_date.report.calls.size <= 1

  options = cli.read<Options>("collar") catch e { return cli.report(e) }
  contents = io.reader_or_stdin(options.plan.path()).read_all() catch e {
    complain("{e}")
    return Exit.bad_plan.code
  }

  // An older editor may save a comment's å, ä or ö in another encoding, which does no harm.
  plan = plan_file.parse(contents.utf8_lossy()) catch invalid {
    place = if invalid.line is some(line) { "line {line}: " } else { "" }
    complain(place + invalid.message)
    return Exit.bad_plan.code
  }

  answer(plan).code
}

// Prints the forecast, or says why there's none, and then the verdict on any needed date.
fn answer(plan: Plan) -> Exit {
  var text = ""
  outcome = release.choose(plan)
  match outcome {
    :found(chosen) => text = forecast.report(plan, chosen)
    :out_of_season(battery_alone) => complain(out_of_season_message(battery_alone))
    :never_safe => complain(
      "no release date is safe: even on {plan.start}, the charge would end below the reserve"
    )
  }

  var is_short = false
  if outcome is not :never_safe and need.check(plan) is some(verdict) {
    if outcome is :found(_) { text.add("\n") }
    text.add(needed_date.report(plan, verdict))
    is_short = not verdict.is_safe()
  }

  print(text) catch e {
    complain("the output is incomplete: {e.text()}")
    return :lost_output
  }

  match outcome {
    :found(_) => if is_short { :falls_short } else { :success }
    :out_of_season(_) | :never_safe => :no_release_date
  }
}

fn out_of_season_message(battery_alone: Date) -> Text {
  claim result.ends_with(" {battery_alone}")

  "no safe release date is in the fetch season: the battery alone would allow {battery_alone}"
}

// With nothing to print, no output can be lost.
fn print(text: Str) {
  claim if succeeds { io.printed() == some(text.bytes) } else { not text.is_empty() }

  if not text.is_empty() { io.with_stdout(add => add(text)) }
}

// Prints the message on standard error, with any control characters escaped.
fn complain(message: Str) { Log.line("collar: {system.unquoted_line(message)}") }
