import cli
import io
import system
import ./need
import ./plan_file
import ./release
import ./report/forecast
import ./report/needed_date

// Forecasts a collar's battery by month, and finds the latest safe date for it to drop off.
// PLAN has one setting on each line, like this:
//
//   start     2027-02-10
//   battery   19 Ah
//   reserve   15%
//   draw      150 uA
//   position  32 mA for 45 s
//   transmit  350 mA for 40 s after 8 positions
//   release   500 mA for 3 s
//   cold      Dec to Feb 25%
//   schedule  usual every 4 h
//   schedule  winter every 1 h from Feb 15 to Apr 15
//   need      2028-05-31
//   fetch     from May to Sep
//
// Cold is a surcharge, and not lost capacity: at 25%, all that's used costs a quarter more.
// README.md says what to write if your figure is for lost capacity.
data Options {
  plan: cli.FileOrDash,  // the collar's plan, or - for standard input
}

Options is cli.Cli { plan as "PLAN" }

table Failure  | exit_code: u8 {
  no_safe_date | 1
  bad_plan     | 2
  lost_output  | 3
  falls_short  | 4
}

// Prints the message on standard error, with any control characters escaped.
fn stop(failure: Failure, message: Str) -> u8 {
  io.report(failure.exit_code, "collar: {system.unquoted_line(message)}")
}

// Returns `exit_code`, unless the output is lost.
fn print(text: Str, exit_code: u8) -> u8 {
  io.with_stdout(add => add(text)) catch e {
    return stop(:lost_output, "the output is incomplete: {e.text()}")
  }

  exit_code
}

fn main() -> u8 {
  // The plan is made of the whole input.
  claim before plan_file.parse(text) {
    any io.Reader.read_all(_, _) returned contents { text == contents.utf8_lossy() }
  }

  // A forecast is only made of the plan that was read, with its latest safe release.
  claim before forecast.report(shown, chosen) {
    (any plan_file.parse(_) returned plan { plan == shown })
      and any release.choose(plan) returned outcome { plan == shown and outcome == :found(chosen) }
  }

  // A needed date gets its verdict whenever the battery alone allows some date.
  claim after release.choose(plan) returned :found(_) | :out_of_season(_) {
    any need.check(checked) returned _ { checked == plan }
  }

  claim after need.check(checked) returned some(found) {
    any needed_date.report(plan, shown) returned _ { plan == checked and shown == found }
  }

  // Once there's a forecast, an exit code of 0 or 4 means that it was printed whole, then any
  // verdict, and nothing else.
  claim every forecast.report(plan, _) returned text {
    if result == 0 and plan.need is none { io.printed() == some(text.bytes) }
  }

  claim every forecast.report(_, _) returned text {
    every needed_date.report(_, _) returned ending {
      if result == 0 or result == 4 { io.printed() == some(text.bytes + "\n".bytes + ending.bytes) }
    }
  }

  // With an exit code of 1, any verdict was printed whole, and nothing else was.
  claim every needed_date.report(_, _) returned text {
    if result == 1 { io.printed() == some(text.bytes) }
  }

  claim if result == 1 and needed_date.report never called { io.printed() == some([]) }

  // Unless the output is lost, a forecast's needed date exits with 0 if it's safe, and otherwise
  // with 4.
  claim every need.check(_) returned found {
    if found is some(verdict) and forecast.report called {
      result == 3 or result == if verdict.spare >= 0 { 0 } else { 4 }
    }
  }

  claim if result == 4 { forecast.report called and need.check returned some(_) }

  // A plan that's accepted gets a forecast unless it has no release date, and only that exits
  // with 1. It always does, unless it has a verdict to print and that's lost.
  claim after plan_file.parse(_) returned plan {
    any release.choose(asked) returned outcome {
      asked == plan and match outcome {
        :found(_) => result != 1
        :out_of_season(_) => result == 1 or (result == 3 and plan.need is not none)
        :never_safe => result == 1 and needed_date.report never called
      }
    }
  }

  claim after release.choose(_) returned :found(_) { forecast.report called }
  claim if result == 1 { forecast.report never called }
  claim if result == 1 {
    any release.choose(_) returned outcome { outcome is not :found(_) }
  }

  // If the fetch season leaves no date, the message ends with the one that the battery would allow.
  claim after release.choose(_) returned :out_of_season(battery_alone) {
    any stop(_, message) returned _ { message.ends_with(" {battery_alone}") }
  }

  // Once the command line is accepted, only a forecast exits with 0.
  claim if result == 0 { forecast.report called or cli.read<Options> failed _ }

  // A plan that's refused gets no forecast, and the message names the line at fault.
  claim if plan_file.parse failed _ { result == 2 and forecast.report never called }
  claim after plan_file.parse(_) failed invalid {
    any stop(_, message) returned _ {
      if invalid.line is some(line) { message.starts_with("line {line}: ") }
    }
  }

  options = cli.read<Options>("collar") catch e { return cli.report(e) }
  contents = io.reader_or_stdin(options.plan.path()).read_all() catch e {
    return stop(:bad_plan, "{e}")
  }

  // An older editor may save a comment's å, ä or ö in another encoding, which does no harm.
  plan = plan_file.parse(contents.utf8_lossy()) catch invalid {
    place = if invalid.line is some(line) { "line {line}: " } else { "" }
    return stop(:bad_plan, place + invalid.message)
  }

  latest = match release.choose(plan) {
    :found(chosen) => chosen
    :out_of_season(battery_alone) => {
      reason =
        "no safe release date is in the fetch season: the battery alone would allow {battery_alone}"
      prove reason.ends_with(" {battery_alone}")
      exit_code = stop(:no_safe_date, reason)
      found = need.check(plan) else return exit_code
      return print(needed_date.report(plan, found), exit_code)
    }
    :never_safe => return stop(
      :no_safe_date,
      "no release date is safe: even on {plan.start}, the charge would end below the reserve",
    )
  }

  var text = forecast.report(plan, latest)
  verdict = need.check(plan)
  if verdict is some(found) { text.add("\n" + needed_date.report(plan, found)) }
  is_short = verdict is some(found) and not found.is_safe()
  print(text, if is_short { Failure.falls_short.exit_code } else { 0 })
}
