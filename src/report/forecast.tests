import ../helpers { date, hour, idle_collar, period, repeating, yearly }
import ../release { choose }
import ../season { Season }
import ../units { one_mah }

// What's printed from the release date on.
fn ending(plan: Plan) -> Text {
  :found(latest) = choose(plan) else panic("these plans have a safe date")
  Text(report(plan, latest).cut_text("Latest safe release date: ").1 else "")
}

fn with_study(first: Str, last: Str) -> Plan {
  study = repeating(hour, season: period(first, last))
  Plan { ..idle_collar("2027-03-01"), daily_draw: 100, schedules: [study] }
}

test "a study period that the collar doesn't see out gets a note" {
  expect ending(with_study("2027-02-01", each("2027-03-01", "2027-03-10"))) == "2027-03-10\n"
  expect ending(with_study("2027-02-01", "2027-02-28"))
    == "2027-03-10\nNote: schedule test ends on 2027-02-28, before the collar starts\n"
  expect ending(with_study("2027-03-10", "2027-03-11"))
    == "2027-03-10\nNote: schedule test is cut short, as it would run to 2027-03-11\n"
  expect ending(with_study("2027-03-11", "2027-03-11"))
    == "2027-03-10\nNote: schedule test begins on 2027-03-11, after the release date\n"
}

// The notes of a collar that starts on that day, and drops off on its tenth.
fn notes_on(season: Season, start: Str = "2027-03-01") -> Text {
  plan = Plan {
    ..idle_collar(start),
    daily_draw: 100,
    schedules: [repeating(hour, season: season)],
  }

  ending(plan).lines()[1..].join("\n")
}

fn cut_short(last: Str) -> Text {
  "Note: schedule test is cut short, as it would run to {last}"
}

fn missed(first: Str) -> Text {
  "Note: schedule test begins on {first}, after the release date"
}

test "a yearly study gets a note if the release is in a run, and isn't its last day" {
  expect notes_on(yearly((3, 10), (3, 11))) == cut_short("2027-03-11")
  expect notes_on(yearly((3, 5), (3, 4))) == cut_short("2028-03-04")
  expect notes_on(yearly((3, 5), (2, 29))) == cut_short("2028-02-29")
  expect notes_on(yearly((3, 5), (2, 29)), "2028-03-01") == cut_short("2029-02-28")
  expect notes_on(yearly((12, 1), (4, 31))) == cut_short("2027-04-30")
  expect notes_on(yearly((1, 1), (12, 31))) == cut_short("2027-12-31")
  expect notes_on(yearly(each((3, 10), (3, 11)), (3, 10))) == ""
}

test "a yearly study gets a note if it never runs in the collar's life" {
  expect notes_on(yearly((3, 11), (3, 20))) == missed("2027-03-11")
  expect notes_on(yearly((2, 1), (2, 28))) == missed("2028-02-01")
  expect notes_on(yearly((2, 1), (3, 1))) == ""
  expect notes_on(yearly((3, 3), (3, 4))) == ""
  expect notes_on(yearly((2, 29), (3, 5)), "2027-02-01") == missed("2027-03-01")
}

test "a study of Feb 29 alone waits for a leap year" {
  expect notes_on(yearly((2, 29), (2, 29)), "2027-02-25") == missed("2028-02-29")
  expect notes_on(yearly((2, 29), (2, 29)), "2096-03-01") == missed("2104-02-29")
}

test "no note has a date past the end of the calendar" {
  expect notes_on(yearly((3, 1), (12, 31)), "9999-03-01") == cut_short("9999-12-31")
  expect notes_on(yearly((12, 31), (1, 1)), "9999-03-01") == missed("9999-12-31")
  expect notes_on(yearly(each((3, 1), (1, 1)), (1, 1)), "9999-03-01") == ""
  expect notes_on(yearly((2, 29), (2, 29)), "9996-03-01") == ""
}

test "every note is printed, in the plan's order" {
  ended = repeating(hour, season: period("2027-01-01", "2027-01-02"))
  plan = Plan {
    ..idle_collar("9999-12-01"),
    schedules: ["b", "a", "a"].map(name => Schedule { ..ended, name }),
  }

  expect ending(plan).lines() == [
    "9999-12-31",
    "Note: schedule b ends on 2027-01-02, before the collar starts",
    "Note: schedule a ends on 2027-01-02, before the collar starts",
    "Note: schedule a ends on 2027-01-02, before the collar starts",
    "Note: the calendar ends here, so the battery may last longer",
  ]
}

test "a date that moved into the fetch season gets the first note, and the rest go by it" {
  plan = Plan {
    ..with_study("2027-03-05", "2027-03-09"),
    fetch: period("2027-03-01", "2027-03-08"),
  }

  expect ending(plan).lines() == [
    "2027-03-08",
    "Note: the battery alone would allow 2027-03-10, but the collar can't be fetched then",
    "Note: schedule test is cut short, as it would run to 2027-03-09",
  ]

  expect ending(Plan { ..plan, fetch: period("2027-03-10", "2027-03-10") }) == "2027-03-10\n"
}

test "a date that moved from the end of the calendar isn't said to be its end" {
  plan = Plan { ..idle_collar("9999-12-01"), fetch: period("9999-12-01", "9999-12-30") }
  expect ending(plan).lines() == [
    "9999-12-30",
    "Note: the battery alone would allow 9999-12-31, but the collar can't be fetched then",
  ]
}

test "a schedule's name in a forecast can't control the terminal" {
  var plan = with_study("2027-03-11", "2027-03-11")
  plan.schedules[0].name = "a\u{1b}[2J"
  :found(latest) = choose(plan) else panic("its first day is safe")
  expect not report(plan, latest).contains("\u{1b}")
}

test "the end of the calendar gets a note" {
  expect ending(idle_collar("9999-12-01"))
    == "9999-12-31\nNote: the calendar ends here, so the battery may last longer\n"
}

test "no figure in a forecast is rounded in the battery's favor" {
  plan = Plan {
    ..idle_collar("2027-03-01"),
    capacity: 10 * one_mah - 1,
    reserve: :fixed(2 * one_mah + 1),
    daily_draw: 5 * one_mah + 1,
    release: one_mah + 1,
  }

  :found(latest) = choose(plan) else panic("its first day is safe")
  lines = report(plan, latest).lines()
  expect lines[0] == "Battery: 9.9 mAh on 2027-03-01, with a reserve of 2.0 mAh"
  expect lines[4].words().list() == ["2027-03", "-", "0", "0", "5.1", "4.9", "2.9"]
  expect lines[9] == "Dropping off: uses 1.1 mAh, and leaves 3.9 mAh"
}
