import ./helpers { date, hour, idle_collar, repeating }
import ./release { latest_safe }

// What's printed from the release date on.
fn ending(plan: Plan) -> Text {
  latest = latest_safe(plan) else panic("these plans have a safe date")
  Text(forecast(plan, latest).cut_text("Latest safe release date: ").1 else "")
}

fn with_study(first: Str, last: Str) -> Plan {
  study = repeating(hour, season: :once(date(first), date(last)))
  Plan { ..idle_collar("2027-03-01"), daily_draw: 100, schedules: [study] }
}

test "a study period that the collar doesn't see out gets a note" {
  expect ending(with_study("2027-02-01", each("2027-03-01", "2027-03-10"))) == "2027-03-10\n"
  expect ending(with_study("2027-02-01", "2027-02-28"))
    == "2027-03-10\nNote: schedule test ends on 2027-02-28, before the collar starts\n"
  expect ending(with_study("2027-03-10", "2027-03-11"))
    == "2027-03-10\nNote: schedule test is cut short, as it would run to 2027-03-11\n"
  expect ending(with_study("2027-03-11", "2027-03-11"))
    == "2027-03-10\nNote: schedule test begins on 2027-03-11, after the release date\n"
}

test "a schedule's name can't control the terminal" {
  var plan = with_study("2027-03-11", "2027-03-11")
  plan.schedules[0].name = "a\u{1b}[2J"
  expect not ending(plan).contains("\u{1b}")
}

test "the end of the calendar gets a note" {
  expect ending(idle_collar("9999-12-01"))
    == "9999-12-31\nNote: the calendar ends here, so the battery may last longer\n"
}

test "no figure is rounded in the battery's favor" {
  expect (mah_down(one_mah - 1), mah_down(one_mah)) == ("0.9", "1.0")
  expect (mah_up(one_mah), mah_up(one_mah + 1)) == ("1.0", "1.1")
}
