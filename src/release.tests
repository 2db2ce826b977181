import ./helpers { date, idle_collar, period, repeating, yearly }
import ./season { Season }

// The release date, and the charge that it leaves.
fn outcome(plan: Plan) -> (Date, Int)? {
  :found(release) = choose(plan) else return none
  (release.date, Int(release.left))
}

test "the release date may leave exactly the reserve, but no less" {
  plan = Plan { ..idle_collar("2027-03-01"), daily_draw: 100 }
  expect outcome(plan) == (date("2027-03-10"), 200)
  expect outcome(Plan { ..plan, reserve: :fixed(201) }) == (date("2027-03-09"), 300)
}

test "dropping off is paid for, at its month's penalty" {
  var plan = Plan { ..idle_collar("2027-03-01"), daily_draw: 50, release: 150 }
  expect outcome(plan) == (date("2027-03-17"), 200)
  plan.cold[2] = 10_000
  expect outcome(plan) == (date("2027-03-07"), 200)
}

test "a date in a warm month can be safe when the cold ones before it aren't" {
  var plan = Plan { ..idle_collar("2027-03-29"), daily_draw: 50, release: 600 }
  plan.cold[2] = 10_000
  expect outcome(plan) == (date("2027-04-02"), 200)
}

test "the date stays out of a month that's too cold to drop off in" {
  var plan = Plan { ..idle_collar("2027-10-30"), daily_draw: 10, release: 600 }
  plan.cold[10] = 10_000
  plan.cold[11] = 10_000
  expect outcome(plan) == (date("2027-10-31"), 580)
}

test "there may be no safe date" {
  plan = idle_collar("9999-12-01")
  expect outcome(Plan { ..plan, daily_draw: 1001 }) is none
  expect outcome(Plan { ..plan, release: 1001 }) is none
  expect outcome(Plan { ..plan, reserve: :fixed(1201) }) is none
}

// The release date with this fetch season, and the date that the battery alone would allow.
fn dates(plan: Plan, fetch: Season) -> (Text, Text) {
  match choose(Plan { ..plan, fetch }) {
    :found(release) => ("{release.date}", "{release.battery_alone}")
    :out_of_season(battery_alone) => ("none", "{battery_alone}")
    :never_safe => ("none", "none")
  }
}

test "a date in the fetch season stays, and any other moves back to the season's last day" {
  plan = Plan { ..idle_collar("2027-03-01"), daily_draw: 100 }
  expect dates(plan, each(period("2027-03-10", "2027-03-10"), yearly((11, 15), (3, 10))))
    == ("2027-03-10", "2027-03-10")
  expect dates(plan, yearly((3, 11), (3, 9))) == ("2027-03-09", "2027-03-10")
  expect dates(plan, period("2020-01-01", "2027-03-01")) == ("2027-03-01", "2027-03-10")
  expect outcome(Plan { ..plan, fetch: yearly((3, 2), (3, 4)) }) == (date("2027-03-04"), 800)
}

test "a date that moves passes over the days that are too cold to drop off on" {
  var plan = Plan { ..idle_collar("2027-01-01"), daily_draw: 1, release: 400 }
  plan.cold[2] = 10_000
  expect dates(plan, :always) == ("2028-06-21", "2028-06-21")
  expect dates(plan, yearly((2, 1), (3, 31))) == ("2028-02-29", "2028-06-21")
  expect dates(plan, yearly((3, 1), (3, 31))) == ("2027-03-31", "2028-06-21")
  expect dates(plan, period("2028-03-01", "2028-03-31")) == ("none", "2028-06-21")
}

test "a fetch season of only Feb 29 comes in leap years" {
  leap_day = yearly((2, 29), (2, 29))
  expect dates(idle_collar("9996-02-29"), leap_day) == ("9996-02-29", "9999-12-31")
  expect dates(idle_collar("9996-03-01"), leap_day) == ("none", "9999-12-31")
}

test "the fetch season is only the reason for no date if the battery would allow one" {
  plan = Plan { ..idle_collar("2027-03-01"), daily_draw: 100 }
  fetch = each(period("2027-01-01", "2027-02-28"), yearly((3, 11), (2, 28)))
  expect dates(plan, fetch) == ("none", "2027-03-10")
  expect dates(Plan { ..plan, release: 901 }, fetch) == ("none", "none")
}

test "a day may be short though a later one is safe" {
  var plan = Plan { ..idle_collar("2027-03-29"), daily_draw: 50, release: 600 }
  plan.cold[2] = 10_000
  days = ["2027-03-31", "2027-04-01", "2027-04-02", "2027-04-03"]
  expect days.map(day => spare_on(plan, date(day))) == [-500, 50, 0, -50]
}

test "a shortfall may be far more than a battery holds" {
  most = Int.max_value()
  plan = Plan {
    ..idle_collar("9999-01-01"),
    daily_draw: most,
    position: most,
    transmission: most,
    release: most,
    cold: [4_294_960_000; 12],
    schedules: [repeating(1)],
  }

  expect spare_on(plan, date("9999-12-31")) == 1000 - i128(most) * 429_497 * (365 * 172_801 + 1)
}
