import ./helpers { date, idle_collar, repeating }

// The release date, and the charge that it leaves.
fn outcome(plan: Plan) -> (Date, Int)? {
  release = try latest_safe(plan)
  (release.date, Int(release.left))
}

test "the release date may leave exactly the reserve, but no less" {
  plan = Plan { ..idle_collar("2027-03-01"), daily_draw: 100 }
  expect outcome(plan) == (date("2027-03-10"), 200)
  expect outcome(Plan { ..plan, reserve: 201 }) == (date("2027-03-09"), 300)
}

test "dropping off is paid for, at its month's penalty" {
  var plan = Plan { ..idle_collar("2027-03-01"), daily_draw: 50, release: 150 }
  expect outcome(plan) == (date("2027-03-17"), 200)
  plan.cold[2] = 10_000
  expect outcome(plan) == (date("2027-03-07"), 200)
}

test "a date in a warm month can be safe when the cold ones before it aren't" {
  var plan = Plan { ..idle_collar("2027-03-29"), daily_draw: 50, release: 600 }
  plan.cold[2] = 10_000
  expect outcome(plan) == (date("2027-04-02"), 200)
}

test "the date stays out of a month that's too cold to drop off in" {
  var plan = Plan { ..idle_collar("2027-10-30"), daily_draw: 10, release: 600 }
  plan.cold[10] = 10_000
  plan.cold[11] = 10_000
  expect outcome(plan) == (date("2027-10-31"), 580)
}

test "there may be no safe date" {
  plan = idle_collar("9999-12-01")
  expect outcome(Plan { ..plan, daily_draw: 1001 }) is none
  expect outcome(Plan { ..plan, release: 1001 }) is none
  expect outcome(Plan { ..plan, reserve: 1201 }) is none
}

test "a day may be short though a later one is safe" {
  var plan = Plan { ..idle_collar("2027-03-29"), daily_draw: 50, release: 600 }
  plan.cold[2] = 10_000
  days = ["2027-03-31", "2027-04-01", "2027-04-02", "2027-04-03"]
  expect days.map(day => spare_on(plan, date(day))) == [-500, 50, 0, -50]
}

test "a shortfall may be far more than a battery holds" {
  most = Int.max_value()
  plan = Plan {
    ..idle_collar("9999-01-01"),
    daily_draw: most,
    position: most,
    transmission: most,
    release: most,
    cold: [4_294_960_000; 12],
    schedules: [repeating(1)],
  }

  expect spare_on(plan, date("9999-12-31")) == 1000 - i128(most) * 429_497 * (365 * 172_801 + 1)
}
