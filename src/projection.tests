import ./helpers { date, hour, idle_collar, period, repeating }

test "a day costs its draw, its positions and its transmissions" {
  plan = Plan {
    ..idle_collar("2027-03-01"),
    daily_draw: 300,
    position: 10,
    transmission: 7,
    batch_size: 3,
    schedules: [repeating(4 * hour)],
  }

  expect project(plan) == [
    Day { date: date("2027-03-01"), positions: 6, transmissions: 2, used: 374, left: 826 },
    Day { date: date("2027-03-02"), positions: 6, transmissions: 2, used: 374, left: 452 },
  ]
}

test "the count toward a transmission carries across days, seasons and New Year" {
  autumn = repeating(8 * hour, season: period("2027-12-28", "2027-12-30"))
  winter = repeating(12 * hour, season: period("2028-01-02", "2028-01-05"))
  plan = Plan {
    ..idle_collar("2027-12-28"),
    daily_draw: 111,
    batch_size: 5,
    schedules: [autumn, winter],
  }

  days = project(plan)
  expect days.map(day => Int(day.positions)) == [3, 3, 3, 0, 0, 2, 2, 2, 2]
  expect days.map(day => Int(day.transmissions)) == [0, 1, 0, 0, 0, 1, 0, 1, 0]
}

test "a cold month's penalty is on all that it uses, and is rounded up" {
  var plan = Plan {
    ..idle_collar("2027-01-31"),
    daily_draw: 199,
    position: 100,
    transmission: 100,
    schedules: [repeating(24 * hour)],
  }

  plan.cold[0] = 2500
  expect project(plan).map(day => Int(day.used)) == [499, 399]
}

test "a day may end exactly on the reserve" {
  expect project(Plan { ..idle_collar("2027-03-01"), daily_draw: 1000 }).size == 1
  expect project(Plan { ..idle_collar("2027-03-01"), daily_draw: 1001 }).is_empty()
}

test "a battery that outlasts the calendar is followed to its end" {
  expect project(idle_collar("9999-12-30")).map(day => day.date)
    == [date("9999-12-30"), date("9999-12-31")]
}

test "the largest costs don't overflow" {
  most = Int.max_value()
  plan = Plan {
    ..idle_collar("2027-03-01"),
    capacity: most,
    daily_draw: most,
    position: most,
    transmission: most,
    cold: [0xffff_ffff; 12],
    schedules: [repeating(1)],
  }

  expect project(plan).is_empty()
  expect project(Plan { ..idle_collar("2027-03-01"), capacity: most, reserve: :share(10_001) })
    .is_empty()
}
