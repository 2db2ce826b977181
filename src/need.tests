import ./change { Change }
import ./helpers { date, hour, idle_collar, period, repeating, yearly }
import ./schedule { Schedule }
import ./units { one_mah }

// What a row offers, and the latest date with it.
fn offered(plan: Plan, subject: Subject) -> (Change, Text)? {
  verdict = check(plan) else panic("these plans have a needed date")
  remedy =
    verdict.remedies.first_where(row => row.subject == subject) else panic("there's no such row")
  offer = try remedy.offer
  (offer.change, "{offer.latest}")
}

// Ten days of March cost 100 mAh, of which the battery has half.
fn small_battery() -> Plan {
  Plan {
    ..idle_collar("2027-03-01"),
    capacity: 100 * one_mah,
    reserve: :fixed(50 * one_mah),
    daily_draw: 10 * one_mah,
    need: date("2027-03-10"),
  }
}

test "a safe date gets no advice" {
  expect check(Plan { ..small_battery(), need: date("2027-03-05") })
    == Verdict { date: date("2027-03-05"), spare: 0, remedies: [] }
}

test "a reserve that's a percentage grows with the battery, and one that's a charge doesn't" {
  plan = small_battery()
  expect offered(plan, :battery) == (:capacity(150 * one_mah), "2027-03-10")
  expect offered(Plan { ..plan, reserve: :share(5000) }, :battery)
    == (:capacity(200 * one_mah), "2027-03-10")
}

test "a battery is rounded up to 0.1 mAh" {
  plan = Plan { ..small_battery(), release: 1 }
  expect offered(plan, :battery) == (:capacity(1501 * one_mah / 10), "2027-03-10")
  expect offered(Plan { ..plan, reserve: :share(5000) }, :battery)
    == (:capacity(2001 * one_mah / 10), "2027-03-10")
}

test "no battery is offered that a plan couldn't hold" {
  largest = 25_620_477 * (one_mah / 10)
  plan = Plan {
    ..small_battery(),
    reserve: :fixed(0),
    daily_draw: 0,
    release: largest,
    need: date("9999-12-31"),
    start: date("9999-12-31"),
  }

  expect offered(plan, :battery) == (:capacity(largest), "9999-12-31")
  expect offered(Plan { ..plan, release: largest + 1 }, :battery) is none
}

test "no battery is enough if all of it is the reserve" {
  // A plan may keep more than 100% of nothing.
  share = each(10_000, 15_000)
  expect offered(Plan { ..small_battery(), capacity: 0, reserve: :share(share) }, :battery) is none
}

test "transmitting is tried after each larger number, up to 50" {
  // The battery can't pay for any transmission, so the batch has to outlast the needed date.
  plan = Plan { ..idle_collar("2027-03-01"), transmission: 1001, schedules: [repeating(24 * hour)] }
  expect offered(Plan { ..plan, need: date("2027-03-01") }, :transmit)
    == (:batch_size(2), "2027-03-01")
  expect offered(Plan { ..plan, need: date("2027-04-18") }, :transmit)
    == (:batch_size(50), "2027-04-18")
  expect offered(Plan { ..plan, need: date("2027-04-19"), batch_size: each(1, 50) }, :transmit)
    is none
}

test "a larger number may move a transmission into the cold" {
  // The battery can pay for one transmission in March, but for none in April.
  var plan = Plan {
    ..idle_collar("2027-03-29"),
    transmission: 600,
    batch_size: 2,
    schedules: [repeating(24 * hour)],
    need: date("2027-04-02"),
  }

  plan.cold[3] = 10_000
  expect offered(plan, :transmit) == (:batch_size(3), "2027-04-02")
  expect offered(Plan { ..plan, need: date("2027-04-03") }, :transmit)
    == (:batch_size(7), "2027-04-03")
}

// A position costs 1, so the battery pays for 1,000.
fn recording(schedules: List<Schedule>, need: Str) -> Plan {
  Plan { ..idle_collar("2027-03-01"), position: 1, schedules, need: date(need) }
}

test "each schedule has a row, and they have one together if there are two or more" {
  one = check(recording([repeating(60)], "2027-03-01"))?.remedies else []
  expect one.map(row => row.subject) == [:battery, :transmit, :schedule(0)]
  two = check(recording([repeating(60), repeating(60)], "2027-03-01"))?.remedies else []
  expect two.map(row => row.subject)
    == [:battery, :transmit, :schedule(0), :schedule(1), :all_schedules]
}

test "a schedule is tried at each longer interval, from 1 min to 24 h" {
  minutes = each(1, 2, 5, 10, 15, 20, 30, 60, 120, 180, 240, 360, 480, 720, 1440)
  plan = Plan { ..recording([repeating(59)], "2027-03-01"), capacity: 200 + 1440 / minutes }
  expect offered(plan, :schedule(0)) == (:interval(0, 60 * minutes), "2027-03-01")
}

test "an interval that's no longer than its own isn't offered, even if it would do" {
  // At any whole number of hours, the second schedule would share every position with the first.
  plan = recording([repeating(hour), repeating(23 * hour + 1)], "2027-04-10")
  expect offered(plan, :schedule(1)) == (:interval(1, 24 * hour), "2027-04-10")
  expect offered(recording([repeating(hour), repeating(24 * hour + 1)], "2027-04-10"), :schedule(1))
    is none
}

test "a longer interval may cost more, by losing shared positions" {
  // Every 4 h adds nothing to the first schedule's 6 a day, but every 6 h would add 2.
  plan = recording([repeating(4 * hour), repeating(3 * hour)], "2027-08-13")
  expect offered(plan, :schedule(1)) == (:interval(1, 4 * hour), "2027-08-13")
}

test "a changed schedule keeps its season and its starting time" {
  // The study takes 1 position on its first day, and then 4 a day.
  study = repeating(hour, 23 * hour, period("2027-03-02", "2027-03-04"))
  plan = Plan { ..recording([study], "2027-04-01"), capacity: 209 }
  expect offered(plan, :schedule(0)) == (:interval(0, 6 * hour), "9999-12-31")
}

test "the intervals are multiplied by up to 12" {
  schedules = [repeating(hour), repeating(hour, 1)]
  expect offered(recording(schedules, "2027-03-21"), :all_schedules) == (:stretch(2), "2027-04-10")
  expect offered(recording(schedules, "2027-11-05"), :all_schedules) == (:stretch(12), "2027-11-05")
  expect offered(recording(schedules, "2027-11-06"), :all_schedules) is none
}

test "no interval is offered that a plan couldn't hold" {
  longest = 9_223_372_036_854_775
  plan = recording([repeating(hour), repeating(longest / 2)], "2027-04-30")
  expect offered(plan, :all_schedules) == (:stretch(2), "2027-05-22")
  expect offered(
    recording([repeating(hour), repeating(longest / 2 + 1)], "2027-04-30"),
    :all_schedules,
  ) is none
}

test "an offer's latest date is in the fetch season" {
  // With no season, it's 2027-04-10.
  plan = recording([repeating(hour), repeating(hour, 1)], "2027-03-21")
  expect offered(Plan { ..plan, fetch: yearly((3, 1), (3, 31)) }, :all_schedules)
    == (:stretch(2), "2027-03-31")
  expect offered(Plan { ..plan, fetch: period("2027-03-21", "2027-03-21") }, :all_schedules)
    == (:stretch(2), "2027-03-21")
  expect offered(Plan { ..plan, fetch: yearly((4, 5), (3, 25)) }, :all_schedules)
    == (:stretch(2), "2027-04-10")
}

test "an offer's latest date passes over the fetch season's days that are too cold to drop off on" {
  // With a position a day, the drop-off fits in the first March, but not in the second.
  var plan = Plan { ..recording([repeating(hour * 23)], "2027-03-31"), release: 469 }
  plan.cold[2] = 10_000
  expect offered(plan, :schedule(0)) == (:interval(0, 24 * hour), "2028-06-11")
  expect offered(Plan { ..plan, fetch: yearly((3, 1), (3, 31)) }, :schedule(0))
    == (:interval(0, 24 * hour), "2027-03-31")
}
