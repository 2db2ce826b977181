import ./change { Change }
import ./helpers { date, hour, idle_collar, repeating }
import ./units { one_mah }

// What a row offers, and the latest date with it.
fn offered(plan: Plan, subject: Subject) -> (Change, Text)? {
  verdict = check(plan) else panic("these plans have a needed date")
  remedy =
    verdict.remedies.first_where(row => row.subject == subject) else panic("there's no such row")
  offer = try remedy.offer
  (offer.change, "{offer.latest}")
}

// Ten days of March cost 100 mAh, of which the battery has half.
fn small_battery() -> Plan {
  Plan {
    ..idle_collar("2027-03-01"),
    capacity: 100 * one_mah,
    reserve: 50 * one_mah,
    daily_draw: 10 * one_mah,
    need: date("2027-03-10"),
  }
}

test "a safe date gets no advice" {
  expect check(Plan { ..small_battery(), need: date("2027-03-05") })
    == Verdict { date: date("2027-03-05"), spare: 0, remedies: [] }
}

test "a reserve that's a percentage grows with the battery, and one that's a charge doesn't" {
  plan = small_battery()
  expect offered(plan, :battery) == (:capacity(150 * one_mah), "2027-03-10")
  expect offered(Plan { ..plan, reserve_share: 5000 }, :battery)
    == (:capacity(200 * one_mah), "2027-03-10")
}

test "a battery is rounded up to 0.1 mAh" {
  plan = Plan { ..small_battery(), release: 1 }
  expect offered(plan, :battery) == (:capacity(1501 * one_mah / 10), "2027-03-10")
  expect offered(Plan { ..plan, reserve_share: 5000 }, :battery)
    == (:capacity(2001 * one_mah / 10), "2027-03-10")
}

test "no battery is offered that a plan couldn't hold" {
  largest = 25_620_477 * (one_mah / 10)
  plan = Plan {
    ..small_battery(),
    reserve: 0,
    daily_draw: 0,
    release: largest,
    need: date("9999-12-31"),
    start: date("9999-12-31"),
  }

  expect offered(plan, :battery) == (:capacity(largest), "9999-12-31")
  expect offered(Plan { ..plan, release: largest + 1 }, :battery) is none
}

test "no battery is enough if all of it is the reserve" {
  // A plan may keep more than 100% of nothing.
  share = each(10_000, 15_000)
  expect offered(
    Plan { ..small_battery(), capacity: 0, reserve: 0, reserve_share: share },
    :battery,
  ) is none
}

test "transmitting is tried after each larger number, up to 50" {
  // The battery can't pay for any transmission, so the batch has to outlast the needed date.
  plan = Plan { ..idle_collar("2027-03-01"), transmission: 1001, schedules: [repeating(24 * hour)] }
  expect offered(Plan { ..plan, need: date("2027-03-01") }, :transmit)
    == (:batch_size(2), "2027-03-01")
  expect offered(Plan { ..plan, need: date("2027-04-18") }, :transmit)
    == (:batch_size(50), "2027-04-18")
  expect offered(Plan { ..plan, need: date("2027-04-19"), batch_size: each(1, 50) }, :transmit)
    is none
}

test "a larger number may move a transmission into the cold" {
  // The battery can pay for one transmission in March, but for none in April.
  var plan = Plan {
    ..idle_collar("2027-03-29"),
    transmission: 600,
    batch_size: 2,
    schedules: [repeating(24 * hour)],
    need: date("2027-04-02"),
  }

  plan.cold[3] = 10_000
  expect offered(plan, :transmit) == (:batch_size(3), "2027-04-02")
  expect offered(Plan { ..plan, need: date("2027-04-03") }, :transmit)
    == (:batch_size(7), "2027-04-03")
}
