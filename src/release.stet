// Chooses the day on which the collar drops off.
import time { Date }
import ./plan { Plan }
import ./projection {
  Day, Gauge, calendar_end, cost_in_month, is_in_service, left_after, positions_through,
  transmissions_through, project, run_through, used_on, with_penalty,
}
import ./units { Charge }

// `days` runs from the collar's first day to `date`. `cost` is that of dropping off, and `left` is
// the charge after it. `battery_alone` is what the date would be with no fetch season.
pub data Release { date: Date, cost: Charge, left: Charge, days: List<Day>, battery_alone: Date }

pub type Outcome =
  | found(Release)
  | out_of_season(battery_alone: Date)  // the collar can't be fetched on any day that's safe
  | never_safe

// The charge that's left if the collar runs for the whole of a day, and then drops off.
pub spec fn left_if_released(plan: Plan, day: Int) -> Int {
  if not is_in_service(plan, day) { return plan.capacity }
  left_after(plan, day) - cost_in_month(plan, Date.from_day_number(day).month, plan.release)
}

// Whether a day is safe depends on the battery alone. `can_release` adds the fetch season.
pub spec fn is_safe(plan: Plan, day: Int) -> Bool {
  is_in_service(plan, day) and left_if_released(plan, day) >= plan.reserve_asked_for()
}

pub spec fn is_battery_alone_date(plan: Plan, date: Date) -> Bool {
  is_safe(plan, date.day_number())
    and every later in date.day_number() + 1..=calendar_end { not is_safe(plan, later) }
}

pub spec fn can_release(plan: Plan, day: Int) -> Bool {
  is_safe(plan, day) and plan.fetch.includes(Date.from_day_number(day))
}

pub spec fn is_release_date(plan: Plan, date: Date) -> Bool {
  can_release(plan, date.day_number())
    and every later in date.day_number() + 1..=calendar_end { not can_release(plan, later) }
}

pub proof fn battery_never_recovers(plan: Plan, day: Int, later: Int) {
  require plan.start.day_number() - 1 <= day <= later <= calendar_end
  decreases later - day
  claim left_after(plan, later) <= left_after(plan, day)

  if day < later { battery_never_recovers(plan, day, later - 1) }
}

// This is why a search for a safe day may stop as soon as the charge is below the reserve. That can
// be so from the outset, so `day` may be the one before the collar's first.
pub proof fn no_day_is_safe_once_spent(plan: Plan, day: Int) {
  require plan.start.day_number() - 1 <= day
  claim if left_after(plan, day) < plan.reserve_asked_for() {
    every later in day..=calendar_end { not is_safe(plan, later) }
  }

  // The charge only falls from then on.
  prove every later in day..=calendar_end { left_after(plan, later) <= left_after(plan, day) } by {
    battery_never_recovers(plan, day, later)
  }
}

// Finds the latest day that's safe, and on which the collar can be fetched.
pub fn choose(plan: Plan) -> Outcome {
  spec first = plan.start.day_number()
  claim if result is :found(release) {
    last = first + release.days.size - 1
    can_release(plan, last)
      and release.date == Date.from_day_number(last)
      and release.left == left_if_released(plan, last)
      and release.cost == left_after(plan, last) - release.left
      and (every at, day in release.days {
        day.is_projected(plan, first + at) and day.left >= plan.reserve_asked_for()
      })
      and every later in last + 1..=calendar_end { not can_release(plan, later) }
  }

  claim if result is :found(release) {
    is_release_date(plan, release.date) and is_battery_alone_date(plan, release.battery_alone)
  }

  claim if result is :out_of_season(date) {
    is_battery_alone_date(plan, date)
      and every day in first..=calendar_end { not can_release(plan, day) }
  }

  claim if result is :never_safe {
    every day in first..=calendar_end { not is_safe(plan, day) }
  }

  reserve = plan.reserve_charge()

  // Dropping off costs more in the cold, so a safe day can follow an unsafe one. That's why this
  // works back from the end, and doesn't stop at the first day that's unsafe.
  var days = project(plan), passed_over: Date? = none
  proof no_day_is_safe_once_spent(plan, first + days.size)
  while days.last() is some(day) {
    // No day that's been passed over would do, and `passed_over` is the latest that was safe.
    invariant every later in first + days.size..=calendar_end { not can_release(plan, later) }
    invariant match passed_over {
      some(date) => is_battery_alone_date(plan, date)
      none => every later in first + days.size..=calendar_end { not is_safe(plan, later) }
    }

    cost = with_penalty(plan, day.date.month, plan.release)
    if cost <= day.left - reserve {
      battery_alone = passed_over else day.date
      if plan.fetch.has(day.date) {
        left = day.left - Int(cost)
        return :found(Release { date: day.date, cost: Int(cost), left, days, battery_alone })
      }

      passed_over = battery_alone
    }

    _ = days.pop()
  }

  if passed_over is some(date) { :out_of_season(date) } else { :never_safe }
}

// A `fetch` line never makes the release date later, and leaves it alone if it's in the season. The
// date that the battery alone is said to allow is the one that the plan gets without that line.
pub proof fn a_fetch_season_never_delays(plan: Plan, outcome: Outcome, without: Outcome) {
  require choose(plan) == outcome
  require choose(Plan { ..plan, fetch: :always }) == without
  claim match outcome {
    :found(release) => without is :found(usual)
      and release.battery_alone == usual.date
      and release.date <= usual.date
      and (release.date == usual.date) == plan.fetch.includes(usual.date)
    :out_of_season(battery_alone) => without is :found(usual)
      and battery_alone == usual.date
      and not plan.fetch.includes(usual.date)
    :never_safe => without is :never_safe
  }

  // With no season, a day will do just if it's safe, and the same days are safe as before.
  spec plain = Plan { ..plan, fetch: :always }
  prove every day in plan.start.day_number()..=calendar_end {
    can_release(plain, day) == is_safe(plan, day)
  }
}

// The harm, put as a calendar would show it: no release date, be it the forecast's or an offer's,
// is outside the days that the `fetch` line names.
pub proof fn the_collar_can_be_fetched(plan: Plan, date: Date) {
  require is_release_date(plan, date)
  claim match plan.fetch {
    :always => true
    :once(first, last) => first <= date <= last
    :yearly(first, last) => {
      (begins, ends) = ((first.month, first.day), (last.month, last.day))
      today = (date.month, date.day)
      if begins <= ends { begins <= today <= ends } else { today >= begins or today <= ends }
    }
  }
}

// The charge over the reserve after dropping off on that very day, which is negative if it's
// unsafe.
pub fn spare_on(plan: Plan, date: Date) -> i128 {
  require plan.start <= date
  claim result == left_if_released(plan, date.day_number()) - plan.reserve_asked_for()

  left_after_drop_off(plan, run_through(plan, date), date) - plan.reserve_charge()
}

// The charge that's left after dropping off, given the collar at the end of that day.
pub fn left_after_drop_off(plan: Plan, gauge: Gauge, date: Date) -> i128 {
  gauge.left - with_penalty(plan, date.month, plan.release)
}

// The harm, put without the day-by-day rules: by a safe date, all that the collar has been asked to
// do fits in the battery with the reserve to spare.
pub proof fn a_safe_date_is_paid_for(plan: Plan, day: Int) {
  require is_safe(plan, day)
  claim bare_cost_through(plan, day) + plan.release + plan.reserve_asked_for() <= plan.capacity

  nothing_is_free(plan, day)
}

pub spec fn bare_cost_through(plan: Plan, day: Int) -> Int {
  positions = positions_through(plan, day)
  (day - plan.start.day_number() + 1) * plan.daily_draw
    + positions * plan.position
    + positions / plan.batch_size * plan.transmission
}

proof fn nothing_is_free(plan: Plan, day: Int) {
  require plan.start.day_number() - 1 <= day <= calendar_end
  decreases day - plan.start.day_number() + 1
  claim left_after(plan, day) <= plan.capacity - bare_cost_through(plan, day)

  if is_in_service(plan, day) {
    nothing_is_free(plan, day - 1)

    // A day costs at least what it adds to the bare total. Without this step, the search is long.
    prove used_on(plan, day) >= bare_cost_through(plan, day) - bare_cost_through(plan, day - 1) by {
      positions = positions_through(plan, day) - positions_through(plan, day - 1)
      transmissions = transmissions_through(plan, day) - transmissions_through(plan, day - 1)
      drawn = plan.daily_draw + positions * plan.position + transmissions * plan.transmission

      // The bare total grows by just what the day draws, and the cold can only add to that.
      prove bare_cost_through(plan, day) - bare_cost_through(plan, day - 1) == drawn
      prove drawn >= 0
      prove used_on(plan, day) >= drawn
    }
  }
}
