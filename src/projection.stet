// Follows the battery a day at a time, until it reaches the reserve.
import time { Date, DayNumber }
import ./plan { Plan }
import ./schedule { Counter, DailyCount, instants_asked_for }
import ./units { Charge, hundred_percent, percent_of }

pub const calendar_end = 2_932_896  // The number of 9999-12-31, which is the last Date.

// The claims look no further than that, so it mustn't leave out any date.
claim every date: Date { date.day_number() <= calendar_end }

// `left` is the charge at the end of the day.
pub data Day {
  date: Date,
  positions: DailyCount,
  transmissions: DailyCount,
  used: Charge,
  left: Charge,
}

// The spec functions say what the projection means. They work from totals since the collar's first
// day, where the code carries a count and a balance forward. Each `day` is a day's number.
pub spec fn is_in_service(plan: Plan, day: Int) -> Bool {
  plan.start.day_number() <= day <= calendar_end
}

pub spec fn positions_through(plan: Plan, day: Int) -> Int {
  decreases day - plan.start.day_number() + 1
  claim result >= 0

  if not is_in_service(plan, day) { return 0 }
  positions_through(plan, day - 1)
    + instants_asked_for(plan.schedules, plan.start, Date.from_day_number(day))
}

pub spec fn transmissions_through(plan: Plan, day: Int) -> Int {
  positions_through(plan, day) / plan.batch_size
}

pub spec fn cost_in_month(plan: Plan, month: time.Month, charge: Int) -> Int {
  (charge * (hundred_percent + plan.cold[month - 1])).ceil_div(hundred_percent)
}

pub spec fn used_on(plan: Plan, day: Int) -> Int {
  claim result >= 0

  if not is_in_service(plan, day) { return 0 }
  positions = positions_through(plan, day) - positions_through(plan, day - 1)
  transmissions = transmissions_through(plan, day) - transmissions_through(plan, day - 1)
  drawn = plan.daily_draw + positions * plan.position + transmissions * plan.transmission
  cost_in_month(plan, Date.from_day_number(day).month, drawn)
}

pub spec fn left_after(plan: Plan, day: Int) -> Int {
  decreases day - plan.start.day_number() + 1

  if is_in_service(plan, day) {
    left_after(plan, day - 1) - used_on(plan, day)
  } else {
    plan.capacity
  }
}

pub spec fn Day.is_projected(self, plan: Plan, day: Int) -> Bool {
  is_in_service(plan, day)
    and @date == Date.from_day_number(day)
    and @positions == positions_through(plan, day) - positions_through(plan, day - 1)
    and @transmissions == transmissions_through(plan, day) - transmissions_through(plan, day - 1)
    and @used == used_on(plan, day)
    and @left == left_after(plan, day)
}

// Adds the month's cold penalty to a charge.
pub fn with_penalty(plan: Plan, month: time.Month, charge: i128) -> i128 {
  require 0 <= charge <= 1 << 90
  claim result == cost_in_month(plan, month, charge)
  claim result >= charge

  charge + percent_of(charge, plan.penalty_in(month))
}

fn day_cost(
  plan: Plan,
  month: time.Month,
  positions: DailyCount,
  transmissions: DailyCount,
) -> i128 {
  claim result == cost_in_month(
    plan,
    month,
    plan.daily_draw + positions * plan.position + transmissions * plan.transmission,
  )

  recording = i128(positions) * plan.position
  sending = i128(transmissions) * plan.transmission
  with_penalty(plan, month, recording + sending + plan.daily_draw)
}

// Returns every day from the collar's first that ends with at least the reserve.
pub fn project(plan: Plan) -> List<Day> {
  spec first = plan.start.day_number()
  claim every at, day in result {
    day.is_projected(plan, first + at) and day.left >= plan.reserve
  }

  claim first + result.size > calendar_end or left_after(plan, first + result.size) < plan.reserve

  var days = List<Day>(), left = plan.capacity, unsent = 0, counter = Counter()
  for number in plan.start.day_number()..calendar_end + 1 {
    invariant days.size == number - first and left == left_after(plan, number - 1)
    invariant unsent == positions_through(plan, number - 1) % plan.batch_size

    date = Date.from_day_number(number)
    positions = counter.positions_on(plan.schedules, plan.start, date)
    prove positions == positions_through(plan, number) - positions_through(plan, number - 1)
    transmissions = (unsent + positions) / plan.batch_size
    unsent = (unsent + positions) % plan.batch_size
    prove transmissions
      == transmissions_through(plan, number) - transmissions_through(plan, number - 1)

    used = day_cost(plan, date.month, positions, transmissions)
    prove used == used_on(plan, number)
    prove left_after(plan, number) == left - used
    if used > left - plan.reserve { break }
    left -= Int(used)
    days.push(Day { date, positions, transmissions, used: Int(used), left })
  }

  days
}
