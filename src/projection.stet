// Follows the battery a day at a time, until it reaches the reserve.
import time { Date, DayNumber }
import ./plan { Plan }
import ./schedule { Counter, DailyCount, instants_asked_for }
import ./units { Charge, hundred_percent, percent_of }

pub const calendar_end = 2_932_896  // The number of 9999-12-31, which is the last Date.

// The claims look no further than that, so it mustn't leave out any date.
claim every date: Date { date.day_number() <= calendar_end }

// `left` is the charge at the end of the day.
pub data Day {
  date: Date,
  positions: DailyCount,
  transmissions: DailyCount,
  used: Charge,
  left: Charge,
}

// The spec functions say what the projection means. They work from totals since the collar's first
// day, where the code carries a count and a balance forward. Each `day` is a day's number.
pub spec fn is_in_service(plan: Plan, day: Int) -> Bool {
  plan.start.day_number() <= day <= calendar_end
}

pub spec fn positions_through(plan: Plan, day: Int) -> Int {
  decreases day - plan.start.day_number() + 1
  claim result >= 0

  if not is_in_service(plan, day) { return 0 }
  positions_through(plan, day - 1)
    + instants_asked_for(plan.schedules, plan.start, Date.from_day_number(day))
}

pub spec fn transmissions_through(plan: Plan, day: Int) -> Int {
  positions_through(plan, day) / plan.batch_size
}

pub spec fn cost_in_month(plan: Plan, month: time.Month, charge: Int) -> Int {
  (charge * (hundred_percent + plan.cold[month - 1])).ceil_div(hundred_percent)
}

pub spec fn used_on(plan: Plan, day: Int) -> Int {
  claim result >= 0

  if not is_in_service(plan, day) { return 0 }
  positions = positions_through(plan, day) - positions_through(plan, day - 1)
  transmissions = transmissions_through(plan, day) - transmissions_through(plan, day - 1)
  drawn = plan.daily_draw + positions * plan.position + transmissions * plan.transmission
  cost_in_month(plan, Date.from_day_number(day).month, drawn)
}

pub spec fn left_after(plan: Plan, day: Int) -> Int {
  decreases day - plan.start.day_number() + 1

  if is_in_service(plan, day) {
    left_after(plan, day - 1) - used_on(plan, day)
  } else {
    plan.capacity
  }
}

pub spec fn Day.is_projected(self, plan: Plan, day: Int) -> Bool {
  is_in_service(plan, day)
    and @date == Date.from_day_number(day)
    and @positions == positions_through(plan, day) - positions_through(plan, day - 1)
    and @transmissions == transmissions_through(plan, day) - transmissions_through(plan, day - 1)
    and @used == used_on(plan, day)
    and @left == left_after(plan, day)
}

// Adds the month's cold penalty to a charge.
pub fn with_penalty(plan: Plan, month: time.Month, charge: i128) -> i128 {
  require 0 <= charge <= 1 << 90
  claim result == cost_in_month(plan, month, charge)
  claim result >= charge

  charge + percent_of(charge, plan.penalty_in(month))
}

fn day_cost(
  plan: Plan,
  month: time.Month,
  positions: DailyCount,
  transmissions: DailyCount,
) -> i128 {
  claim result == cost_in_month(
    plan,
    month,
    plan.daily_draw + positions * plan.position + transmissions * plan.transmission,
  )

  recording = i128(positions) * plan.position
  sending = i128(transmissions) * plan.transmission
  with_penalty(plan, month, recording + sending + plan.daily_draw)
}

// The collar at the end of a day. `left` goes on falling past the reserve, and below 0.
pub data Gauge { left: i128, unsent: Int }

pub spec fn Gauge.is_projected(self, plan: Plan, day: Int) -> Bool {
  @left == left_after(plan, day) and @unsent == positions_through(plan, day) % plan.batch_size
}

pub fn Gauge.new(plan: Plan) -> Gauge {
  claim result.is_projected(plan, plan.start.day_number() - 1)

  Gauge { left: plan.capacity, unsent: 0 }
}

// Pays for the next day, which is `date`, and returns how many transmissions it has.
pub fn Gauge.run_day(edit self, plan: Plan, date: Date, positions: DailyCount) -> DailyCount {
  spec day = date.day_number()
  proved require is_in_service(plan, day) and @is_projected(plan, day - 1)
  proved require positions == instants_asked_for(plan.schedules, plan.start, date)
  claim @is_projected(plan, day)
  claim result == transmissions_through(plan, day) - transmissions_through(plan, day - 1)

  prove positions == positions_through(plan, day) - positions_through(plan, day - 1)
  transmissions = (@unsent + positions) / plan.batch_size
  @unsent = (@unsent + positions) % plan.batch_size
  prove transmissions == transmissions_through(plan, day) - transmissions_through(plan, day - 1)

  used = day_cost(plan, date.month, positions, transmissions)
  prove used == used_on(plan, day)
  @left -= used
  transmissions
}

// Returns every day from the collar's first that ends with at least the reserve.
pub fn project(plan: Plan) -> List<Day> {
  spec first = plan.start.day_number()
  claim every at, day in result {
    day.is_projected(plan, first + at) and day.left >= plan.reserve_asked_for()
  }

  claim first + result.size > calendar_end
    or left_after(plan, first + result.size) < plan.reserve_asked_for()

  // No day can end with a reserve that's too large to be a Charge.
  reserve = Charge.of(plan.reserve_charge()) else return []
  var days = List<Day>(), gauge = Gauge(plan), counter = Counter()
  for number in plan.start.day_number()..calendar_end + 1 {
    invariant days.size == number - first and gauge.is_projected(plan, number - 1)

    date = Date.from_day_number(number)
    positions = counter.positions_on(plan.schedules, plan.start, date)
    at_midnight = gauge.left
    transmissions = gauge.run_day(plan, date, positions)
    if gauge.left < reserve { break }
    used = Int(at_midnight - gauge.left)
    days.push(Day { date, positions, transmissions, used, left: Int(gauge.left) })
  }

  days
}

// The collar at the end of `last`, if it ran on as planned however flat its battery was.
pub fn run_through(plan: Plan, last: Date) -> Gauge {
  require plan.start <= last
  claim result.is_projected(plan, last.day_number())

  var gauge = Gauge(plan), counter = Counter()
  for number in plan.start.day_number()..last.day_number() + 1 {
    invariant gauge.is_projected(plan, number - 1)

    date = Date.from_day_number(number)
    _ = gauge.run_day(plan, date, counter.positions_on(plan.schedules, plan.start, date))
  }

  gauge
}
