// The changes to a plan that may reach a needed date, and the order in which they're tried.
import time { Date }
import ./plan { BatchSize, Plan }
import ./schedule { Interval, Schedule, instants_asked_for }
import ./units { Charge, hundred_percent, one_mah, one_second, percent_of }

// What one row of the advice changes.
pub type Subject = battery | transmit | schedule(at: Size) | all_schedules

pub type Change =
  | capacity(Charge)
  | batch_size(BatchSize)
  | interval(at: Size, interval: Interval)  // of the schedule at that position
  | stretch(Factor)                         // multiplies every schedule's interval

pub type Factor = Int where 2 <= it <= max_factor

const battery_step = one_mah / 10
const max_batch_size = 50
const max_factor = 12
const minute = 60
const hour = 3600

const intervals: List<Interval> = [
  minute,
  2 * minute,
  5 * minute,
  10 * minute,
  15 * minute,
  20 * minute,
  30 * minute,
  hour,
  2 * hour,
  3 * hour,
  4 * hour,
  6 * hour,
  8 * hour,
  12 * hour,
  24 * hour,
]

// A plan's times are read as milliseconds.
const longest_interval = Int.max_value() / one_second

pub fn subjects(plan: Plan) -> List<Subject> {
  var rows: List<Subject> = [:battery, :transmit]
  for at in 0..plan.schedules.size { rows.push(:schedule(at)) }
  if plan.schedules.size >= 2 { rows.push(:all_schedules) }
  rows
}

// The plan with the change written in, or none if a plan couldn't hold it.
pub fn Change.applied_to(self, plan: Plan) -> Plan? {
  match self {
    :capacity(capacity) => {
      reserve = if plan.reserve_share is some(share) {
        percent_of(capacity, share)
      } else {
        i128(plan.reserve)
      }

      if reserve > capacity { none } else { Plan { ..plan, capacity, reserve: Int(reserve) } }
    }
    :batch_size(batch_size) => Plan { ..plan, batch_size }
    :interval(at, interval) => {
      var changed = plan
      changed.schedules[at].interval = interval
      changed
    }
    :stretch(factor) => {
      if plan.schedules.any(schedule => schedule.interval > longest_interval / factor) {
        return none
      }

      Plan {
        ..plan,
        schedules: plan.schedules.map(schedule => Schedule {
          ..schedule,
          interval: schedule.interval * factor,
        }),
      }
    }
  }
}

// Whether the changed plan is sure to take the same positions on that day, which saves counting
// them.
pub fn Change.keeps_positions_on(self, plan: Plan, date: Date) -> Bool {
  claim if result and @applied_to(plan) is some(changed) {
    instants_asked_for(changed.schedules, changed.start, date)
      == instants_asked_for(plan.schedules, plan.start, date)
  }

  match self {
    :capacity(_) | :batch_size(_) => true
    :interval(at, _) => plan.schedules[at].season.days_elapsed(plan.start, date) is none
    :stretch(_) => false
  }
}

// `needed` is all that the plan as written uses through the needed date, with the drop-off. A
// battery has too many choices to try, so the first that will do is worked out from that.
pub fn Subject.choices(self, plan: Plan, needed: i128) -> List<Change> {
  var changes = List<Change>()
  match self {
    :battery => if smallest_battery(plan, needed) is some(capacity) {
      changes.push(:capacity(capacity))
    }
    :transmit => for size in 1..=max_batch_size {
      if size > plan.batch_size { changes.push(:batch_size(size)) }
    }
    :schedule(at) => for interval in intervals {
      if interval > plan.schedules[at].interval { changes.push(:interval(at, interval)) }
    }
    :all_schedules => for factor in 2..=max_factor { changes.push(:stretch(factor)) }
  }

  changes
}

// The smallest battery, in whole steps, that has `needed` over its reserve.
fn smallest_battery(plan: Plan, needed: i128) -> Charge? {
  require needed > 0

  usable = i128(try Charge.of(needed))
  least = match plan.reserve_share {
    none => usable + plan.reserve
    some(share) if share < hundred_percent =>
      divide_up(usable * hundred_percent, hundred_percent - share)
    some(_) => return none
  }

  Charge.of(divide_up(least, battery_step) * battery_step)
}

fn divide_up(amount: i128, divisor: i128) -> i128 { -(-amount).floor_div(divisor) }
