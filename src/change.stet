// The changes to a plan that may reach a needed date, and the order in which they're tried.
import time { Date }
import ./plan { BatchSize, Plan }
import ./schedule { Interval, Schedule, instants_asked_for }
import ./units { Charge, hundred_percent, one_second, tenth_mah }

// What one row of the advice changes.
pub type Subject = battery | transmit | schedule(at: Size) | all_schedules

pub type Change =
  | capacity(Charge)
  | batch_size(BatchSize)
  | interval(at: Size, interval: Interval)  // of the schedule at that position
  | stretch(Factor)                         // multiplies every schedule's interval

pub type Factor = Int where 2 <= it <= max_factor

const max_batch_size = 50
const max_factor = 12
const minute = 60
const hour = 3600

const intervals: List<Interval> = [
  minute,
  2 * minute,
  5 * minute,
  10 * minute,
  15 * minute,
  20 * minute,
  30 * minute,
  hour,
  2 * hour,
  3 * hour,
  4 * hour,
  6 * hour,
  8 * hour,
  12 * hour,
  24 * hour,
]

// A plan's times are read as milliseconds.
const longest_interval = Int.max_value() / one_second

// The spec functions say which choices a row has. They take their figures from the requirements,
// and not from the constants above.
pub spec fn Subject.allows(self, plan: Plan, change: Change) -> Bool {
  match change {
    :capacity(capacity) => self is :battery and capacity % 360_000_000_000 == 0
    :batch_size(size) => self is :transmit and plan.batch_size < size <= 50
    :interval(at, seconds) => self == :schedule(at)
      and at < plan.schedules.size
      and seconds > plan.schedules[at].interval
      and (seconds is 60 | 120 | 300 | 600 | 900 | 1200 | 1800
        or seconds is 3600 | 7200 | 10_800 | 14_400 | 21_600 | 28_800 | 43_200 | 86_400)
    :stretch(factor) => self is :all_schedules and 2 <= factor <= 12
  }
}

// A row's choices go from the least to the greatest.
pub spec fn Change.amount(self) -> Int {
  match self {
    :capacity(capacity) => capacity
    :batch_size(size) => size
    :interval(_, seconds) => seconds
    :stretch(factor) => factor
  }
}

pub spec fn is_large_enough(plan: Plan, capacity: Int, total_use: Int) -> Bool {
  capacity - plan.reserve.asked_of(capacity) >= total_use
}

pub fn subjects(plan: Plan) -> List<Subject> {
  spec count = plan.schedules.size
  claim result.size == if count >= 2 { count + 3 } else { count + 2 }
  claim result[0] is :battery and result[1] is :transmit
  claim every at in 0..count { result[at + 2] == :schedule(at) }
  claim if count >= 2 { result[count + 2] is :all_schedules }

  var rows: List<Subject> = [:battery, :transmit]
  for at in 0..plan.schedules.size { rows.push(:schedule(at)) }
  if plan.schedules.size >= 2 { rows.push(:all_schedules) }
  rows
}

// Whether the plans differ in nothing but their schedules' intervals.
spec fn is_retimed(plan: Plan, changed: Plan) -> Bool {
  changed == Plan { ..plan, schedules: changed.schedules }
    and changed.schedules.size == plan.schedules.size
    and every at, schedule in changed.schedules {
      schedule == Schedule { ..plan.schedules[at], interval: schedule.interval }
    }
}

// The plan with the change written in, or none if a plan couldn't hold it.
pub fn Change.applied_to(self, plan: Plan) -> Plan? {
  // It changes one thing, and leaves the rest as written.
  claim if result is some(changed) {
    match self {
      :capacity(capacity) => changed == Plan { ..plan, capacity }
      :batch_size(batch_size) => changed == Plan { ..plan, batch_size }
      :interval(at, interval) => is_retimed(plan, changed)
        and every other, schedule in changed.schedules {
          schedule.interval == if other == at { interval } else { plan.schedules[other].interval }
        }
      :stretch(factor) => is_retimed(plan, changed) and every at, schedule in changed.schedules {
        schedule.interval == plan.schedules[at].interval * factor
      }
    }
  }

  // It's refused only if the reserve or an interval wouldn't fit.
  claim (result is none) == match self {
    :capacity(capacity) => plan.reserve.asked_of(capacity) > capacity
    :stretch(factor) => any schedule in plan.schedules {
      schedule.interval * factor * 1000 > Int.max_value()
    }
    :batch_size(_) | :interval(_, _) => false
  }

  match self {
    :capacity(capacity) => if plan.reserve.fits_in(capacity) {
      Plan { ..plan, capacity }
    } else {
      none
    }
    :batch_size(batch_size) => Plan { ..plan, batch_size }
    :interval(at, interval) => {
      var changed = plan
      changed.schedules[at].interval = interval
      changed
    }
    :stretch(factor) => {
      if plan.schedules.any(schedule => schedule.interval > longest_interval / factor) {
        return none
      }

      Plan {
        ..plan,
        schedules: plan.schedules.map(schedule => Schedule {
          ..schedule,
          interval: schedule.interval * factor,
        }),
      }
    }
  }
}

// Whether the changed plan is sure to take the same positions on that day, which saves counting
// them.
pub fn Change.keeps_positions_on(self, plan: Plan, date: Date) -> Bool {
  claim if result and @applied_to(plan) is some(changed) {
    instants_asked_for(changed.schedules, changed.start, date)
      == instants_asked_for(plan.schedules, plan.start, date)
  }

  match self {
    :capacity(_) | :batch_size(_) => true
    :interval(at, _) => plan.schedules[at].season.days_elapsed(plan.start, date) is none
    :stretch(_) => false
  }
}

// `total_use` is the charge that the plan as written uses through the needed date, with the
// drop-off. A battery has too many choices to try, so the first that will do is worked out from
// that.
pub fn Subject.choices(self, plan: Plan, total_use: i128) -> List<Change> {
  claim every change in result { @allows(plan, change) }
  claim every at, change in result {
    every earlier in result[..at] { earlier.amount() < change.amount() }
  }

  // No choice is left out, except a battery that's too small or that's larger than one that will
  // do.
  claim every change: Change {
    if @allows(plan, change) {
      if change is :capacity(capacity) {
        if is_large_enough(plan, capacity, total_use) {
          result.size == 1
            and result[0].amount() <= capacity
            and is_large_enough(plan, result[0].amount(), total_use)
        }
      } else {
        result.has(change)
      }
    }
  }

  var changes = List<Change>()
  match self {
    :battery => if smallest_battery(plan, total_use) is some(capacity) {
      changes.push(:capacity(capacity))
    }
    :transmit => for size in 1..max_batch_size + 1 {
      invariant every done: BatchSize {
        if plan.batch_size < done < size { changes.has(:batch_size(done)) }
      }

      if size > plan.batch_size { changes.push(:batch_size(size)) }
    }
    :schedule(at) => for interval in intervals {
      if interval > plan.schedules[at].interval { changes.push(:interval(at, interval)) }
    }
    :all_schedules => for factor in 2..=max_factor { changes.push(:stretch(factor)) }
  }

  changes
}

// The smallest battery, in whole steps of 0.1 mAh, that has `total_use` over its reserve.
fn smallest_battery(plan: Plan, total_use: i128) -> Charge? {
  require total_use > 0
  claim if result is some(capacity) {
    capacity % tenth_mah == 0 and is_large_enough(plan, capacity, total_use)
  }

  claim every capacity: Charge {
    if capacity % tenth_mah == 0 and is_large_enough(plan, capacity, total_use) {
      result is some(smallest) and smallest <= capacity
    }
  }

  usable = i128(try Charge.of(total_use))
  least = match plan.reserve {
    :fixed(charge) => usable + charge
    :share(share) if share < hundred_percent =>
      divide_up(usable * hundred_percent, hundred_percent - share)
    :share(_) => return none
  }

  Charge.of(divide_up(least, tenth_mah) * tenth_mah)
}

fn divide_up(amount: i128, divisor: i128) -> i128 { -(-amount).floor_div(divisor) }
