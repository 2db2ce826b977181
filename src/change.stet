// The changes to a plan that may reach a needed date, and the order in which they're tried.
import ./plan { BatchSize, Plan }
import ./units { Charge, hundred_percent, one_mah, percent_of }

// What one row of the advice changes.
pub type Subject = battery | transmit

pub type Change = capacity(Charge) | batch_size(BatchSize)

pub const battery_step = one_mah / 10
const max_batch_size = 50

pub fn subjects() -> List<Subject> { [:battery, :transmit] }

// The plan with the change written in, or none if a plan couldn't hold it.
pub fn Change.applied_to(self, plan: Plan) -> Plan? {
  match self {
    :capacity(capacity) => {
      reserve = if plan.reserve_share is some(share) {
        percent_of(capacity, share)
      } else {
        i128(plan.reserve)
      }

      if reserve > capacity { none } else { Plan { ..plan, capacity, reserve: Int(reserve) } }
    }
    :batch_size(batch_size) => Plan { ..plan, batch_size }
  }
}

// `needed` is all that the plan as written uses through the needed date, with the drop-off. A
// battery has too many choices to try, so the first that will do is worked out from that.
pub fn Subject.choices(self, plan: Plan, needed: i128) -> List<Change> {
  match self {
    :battery => if smallest_battery(plan, needed) is some(capacity) {
      [:capacity(capacity)]
    } else {
      []
    }
    :transmit => List
      .filled_by(max_batch_size, at => at + 1)
      .filter(size => size > plan.batch_size)
      .map(size => Change.batch_size(size))
  }
}

// The smallest battery, in whole steps, that has `needed` over its reserve.
fn smallest_battery(plan: Plan, needed: i128) -> Charge? {
  require needed > 0

  usable = i128(try Charge.of(needed))
  least = match plan.reserve_share {
    none => usable + plan.reserve
    some(share) if share < hundred_percent =>
      divide_up(usable * hundred_percent, hundred_percent - share)
    some(_) => return none
  }

  Charge.of(divide_up(least, battery_step) * battery_step)
}

fn divide_up(amount: i128, divisor: i128) -> i128 { -(-amount).floor_div(divisor) }
