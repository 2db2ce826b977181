// Tries changes to a plan. They all run side by side, a day at a time, since one day's positions
// are nearly the same under each change, and a Counter only takes steps for what differs.
import time { Date }
import ./change { Change }
import ./plan { Plan }
import ./projection { Gauge, calendar_end }
import ./release { spare_after }
import ./schedule { Counter, DailyCount }

// `latest` is the changed plan's latest safe release date.
pub data Offer { change: Change, latest: Date }

// `plan` has the change written in, and `latest` is its latest safe date so far.
type Trial { change: Change, plan: Plan, gauge: Gauge, latest: Date? = none }

// Returns none if a plan couldn't hold the change.
fn Trial.of(plan: Plan, change: Change) -> Trial? {
  changed = try change.applied_to(plan)
  Trial { change, plan: changed, gauge: Gauge(changed) }
}

// No later date can be safe, so the trial is over.
fn Trial.is_spent(self) -> Bool { @gauge.left < @plan.reserve }

fn Trial.run_day(edit self, date: Date, positions: DailyCount) {
  _ = @gauge.run_day(@plan, date, positions)
  if spare_after(@plan, @gauge, date) >= 0 { @latest = date }
}

fn Trial.offer(self) -> Offer? { Offer { change: @change, latest: try @latest } }

// Runs every trial over the days with these numbers.
fn run(edit rows: [List<Trial>], plan: Plan, first: Int, last: Int) {
  var counter = Counter()
  for number in first..last + 1 {
    if rows.all(row => row.all(trial => trial.is_spent())) { break }

    date = Date.from_day_number(number)
    as_planned = counter.positions_on(plan.schedules, plan.start, date)
    for edit row in rows {
      for edit trial in row {
        if trial.is_spent() { continue }
        positions = if trial.change.keeps_positions_on(plan, date) {
          as_planned
        } else {
          counter.positions_on(trial.plan.schedules, plan.start, date)
        }

        trial.run_day(date, positions)
      }
    }
  }
}

// Returns, for each row of choices, the first that makes `need` safe. Every one is tried, since a
// later choice isn't always cheaper.
pub fn first_safe(plan: Plan, choices: [List<Change>], need: Date) -> List<Offer?> {
  require plan.start <= need

  var rows = choices.map(changes => changes.filter_map(change => Trial.of(plan, change)))
  run(edit rows, plan, plan.start.day_number(), need.day_number())
  for edit row in rows {
    row = if row.first_where(trial => trial.latest == need) is some(first) {
      [copy first]
    } else {
      []
    }
  }

  run(edit rows, plan, need.day_number() + 1, calendar_end)
  rows.map(row => row.first()?.offer())
}
