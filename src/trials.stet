// Tries changes to a plan. They all run side by side, a day at a time, since one day's positions
// are nearly the same under each change, and a Counter only takes steps for what differs.
import time { Date }
import ./change { Change }
import ./plan { Plan }
import ./projection { Gauge, calendar_end, is_in_service }
import ./release {
  can_release, is_release_date, is_safe, left_after_drop_off, no_day_is_safe_once_spent,
}
import ./schedule { Counter, DailyCount, instants_asked_for }

// `latest` is the changed plan's latest safe release date, which is in the fetch season.
pub data Offer { change: Change, latest: Date }

// Whether the change can be written into the plan, and makes that date safe.
pub spec fn reaches(plan: Plan, change: Change, date: Date) -> Bool {
  change.applied_to(plan) is some(changed) and is_safe(changed, date.day_number())
}

pub spec fn Offer.is_kept(self, plan: Plan, need: Date) -> Bool {
  reaches(plan, @change, need)
    and @change.applied_to(plan) is some(changed)
    and is_release_date(changed, @latest)
}

// `changed` is the plan with the change written in. `reserve` is its reserve's charge, which is
// worked out just once, and `latest` is its latest safe date in the fetch season so far. In this
// module, `plan` is always the plan as it was written.
type Trial { change: Change, changed: Plan, reserve: i128, gauge: Gauge, latest: Date? = none }

// Whether it has run to the end of that day, or stopped before then with no safe date to come.
spec fn Trial.has_run_through(self, plan: Plan, day: Int) -> Bool {
  passed_from = if @latest is some(date) { date.day_number() + 1 } else { plan.start.day_number() }
  passed_to = if @is_spent() { calendar_end } else { day }
  @change.applied_to(plan) == some(@changed)
    and @reserve == @changed.reserve_asked_for()
    and @changed.start == plan.start
    and @changed.fetch == plan.fetch
    and (@is_spent() or @gauge.is_projected(@changed, day))
    and (@latest is none or (passed_from <= day + 1 and can_release(@changed, passed_from - 1)))
    and every later in passed_from..=passed_to { not can_release(@changed, later) }
}

// Returns none if a plan couldn't hold the change.
fn Trial.of(plan: Plan, change: Change) -> Trial? {
  claim (result is none) == (change.applied_to(plan) is none)
  claim if result is some(trial) {
    trial.change == change and trial.has_run_through(plan, plan.start.day_number() - 1)
  }

  changed = try change.applied_to(plan)
  proof no_day_is_safe_once_spent(changed, plan.start.day_number() - 1)
  Trial { change, changed, reserve: changed.reserve_charge(), gauge: Gauge(changed) }
}

// No later date can be safe, so the trial is over.
fn Trial.is_spent(self) -> Bool { @gauge.left < @reserve }

// `as_planned` is the day's positions with no change to the plan.
fn Trial.run_day(edit self, plan: Plan, date: Date, as_planned: DailyCount, edit counter: Counter) {
  spec day = date.day_number()
  proved require is_in_service(plan, day) and @has_run_through(plan, day - 1)
  proved require as_planned == instants_asked_for(plan.schedules, plan.start, date)
  claim @has_run_through(plan, day) and @change == old @change

  if @is_spent() { return }
  positions = if @change.keeps_positions_on(plan, date) {
    as_planned
  } else {
    counter.positions_on(@changed.schedules, @changed.start, date)
  }

  _ = @gauge.run_day(@changed, date, positions)
  if left_after_drop_off(@changed, @gauge, date) >= @reserve and plan.fetch.has(date) {
    @latest = date
  }

  proof no_day_is_safe_once_spent(@changed, day)
}

fn Trial.offer(self) -> Offer? { Offer { change: @change, latest: try @latest } }

// The trials of one row's choices, in order.
type Row { trials: List<Trial> }

spec fn Row.changes(self) -> [Change] { @trials.map(trial => trial.change) }

spec fn Row.has_run_through(self, plan: Plan, day: Int) -> Bool {
  every trial in @trials { trial.has_run_through(plan, day) }
}

fn Row.of(plan: Plan, changes: [Change]) -> Row {
  claim result.has_run_through(plan, plan.start.day_number() - 1)
  claim result.changes() == changes.filter(change => change.applied_to(plan) is not none)

  Row { trials: changes.filter_map(change => Trial.of(plan, change)) }
}

fn Row.run_day(edit self, plan: Plan, date: Date, as_planned: DailyCount, edit counter: Counter) {
  spec day = date.day_number()
  proved require is_in_service(plan, day) and @has_run_through(plan, day - 1)
  proved require as_planned == instants_asked_for(plan.schedules, plan.start, date)
  claim @has_run_through(plan, day) and @changes() == (old self).changes()

  for edit trial in @trials { trial.run_day(plan, date, as_planned, edit counter) }
}

// Drops every trial but the first that makes `need` safe.
fn Row.keep_first_safe(edit self, plan: Plan, need: Date) {
  proved require plan.fetch.includes(need)
  proved require plan.start <= need and @has_run_through(plan, need.day_number())
  claim @has_run_through(plan, need.day_number())
  claim @changes().first()
    == (old self).changes().first_where(change => reaches(plan, change, need))

  prove every trial in @trials { (trial.latest == need) == reaches(plan, trial.change, need) }
  @trials = if @trials.first_where(trial => trial.latest == need) is some(first) {
    [copy first]
  } else {
    []
  }
}

// Runs every trial over the days with these numbers.
fn run(edit rows: [Row], plan: Plan, first: Int, last: Int) {
  proved require plan.start.day_number() <= first <= last + 1 and last <= calendar_end
  proved require every row in rows { row.has_run_through(plan, first - 1) }
  claim every at, row in rows {
    row.has_run_through(plan, last) and row.changes() == (old rows)[at].changes()
  }

  var counter = Counter()
  for number in first..last + 1 {
    invariant every at, row in rows {
      row.has_run_through(plan, number - 1) and row.changes() == (old rows)[at].changes()
    }

    if rows.all(row => row.trials.all(trial => trial.is_spent())) { break }

    date = Date.from_day_number(number)
    as_planned = counter.positions_on(plan.schedules, plan.start, date)
    for done, edit row in rows {
      invariant every at, other in rows {
        other.has_run_through(plan, if at < done { number } else { number - 1 })
          and other.changes() == (old rows)[at].changes()
      }

      row.run_day(plan, date, as_planned, edit counter)
    }
  }
}

// Returns, for each row of choices, the first that makes `need` safe. Every one is tried, since a
// later choice isn't always cheaper.
pub fn first_safe(plan: Plan, choices: [List<Change>], need: Date) -> List<Offer?> {
  require plan.start <= need and plan.fetch.has(need)
  claim result.size == choices.size
  claim every at, found in result {
    found?.change == choices[at].first_where(change => reaches(plan, change, need))
  }

  claim every found in result {
    if found is some(offer) { offer.is_kept(plan, need) }
  }

  var rows = choices.map(changes => Row.of(plan, changes))
  run(edit rows, plan, plan.start.day_number(), need.day_number())
  prove every at, row in rows {
    row.changes().first_where(change => reaches(plan, change, need))
      == choices[at].first_where(change => reaches(plan, change, need))
  } by {
    no_safe_choice_is_dropped(plan, choices[at], need)
  }

  for edit row in rows { row.keep_first_safe(plan, need) }
  run(edit rows, plan, need.day_number() + 1, calendar_end)
  rows.map(row => row.trials.first()?.offer())
}

// A change that a plan can't hold gets no trial, but it wouldn't have been chosen.
proof fn no_safe_choice_is_dropped(plan: Plan, changes: [Change], need: Date) {
  claim changes
      .filter(change => change.applied_to(plan) is not none)
      .first_where(change => reaches(plan, change, need))
    == changes.first_where(change => reaches(plan, change, need))
}
