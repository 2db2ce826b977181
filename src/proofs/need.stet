// The lemmas behind `remedies`.
part of need

proof fn a_battery_only_adds_charge(plan: Plan, capacity: Charge, date: Date) {
  require plan.start <= date

  spec total_use = plan.capacity - left_if_released(plan, date.day_number())
  claim reaches(plan, :capacity(capacity), date) == is_large_enough(plan, capacity, total_use)

  if Change.capacity(capacity).applied_to(plan) is some(changed) {
    the_use_is_the_same(plan, changed, date.day_number())
  } else {
    battery_never_recovers(plan, plan.start.day_number() - 1, date.day_number())
  }
}

proof fn the_use_is_the_same(plan: Plan, changed: Plan, day: Int) {
  require changed == Plan { ..plan, capacity: changed.capacity }
  decreases day - plan.start.day_number() + 1
  claim positions_through(changed, day) == positions_through(plan, day)
  claim changed.capacity - left_after(changed, day) == plan.capacity - left_after(plan, day)

  if is_in_service(plan, day) { the_use_is_the_same(plan, changed, day - 1) }
}

proof fn the_first_is_the_least(plan: Plan, changes: [Change], date: Date) {
  require every at, change in changes {
    every earlier in changes[..at] { earlier.amount() < change.amount() }
  }

  claim every change in changes {
    if reaches(plan, change, date) {
      changes.first_where(listed => reaches(plan, listed, date)) is some(first)
        and first.amount() <= change.amount()
    }
  }
}
