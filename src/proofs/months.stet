// The lemmas behind `the_rows_follow_the_battery`.
part of months

spec fn are_projected(plan: Plan, days: [Day]) -> Bool {
  every at, day in days {
    day.is_projected(plan, plan.start.day_number() + at) and day.left >= plan.reserve_asked_for()
  }
}

proof fn a_month_ends_on_its_last_day(today: Date, tomorrow: Date) {
  require tomorrow.day_number() == today.day_number() + 1
  claim month_number(tomorrow.year_month()) - month_number(today.year_month())
    == if today == today.year_month().last_day() { 1 } else { 0 }
}

proof fn projected_days_are_in_order(plan: Plan, days: [Day]) {
  require are_projected(plan, days)
  claim are_in_order(days)

  prove every at in 1..days.size { 0 <= month_of(days[at]) - month_of(days[at - 1]) <= 1 } by {
    a_month_ends_on_its_last_day(days[at - 1].date, days[at].date)
  }
}

// The position of the month's last day among these, or -1.
spec fn last_in_month(days: [Day], month: Int) -> Int {
  decreases days.size
  claim -1 <= result < days.size
  claim every later in result + 1..days.size { month_of(days[later]) != month }
  claim if days.filter(day => month_of(day) == month).last() is some(last) {
    result >= 0 and days[result] == last and month_of(last) == month
  }

  if days.size == 0 or month_of(days[days.size - 1]) == month { return days.size - 1 }
  last_in_month(days[..days.size - 1], month)
}

proof fn a_row_ends_with_its_month(plan: Plan, days: [Day], row: Month) {
  require are_projected(plan, days) and row.adds_up(days)
  claim row.shows_the_battery(plan, plan.start.day_number() + days.size - 1)

  at = last_in_month(days, month_number(row.month))
  prove month_of(days[at]) == month_number(row.month)
  prove days[at].date.year_month() == row.month
  prove days[at].date.day_number() == plan.start.day_number() + at
  prove days[at].date.day_number() <= row.month.last_day().day_number()
  if at + 1 < days.size {
    a_month_ends_on_its_last_day(days[at].date, days[at + 1].date)
  }
}
