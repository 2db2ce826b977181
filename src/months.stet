// Adds up a projection's days by calendar month.
part proofs/months

import time { Date, YearMonth }
import ./plan { Plan }
import ./projection { Day, calendar_end, left_after }
import ./release { Release, choose }
import ./units { Charge }

// `left` is the charge at the end of the month's last projected day.
pub data Month { month: YearMonth, positions: Int, transmissions: Int, used: Int, left: Charge }

spec fn month_number(month: YearMonth) -> Int { 12 * month.year + month.month }

spec fn month_of(day: Day) -> Int { 12 * day.date.year + day.date.month }

// No month is skipped or comes back.
spec fn are_in_order(days: [Day]) -> Bool {
  every at in 1..days.size { 0 <= month_of(days[at]) - month_of(days[at - 1]) <= 1 }
}

// Where a day belongs, if there's a row for each month from the first day's.
spec fn row_of(days: [Day], day: Day) -> Int {
  if days.size == 0 { 0 } else { month_of(day) - month_of(days[0]) }
}

spec fn Month.adds_up(self, days: [Day]) -> Bool {
  own = days.filter(day => month_of(day) == month_number(@month))
  @positions == own.sum(day => day.positions)
    and @transmissions == own.sum(day => day.transmissions)
    and @used == own.sum(day => day.used)
    and own.last() is some(last)
    and @left == last.left
}

pub fn by_month(days: [Day]) -> List<Month> {
  // No day is lost or counted twice.
  claim result.sum(month => month.positions) == days.sum(day => day.positions)
  claim result.sum(month => month.transmissions) == days.sum(day => day.transmissions)
  claim result.sum(month => month.used) == days.sum(day => day.used)

  // Each month has one row, in order, which has just that month's days and ends as the last does.
  claim if are_in_order(days) and days.size > 0 {
    result.size == row_of(days, days[days.size - 1]) + 1 and every at, row in result {
      month_number(row.month) == month_of(days[0]) + at and row.adds_up(days)
    }
  }

  var months = List<Month>()
  for done, day in days {
    invariant (done == 0) == (months.size == 0)
    invariant if are_in_order(days) and done > 0 { months.size == row_of(days, days[done - 1]) + 1 }
    invariant if are_in_order(days) {
      every at in 0..done { month_of(days[at]) <= month_of(days[done - 1]) }
    }

    invariant if are_in_order(days) {
      every at, row in months { month_number(row.month) == month_of(days[0]) + at }
    }

    invariant if are_in_order(days) {
      every row in months { row.adds_up(days[..done]) }
    }

    month = day.date.year_month()
    if months.is_empty() or months[months.size - 1].month != month {
      months.push(Month { month, positions: 0, transmissions: 0, used: 0, left: day.left })
    }

    edit current = months[months.size - 1]
    current.positions += day.positions
    current.transmissions += day.transmissions
    current.used += day.used
    current.left = day.left
  }

  months
}

// A row has the charge at the end of its month, or of `last_day` if that comes first.
spec fn Month.shows_the_battery(self, plan: Plan, last_day: Int) -> Bool {
  @left == left_after(plan, min(@month.last_day().day_number(), last_day))
    and @left >= plan.reserve_asked_for()
}

// What a reader takes from the table, which runs from the collar's first month to its release.
pub proof fn the_rows_follow_the_battery(plan: Plan, release: Release, rows: [Month]) {
  require choose(plan) == :found(release)
  require by_month(release.days) == rows

  spec first_month = month_number(plan.start.year_month())
  claim rows.size == month_number(release.date.year_month()) - first_month + 1
  claim every at, row in rows {
    month_number(row.month) == first_month + at and row.adds_up(release.days)
  }

  claim every row in rows { row.shows_the_battery(plan, release.date.day_number()) }

  projected_days_are_in_order(plan, release.days)
  prove release.days[0].date == plan.start
  prove every row in rows { row.shows_the_battery(plan, release.date.day_number()) } by {
    a_row_ends_with_its_month(plan, release.days, row)
  }
}
