// The days on which a schedule runs.
import time { Date }

// A day that comes round every year. It may be past the end of its month, as Feb 29 often is. Then
// a season that begins on it begins with the next month, and one that ends on it ends with its own.
pub data MonthDay { month: time.Month, day: time.Day }

// Both ends are included. A yearly season whose last day is before its first runs over New Year.
pub type Season = always | once(first: Date, last: Date) | yearly(first: MonthDay, last: MonthDay)

fn MonthDay.is_after(self, other: MonthDay) -> Bool {
  @month > other.month or (@month == other.month and @day > other.day)
}

// January 1 is day 1. The year is an Int, since a season of the year 0 may have begun before it.
fn MonthDay.day_of_year(self, year: Int) -> Int {
  var days = min(@day, time.days_in_month(year, @month) + 1)
  for month in 1..@month { days += time.days_in_month(year, month) }
  days
}

fn yearly_days_elapsed(first: MonthDay, last: MonthDay, date: Date) -> Int? {
  today = MonthDay { month: date.month, day: date.day }
  has_begun = not first.is_after(today)
  has_ended = today.is_after(last)
  is_running = if first.is_after(last) {
    has_begun or not has_ended
  } else {
    has_begun and not has_ended
  }

  if not is_running { return none }
  if has_begun {
    return today.day_of_year(date.year) - first.day_of_year(date.year)
  }

  last_year = date.year - 1
  new_years_eve = MonthDay { month: 12, day: 31 }
  new_years_eve.day_of_year(last_year) - first.day_of_year(last_year) + today.day_of_year(date.year)
}

// Returns how many days before `date` the season last began, or none if it isn't running then.
// `start` is the collar's first day.
pub fn Season.days_elapsed(self, start: Date, date: Date) -> Int? {
  match self {
    :always => if start <= date { time.days_between(start, date) } else { none }
    :once(first, last) => if first <= date <= last { time.days_between(first, date) } else { none }
    :yearly(first, last) => yearly_days_elapsed(first, last, date)
  }
}
