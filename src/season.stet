// The days on which a schedule runs, or a collar can be fetched.
import time { Date }

// A day that comes round every year. It may be past the end of its month, as Feb 29 often is. Then
// a season that begins on it begins with the next month, and one that ends on it ends with its own.
pub data MonthDay { month: time.Month, day: time.Day }

// So a season that ends on this day ends with its month, however long that is in any year.
pub const end_of_any_month = 31

// Both ends are included. A yearly season whose last day is before its first runs over New Year.
pub type Season = always | once(first: Date, last: Date) | yearly(first: MonthDay, last: MonthDay)

// The spec functions say what a season means. They lay each run of it on the line of day numbers,
// where the code compares months and days, and adds up the months' lengths.
pub spec data Run { first: Int, last: Int }

spec fn Run.has(self, day: Int) -> Bool { @first <= day <= @last }

// The number of the day before a month's first.
spec fn eve_of(year: Int, month: Int) -> Int {
  time.day_number(year, month, 0) - time.day_number(1970, 1, 1)
}

// The run of a yearly season that begins in `year`. It's empty if it has only days that don't
// exist.
spec fn yearly_run(first: MonthDay, last: MonthDay, year: Int) -> Run {
  is_over_new_year = (last.month, last.day) < (first.month, first.day)
  last_year = if is_over_new_year { year + 1 } else { year }
  Run {
    first: eve_of(year, first.month) + min(first.day, time.month_length(year, first.month) + 1),
    last: eve_of(last_year, last.month) + min(last.day, time.month_length(last_year, last.month)),
  }
}

// The run that `date` is in, if any. `always` has no runs, since it neither begins nor ends.
pub spec fn Season.run_on(self, date: Date) -> Run? {
  today = date.day_number()
  run = match self {
    :always => return none
    :once(first, last) => Run { first: first.day_number(), last: last.day_number() }
    :yearly(first, last) => {
      this_year = yearly_run(first, last, date.year)
      if this_year.has(today) { this_year } else { yearly_run(first, last, date.year - 1) }
    }
  }

  if run.has(today) { run } else { none }
}

pub spec fn Season.includes(self, date: Date) -> Bool {
  self is :always or @run_on(date) is not none
}

// The number of the day on which the season last began, or none if it isn't running on `date`.
// For `always`, that's `start`, the collar's first day.
pub spec fn Season.began(self, start: Date, date: Date) -> Int? {
  if self is :always and start <= date { start.day_number() } else { @run_on(date)?.first }
}

// A yearly season misses no day of any year's run.
pub proof fn every_year_has_its_run(
  first: MonthDay,
  last: MonthDay,
  year: Int,
  start: Date,
  date: Date,
) {
  require -1 <= year <= 9999
  require yearly_run(first, last, year).has(date.day_number())
  claim Season.yearly(first, last).began(start, date) is some(day)
    and day == yearly_run(first, last, year).first
}

fn MonthDay.is_after(self, other: MonthDay) -> Bool {
  @month > other.month or (@month == other.month and @day > other.day)
}

// January 1 is day 1. The year is an Int, since a season of the year 0 may have begun before it.
fn MonthDay.day_of_year(self, year: Int) -> Int {
  claim if year >= -1 {
    eve_of(year, 1) + result
      == eve_of(year, @month) + min(@day, time.month_length(year, @month) + 1)
  }

  var days = min(@day, time.days_in_month(year, @month) + 1)
  for month in 1..@month { days += time.days_in_month(year, month) }
  days
}

fn MonthDay.of(date: Date) -> MonthDay { MonthDay { month: date.month, day: date.day } }

fn MonthDay.is_between(self, first: MonthDay, last: MonthDay) -> Bool {
  has_begun = not first.is_after(self)
  has_ended = @is_after(last)
  if first.is_after(last) { has_begun or not has_ended } else { has_begun and not has_ended }
}

fn yearly_days_elapsed(first: MonthDay, last: MonthDay, date: Date) -> Int? {
  today = MonthDay.of(date)
  if not today.is_between(first, last) { return none }
  if not first.is_after(today) {
    return today.day_of_year(date.year) - first.day_of_year(date.year)
  }

  last_year = date.year - 1
  new_years_eve = MonthDay { month: 12, day: 31 }
  new_years_eve.day_of_year(last_year) - first.day_of_year(last_year) + today.day_of_year(date.year)
}

// Returns how many days before `date` the season last began, or none if it isn't running then.
// `start` is the collar's first day.
pub fn Season.days_elapsed(self, start: Date, date: Date) -> Int? {
  claim (result is none) == (@began(start, date) is none)
  claim if result is some(days) {
    @began(start, date) is some(day) and days == date.day_number() - day
  }

  match self {
    :always => if start <= date { time.days_between(start, date) } else { none }
    :once(first, last) => if first <= date <= last { time.days_between(first, date) } else { none }
    :yearly(first, last) => yearly_days_elapsed(first, last, date)
  }
}

pub fn Season.has(self, date: Date) -> Bool {
  claim result == @includes(date)

  match self {
    :always => true
    :once(first, last) => first <= date <= last
    :yearly(first, last) => MonthDay.of(date).is_between(first, last)
  }
}

// The first day from `start` on which the season runs, if the calendar has one.
pub fn Season.first_day_from(self, start: Date) -> Date? {
  claim if result is some(found) { start <= found and @includes(found) }
  claim every day: Date {
    if start <= day and @includes(day) { result is some(found) and found <= day }
  }

  match self {
    :always => start
    :once(first, last) => if max(start, first) <= last { max(start, first) } else { none }
    :yearly(first, last) => if @has(start) { start } else { next_beginning(first, last, start) }
  }
}

// The same, for a yearly season that isn't running on `start`.
fn next_beginning(first: MonthDay, last: MonthDay, start: Date) -> Date? {
  spec yearly = Season.yearly(first, last)
  proved require not yearly.includes(start)
  claim if result is some(found) { start <= found and yearly.includes(found) }
  claim every day: Date {
    if start <= day and yearly.includes(day) { result is some(found) and found <= day }
  }

  // A season of Feb 29 alone has no days in most years.
  for year in start.year..10_000 {
    invariant every day: Date {
      if start <= day and day.year < year { not yearly.includes(day) }
    }

    begins = first.beginning_in(year)
    prove every day: Date {
      if start <= day and day.year == year and yearly.includes(day) {
        start < begins <= day and yearly.includes(begins)
      }
    } by {
      a_run_has_no_gaps(first, last, start, day)
    }

    if start < begins and Season.yearly(first, last).has(begins) { return begins }
  }

  none
}

// A season that isn't running at the start can only come to run on `day` by beginning in its year,
// or by running on from the year before.
proof fn a_run_has_no_gaps(first: MonthDay, last: MonthDay, start: Date, day: Date) {
  spec season = Season.yearly(first, last)
  spec begins = first.beginning_in(day.year)

  require start <= day and season.includes(day) and not season.includes(start)

  claim (start < begins <= day and season.includes(begins))
    or (start.year < day.year and season.includes(Date { year: day.year - 1, month: 12, day: 31 }))

  prove season.has(day) and not season.has(start)
  prove season.has(begins) == season.includes(begins)
  if start.year < day.year {
    spec eve = Date { year: day.year - 1, month: 12, day: 31 }
    prove season.has(eve) == season.includes(eve)
  }
}

fn MonthDay.beginning_in(self, year: time.Year) -> Date {
  Date.of(year, @month, @day) else Date { year, month: @month + 1, day: 1 }
}

// The last day of the run that `date` is in, if it's in one that ends within the calendar.
pub fn Season.end_of_run(self, date: Date) -> Date? {
  claim if result is some(last) { @run_on(date) is some(run) and run.last == last.day_number() }

  claim every last: Date {
    if @run_on(date) is some(run) and run.last == last.day_number() { result == last }
  }

  if not @has(date) { return none }
  match self {
    :always => none
    :once(_, last) => last
    :yearly(_, last) => {
      ends_next_year = MonthDay.of(date).is_after(last)
      (try Date.of(date.year + Int(ends_next_year), last.month, 1)).with_day(last.day)
    }
  }
}
