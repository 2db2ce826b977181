// Reads what follows `from` in a `schedule` or a `fetch` line.
import time { Date }
import ./season { MonthDay, Season, end_of_any_month }
import ./words { Mistake, Words }

const a_leap_year = 2028

// Reads "2027-06-01 to 2027-06-30", "Dec 15 to Mar 1" or "May to Aug".
pub fn read_season(edit words: Words) -> Season {
  if words.accept_as(word => Date.parse(word)) is some(first) {
    words.keyword("to")
    last = words.date()
    if last < first {
      fail Mistake { message: "the period ends on {last}, before it begins" }
    }

    return :once(first, last)
  }

  month =
    words.accept_month() else fail words.expected("a real date, written like 2027-02-15 or Feb 15")
  first = MonthDay { month, day: accept_day(edit words, month) else 1 }
  words.keyword("to")
  last_month = words.month()
  last_day = accept_day(edit words, last_month) else end_of_any_month
  :yearly(first, MonthDay { month: last_month, day: last_day })
}

fn accept_day(edit words: Words, month: time.Month) -> time.Day? {
  day = try words.accept_as(word => word.parse_digits(10))
  if day < 1 or day > time.days_in_month(a_leap_year, month) {
    fail Mistake { message: "{time.month_names[month - 1]} has no day {day}" }
  }

  time.Day(day)
}
