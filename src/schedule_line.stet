// Reads what follows `schedule` in a plan: NAME every TIME [from FIRST to LAST] [starting HH:MM]
import time { Date }
import ./schedule { Interval, Schedule, SecondOfDay }
import ./season { MonthDay, Season }
import ./units { one_second }
import ./words { Mistake, Words }

const a_leap_year = 2028

pub fn read_schedule(edit words: Words, line: Int) -> Schedule {
  name = words.accept_as(word => if word == "every" { none } else { Text(word) })
    else fail words.expected("a name for the schedule")
  words.keyword("every")
  interval = read_interval(edit words)
  season = if words.accept("from") { read_season(edit words) } else { Season.always }
  starting = if words.accept("starting") { read_time_of_day(edit words) } else { 0 }
  Schedule { name, line, interval, season, starting }
}

fn read_interval(edit words: Words) -> Interval {
  milliseconds = words.quantity([:time]).amount
  if milliseconds == 0 or milliseconds % one_second != 0 {
    fail Mistake { message: "the time between positions has to be 1 or more whole seconds" }
  }

  milliseconds / one_second
}

fn read_time_of_day(edit words: Words) -> SecondOfDay {
  moment = words.accept_as(word => if word.has('.') { none } else { time.TimeOfDay.parse(word) })
    else fail words.expected("a time of day, written like 06:30 or 06:30:15")
  moment.ms_since_midnight() / one_second
}

// Reads what follows `from`, which a `fetch` line has too.
pub fn read_season(edit words: Words) -> Season {
  if words.accept_as(word => Date.parse(word)) is some(first) {
    words.keyword("to")
    last = words.date()
    if last < first {
      fail Mistake { message: "the period ends on {last}, before it begins" }
    }

    return :once(first, last)
  }

  month =
    words.accept_month() else fail words.expected("a real date, written like 2027-02-15 or Feb 15")
  first = MonthDay { month, day: accept_day(edit words, month) else 1 }
  words.keyword("to")
  last_month = words.month()
  :yearly(first, MonthDay { month: last_month, day: accept_day(edit words, last_month) else 31 })
}

fn accept_day(edit words: Words, month: time.Month) -> time.Day? {
  day = try words.accept_as(word => word.parse_digits(10))
  if day < 1 or day > time.days_in_month(a_leap_year, month) {
    fail Mistake { message: "{time.month_names[month - 1]} has no day {day}" }
  }

  time.Day(day)
}
