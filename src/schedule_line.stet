// Reads what follows `schedule` in a plan: NAME every TIME [from FIRST to LAST] [starting HH:MM]
import time
import ./schedule { Interval, Schedule, SecondOfDay }
import ./season { Season }
import ./season_phrase { read_season }
import ./units { one_second }
import ./words { Mistake, Words }

pub fn read_schedule(edit words: Words, line: Int) -> Schedule {
  name = words.accept_as(word => if word == "every" { none } else { Text(word) })
    else fail words.expected("a name for the schedule")
  words.keyword("every")
  interval = read_interval(edit words)
  season = if words.accept("from") { read_season(edit words) } else { Season.always }
  starting = if words.accept("starting") { read_time_of_day(edit words) } else { 0 }
  Schedule { name, line, interval, season, starting }
}

fn read_interval(edit words: Words) -> Interval {
  milliseconds = words.quantity([:time]).amount
  if milliseconds == 0 or milliseconds % one_second != 0 {
    fail Mistake { message: "the time between positions has to be 1 or more whole seconds" }
  }

  milliseconds / one_second
}

fn read_time_of_day(edit words: Words) -> SecondOfDay {
  moment = words.accept_as(word => if word.has('.') { none } else { time.TimeOfDay.parse(word) })
    else fail words.expected("a time of day, written like 06:30 or 06:30:15")
  moment.ms_since_midnight() / one_second
}
