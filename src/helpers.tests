import time
import ./plan { Plan }
import ./schedule { Schedule, Interval }
import ./season { MonthDay, Season }

pub const hour = 3600

pub fn date(text: Str) -> time.Date { time.Date.parse(text) else panic("{text} isn't a date") }

pub fn period(first: Str, last: Str) -> Season { :once(date(first), date(last)) }

pub fn yearly(first: (time.Month, time.Day), last: (time.Month, time.Day)) -> Season {
  :yearly(MonthDay { month: first.0, day: first.1 }, MonthDay { month: last.0, day: last.1 })
}

pub fn repeating(interval: Interval, starting: Int = 0, season: Season = :always) -> Schedule {
  Schedule { name: "test", line: 1, interval, season, starting }
}

// A collar in which nothing costs anything yet, with 1,000 to use above its reserve.
pub fn idle_collar(start: Str) -> Plan {
  Plan {
    start: date(start),
    capacity: 1200,
    reserve: :fixed(200),
    daily_draw: 0,
    position: 0,
    transmission: 0,
    batch_size: 1,
    release: 0,
    cold: [0; 12],
    schedules: [],
  }
}
