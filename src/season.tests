import ./helpers { date, period, yearly }

fn elapsed(season: Season, day: Str) -> Int? { season.days_elapsed(date("2027-02-10"), date(day)) }

test "a schedule with no season counts from the collar's first day" {
  expect elapsed(:always, "2027-02-09") is none
  expect elapsed(:always, "2027-02-10") == 0
  expect elapsed(:always, "2028-02-10") == 365
}

test "a study period includes both its ends, and doesn't come round again" {
  june = period("2027-06-01", "2027-06-30")
  expect elapsed(june, "2027-06-01") == 0
  expect elapsed(june, "2027-06-30") == 29
  expect elapsed(june, each("2027-05-31", "2027-07-01", "2028-06-15")) is none
}

test "a yearly season may run over New Year" {
  winter = yearly((12, 15), (3, 1))
  expect elapsed(winter, "2027-12-15") == 0
  expect elapsed(winter, "2028-01-01") == 17
  expect elapsed(winter, "0000-01-01") == 17
  expect elapsed(winter, "2028-03-01") == 77
  expect elapsed(winter, "2029-03-01") == 76
  expect elapsed(winter, each("2027-12-14", "2028-03-02")) is none
}

test "a season may begin or end on a leap day" {
  expect elapsed(yearly((2, 29), (3, 5)), "2028-03-01") == 1
  expect elapsed(yearly((2, 29), (3, 5)), "2029-03-01") == 0
  expect elapsed(yearly((2, 29), (3, 5)), "2029-02-28") is none
  expect elapsed(yearly((2, 1), (2, 29)), "2029-02-28") == 27
  expect elapsed(yearly((2, 1), (2, 29)), "2029-03-01") is none
}

fn check_by_walking_the_calendar(first: MonthDay, last: MonthDay) {
  begins = (first.month, first.day)
  ends = (last.month, last.day)
  var running: Int? = none

  // Every month has 31 places here, so that the walk also passes the days that don't exist.
  for year in 2026..=2029 {
    for month in 1..=12 {
      for day in 1..=31 {
        if (month, day) == begins { running = 0 }
        if Date.of(year, month, day) is some(today) {
          if year > 2026 {
            expect Season.yearly(first, last).days_elapsed(today, today) == running
            expect Season.yearly(first, last).has(today) == (running is not none)
          }

          running = running.map(days => days + 1)
        }

        if (month, day) == ends { running = none }
      }
    }
  }
}

test "a yearly season agrees with a walk through the calendar" (first: MonthDay, last: MonthDay) {
  check_by_walking_the_calendar(first, last)
}

test "a season between any two awkward days agrees with a walk through the calendar" {
  days: List<(time.Month, time.Day)> = [(1, 1), (2, 28), (2, 29), (2, 31), (3, 1), (12, 31)]
  for first in days {
    for last in days {
      check_by_walking_the_calendar(
        MonthDay { month: first.0, day: first.1 },
        MonthDay { month: last.0, day: last.1 },
      )
    }
  }
}
