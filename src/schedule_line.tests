import ./helpers { date, hour, period, repeating, yearly }

fn schedule_of(line: Str) -> Schedule {
  var words = Words(line)
  schedule = read_schedule(edit words, 1)
  words.finish()
  schedule
}

fn complaint(line: Str) -> Text {
  _ = schedule_of(line) catch mistake { return mistake.message }
  "none"
}

test "a schedule needs only a name and an interval" {
  expect schedule_of(each("test every 4 h", "test every 240min")) == repeating(4 * hour)
  expect schedule_of("test every 1.5 h starting 06:30:15") == repeating(5400, 23_415)
}

test "a season is a pair of dates, or comes round every year" {
  expect schedule_of("test every 1 h from 2027-06-01 to 2027-06-01 starting 01:00")
    == repeating(hour, hour, period("2027-06-01", "2027-06-01"))
  expect schedule_of("test every 1 h from Dec 15 to Feb 29").season == yearly((12, 15), (2, 29))
  expect schedule_of("test every 1 h from May to June").season == yearly((5, 1), (6, 31))
}

test "a mistake in a schedule is explained" {
  expect complaint("every 4 h") == `expected a name for the schedule, but found "every"`
  expect complaint("a b every 4 h") == `expected "every", but found "b"`
  expect complaint(each("a every 0 h", "a every 1.5 s"))
    == "the time between positions has to be 1 or more whole seconds"
  expect complaint("a every 1 h from 2027-06-02 to 2027-06-01")
    == "the period ends on 2027-06-01, before it begins"
  expect complaint("a every 1 h from 2027-06-31 to 2027-07-01")
    == `expected a real date, written like 2027-02-15 or Feb 15, but found "2027-06-31"`
  expect complaint("a every 1 h from Jun 1 to 2027-07-01")
    == `expected a month, such as Jan, but found "2027-07-01"`
  expect complaint("a every 1 h from Jun 1") == `expected "to", but found the end of the line`
  expect complaint("a every 1 h from Feb 30 to Mar") == "February has no day 30"
  expect complaint("a every 1 h from Feb to Mar 0") == "March has no day 0"
  expect complaint("a every 1 h starting {each("24:00", "6", "06:00:00.5")}")
    .starts_with("expected a time of day")
}
