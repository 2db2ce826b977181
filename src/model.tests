// Compares the whole forecast, from a plan's text to the printed lines, with a slow model. The
// model lives through the collar's life a position at a time, and shares no code with the program.
import time { Date }
import ./plan_file
import ./release
import ./report

type Small = Int where 0 <= it <= 60
type DayOfYear = Int where 0 <= it <= 364
type HalfHours = Int where 1 <= it <= 100
type StartingHour = Int where 0 <= it <= 23
type OddSeconds = Int where 0 <= it < 3600

// Either end of a yearly season. A month with no day is written as just its name.
type Edge = day(DayOfYear) | leap_day | month(time.Month)

type Span = always | once(from: DayOfYear, length: DayOfYear) | yearly(from: Edge, to: Edge)

// Schedules with no odd seconds often ask for the same instant.
data Recording {
  interval: HalfHours,
  starting: StartingHour,
  span: Span,
  longer_by: OddSeconds? = none,
  later_by: OddSeconds? = none,
}

fn Recording.seconds_apart(self) -> Int { 1800 * @interval + (@longer_by else 0) }
fn Recording.first_second(self) -> Int { 3600 * @starting + (@later_by else 0) }

// The draw and the battery keep every collar's life under two years. Generated numbers lean toward
// 0, so that stands for the largest battery.
data Collar {
  start: DayOfYear,
  battery: Small,
  reserve: Small,
  draw: Small,
  position: Small,
  transmit: Small,
  batch: Small,
  release: Small,
  cold: [Small; 12],
  usual: Recording,
  studies: [Recording?; 3],
}

fn Collar.battery_mah(self) -> Int { 2100 - 35 * @battery }
fn Collar.draw_microamps(self) -> Int { 125 + @draw }
fn Collar.recordings(self) -> List<Recording> { [@usual] + @studies.filter_map(study => study) }

// Day 0 is 2027-01-01, so the second year is a leap year.
fn calendar(day: Int) -> Date {
  Date { year: 2027, month: 1, day: 1 }.plus_days(day) else panic("the model stays near 2027")
}

fn edge_text(edge: Edge) -> Text {
  match edge {
    :day(day) => "{time.month_names[calendar(day).month - 1]} {calendar(day).day}"
    :leap_day => "Feb 29"
    :month(month) => time.month_names[month - 1]
  }
}

fn clock_text(second: Int) -> Text {
  minute = "{(second / 3600).zero_pad(2)}:{(second / 60 % 60).zero_pad(2)}"
  if second % 60 == 0 { minute } else { "{minute}:{(second % 60).zero_pad(2)}" }
}

fn plan_text(collar: Collar) -> Text {
  var text = """
    start {calendar(collar.start)}
    battery {collar.battery_mah()} mAh
    reserve {collar.reserve}%
    draw 0.{collar.draw_microamps()} mA
    position {collar.position} mA for 0.25 min
    transmit {10 * collar.transmit} mC after {collar.batch + 1} positions
    release {collar.release} mAh

    """
  for index, penalty in collar.cold { text.add("cold {time.month_names[index]} {3 * penalty}%\n") }
  for index, recording in collar.recordings() {
    span = match recording.span {
      :always => ""
      :once(from, length) => "from {calendar(from)} to {calendar(from + length)}"
      :yearly(from, to) => "from {edge_text(from)} to {edge_text(to)}"
    }

    text.add(
      "schedule s{index} every {recording.seconds_apart()} s {span} starting {clock_text(recording.first_second())}\n"
    )
  }

  text
}

// The first and last days of each run of a schedule.
fn runs(collar: Collar, span: Span) -> List<(Int, Int)> {
  match span {
    :always => [(collar.start, 1100)]
    :once(from, length) => [(from, from + length)]
    :yearly(from, to) => {
      is_over_new_year = days_of(to, 2028).1 < days_of(from, 2028).0
      [2026, 2027, 2028, 2029].map(
        year => (
          days_of(from, year).0,
          days_of(to, if is_over_new_year { year + 1 } else { year }).1,
        )
      )
    }
  }
}

// The days on which a season would begin and end in that year, if it did so at this edge.
fn days_of(edge: Edge, year: time.Year) -> (Int, Int) {
  match edge {
    :day(day) =>
      (day_number(Date { ..calendar(day), year }), day_number(Date { ..calendar(day), year }))
    :leap_day => (
      day_number(Date { year, month: 2, day: 28 }) + 1,
      day_number(Date { year, month: 3, day: 1 }) - 1,
    )
    :month(month) => {
      whole = time.YearMonth { year, month }
      (day_number(whole.first_day()), day_number(whole.last_day()))
    }
  }
}

fn day_number(date: Date) -> Int { time.days_between(calendar(0), date) }

// How many different instants are asked for on each day.
fn positions_by_day(collar: Collar) -> Map<Int, Int> {
  var asked = Set<Int>(), by_day = Map<Int, Int>()
  for recording in collar.recordings() {
    for (first, last) in runs(collar, recording.span) {
      var instant = first * 86_400 + recording.first_second()
      while instant < (last + 1) * 86_400 {
        if not asked.has(instant) { by_day.increment(instant.floor_div(86_400)) }
        _ = asked.add(instant)
        instant += recording.seconds_apart()
      }
    }
  }

  by_day
}

fn notes(collar: Collar, release_day: Int) -> List<Text> {
  var found = List<Text>()
  for index, recording in collar.recordings() {
    :once(from, length) = recording.span else continue
    to = from + length
    if collar.start <= to <= release_day { continue }
    found.push(
      "Note: schedule s{index} "
        + if to <= release_day {
          "ends on {calendar(to)}, before the collar starts"
        } else if from <= release_day {
          "is cut short, as it would run to {calendar(to)}"
        } else {
          "begins on {calendar(from)}, after the release date"
        }
    )
  }

  found
}

// The model counts in hundredths of a microampere-second, in which every penalty is exact.
const mah = 360_000_000

fn tenths(count: Int) -> Text { "{count / 10}.{count % 10}" }
fn down(charge: Int) -> Text { tenths(charge * 10 / mah) }
fn up(charge: Int) -> Text { tenths((charge * 10).ceil_div(mah)) }

// Returns the forecast's lines with single spaces, or none if no date is safe.
fn model(collar: Collar) -> List<Text>? {
  asked = positions_by_day(collar)
  reserve = collar.battery_mah() * mah * collar.reserve / 100
  heading: List<Text> = [
    "Battery: {down(collar.battery_mah() * mah)} mAh on {calendar(collar.start)}, with a reserve of {down(reserve)} mAh",
    "",
    "Month Cold Positions Transmissions Used mAh Left mAh Over reserve mAh",
  ]

  var left = collar.battery_mah() * mah, unsent = 0, all_positions = 0, all_sent = 0
  var rows = Map<Text, Text>(), positions = 0, sent = 0, used = 0
  var answer: List<Text>? = none, day = Int(collar.start)
  while left >= reserve {
    today = calendar(day)
    if today.day == 1 {
      positions = 0
      sent = 0
      used = 0
    }

    penalty = 3 * collar.cold[today.month - 1]

    var drawn = collar.draw_microamps() * 86_400
    for _ in 0..(asked.get(day) else 0) {
      drawn += collar.position * 15_000
      positions += 1
      all_positions += 1
      unsent += 1
      if unsent == collar.batch + 1 {
        drawn += collar.transmit * 10_000
        sent += 1
        all_sent += 1
        unsent = 0
      }
    }

    used += drawn * (100 + penalty)
    left -= drawn * (100 + penalty)
    cold = if penalty == 0 { "-" } else { "+{penalty}%" }
    month = "{today.year}-{Int(today.month).zero_pad(2)}"
    rows[month] = "{month} {cold} {positions} {sent} {up(used)} {down(left)} {down(left - reserve)}"

    drop_off = collar.release * 3_600_000 * (100 + penalty)
    if left - drop_off >= reserve {
      answer = heading
        + rows.values()
        + [
          "",
          "Days: {day - collar.start + 1}",
          "Positions: {all_positions}, with {unsent} not yet sent at release",
          "Transmissions: {all_sent}",
          "Dropping off: uses {up(drop_off)} mAh, and leaves {down(left - drop_off)} mAh",
          "",
          "Latest safe release date: {today}",
        ]
        + notes(collar, day)
    }

    day += 1
  }

  answer
}

fn program(collar: Collar) -> List<Text>? {
  plan = plan_file.parse(plan_text(collar))
  text = report.forecast(plan, try release.latest_safe(plan))
  text.lines().map(line => line.words().list().join(" "))
}

test "the forecast matches a slow model" (collar: Collar) {
  set_time_limit(120s)
  expect program(collar) == model(collar)
}

// This one is sure to see a season that runs over New Year, and a leap day.
fn long_lived(start: DayOfYear) -> Collar {
  Collar {
    start,
    battery: 0,
    reserve: 1,
    draw: 0,
    position: 2,
    transmit: 60,
    batch: 60,
    release: 9,
    cold: [5, 5, 2, 0, 0, 0, 0, 0, 0, 0, 1, 4],
    usual: Recording { interval: 10, starting: 1, span: :always },
    studies: [
      Recording { interval: 14, starting: 0, span: :yearly(:day(340), :day(70)) },
      Recording { interval: 2, starting: 6, span: :once(150, 30) },
      Recording { interval: 4, starting: 23, span: :yearly(:day(160), :day(190)) },
    ],
  }
}

test "so does that of a long-lived collar, whenever it starts" {
  collar = long_lived(each(0, 58, 200, 364))
  expected = model(collar) else panic("this collar has a safe date")
  expect expected.size > 23
  expect program(collar) == expected
}

test "and with a season that begins or ends on Feb 29, in a leap year and a common one" {
  other: Edge = each(:leap_day, :day(58), :day(59), :month(2), :month(11))
  span: Span = each(:yearly(:leap_day, other), :yearly(other, :leap_day))
  study = Recording { interval: 13, starting: 5, span, longer_by: 7, later_by: 59 }
  collar = Collar { ..long_lived(0), studies: [study, none, none] }
  expect program(collar) == model(collar)
}

test "and with a note of each kind" {
  spans: [Span; 3] = [:once(0, 9), :once(10, 364), :once(364, 0)]
  var collar = Collar { ..long_lived(10), battery: 40 }
  for index, span in spans {
    collar.studies[index] = Recording { interval: 8, starting: 0, span }
  }

  expected = model(collar) else panic("this collar has a safe date")
  expect expected.count(line => line.starts_with("Note:")) == 3
  expect program(collar) == expected
}
