// Compares the whole forecast, from a plan's text to the printed lines, with a slow model. The
// model lives through the collar's life a position at a time, and shares no code with the program.
import time { Date }
import ./plan_file
import ./release
import ./report

type Small = Int where 0 <= it <= 60
type DayOfYear = Int where 0 <= it <= 364
type HalfHours = Int where 1 <= it <= 100
type StartingHour = Int where 0 <= it <= 23

type Span =
  | always
  | once(from: DayOfYear, length: DayOfYear)
  | yearly(from: DayOfYear, to: DayOfYear)

data Recording { interval: HalfHours, starting: StartingHour, span: Span }

// The draw and the battery keep every collar's life under two years. Generated numbers lean toward
// 0, so that stands for the largest battery.
data Collar {
  start: DayOfYear,
  battery: Small,
  reserve: Small,
  draw: Small,
  position: Small,
  transmit: Small,
  batch: Small,
  release: Small,
  cold: [Small; 12],
  usual: Recording,
  studies: [Recording?; 3],
}

fn Collar.battery_mah(self) -> Int { 2100 - 35 * @battery }
fn Collar.draw_microamps(self) -> Int { 125 + @draw }
fn Collar.recordings(self) -> List<Recording> { [@usual] + @studies.filter_map(study => study) }

// Day 0 is 2027-01-01, so the second year is a leap year.
fn calendar(day: Int) -> Date {
  Date { year: 2027, month: 1, day: 1 }.plus_days(day) else panic("the model stays near 2027")
}

fn month_and_day(day: Int) -> Text {
  "{time.month_names[calendar(day).month - 1]} {calendar(day).day}"
}

fn plan_text(collar: Collar) -> Text {
  var text = """
    start {calendar(collar.start)}
    battery {collar.battery_mah()} mAh
    reserve {collar.reserve}%
    draw 0.{collar.draw_microamps()} mA
    position {collar.position} mA for 0.25 min
    transmit {10 * collar.transmit} mC after {collar.batch + 1} positions
    release {collar.release} mAh

    """
  for index, penalty in collar.cold { text.add("cold {time.month_names[index]} {3 * penalty}%\n") }
  for recording in collar.recordings() {
    span = match recording.span {
      :always => ""
      :once(from, length) => "from {calendar(from)} to {calendar(from + length)}"
      :yearly(from, to) => "from {month_and_day(from)} to {month_and_day(to)}"
    }

    text.add(
      "schedule s every {30 * recording.interval} min {span} starting {recording.starting.zero_pad(2)}:00\n"
    )
  }

  text
}

// The first and last days of each run of a schedule.
fn runs(collar: Collar, span: Span) -> List<(Int, Int)> {
  match span {
    :always => [(collar.start, 1100)]
    :once(from, length) => [(from, from + length)]
    :yearly(from, to) => [2026, 2027, 2028, 2029].map(
      year => (day_in(year, from), day_in(if to < from { year + 1 } else { year }, to))
    )
  }
}

fn day_in(year: time.Year, day: Int) -> Int {
  time.days_between(calendar(0), Date { ..calendar(day), year })
}

// Every instant that's asked for, in half hours from day 0.
fn instants(collar: Collar) -> Set<Int> {
  var asked = Set<Int>()
  for recording in collar.recordings() {
    for (first, last) in runs(collar, recording.span) {
      var instant = first * 48 + recording.starting * 2
      while instant < (last + 1) * 48 {
        _ = asked.add(instant)
        instant += recording.interval
      }
    }
  }

  asked
}

// The model counts in hundredths of a microampere-second, in which every penalty is exact.
const mah = 360_000_000

fn tenths(count: Int) -> Text { "{count / 10}.{count % 10}" }
fn down(charge: Int) -> Text { tenths(charge * 10 / mah) }
fn up(charge: Int) -> Text { tenths((charge * 10).ceil_div(mah)) }

// Returns the forecast's lines with single spaces, or none if no date is safe.
fn model(collar: Collar) -> List<Text>? {
  asked = instants(collar)
  reserve = collar.battery_mah() * mah * collar.reserve / 100
  var left = collar.battery_mah() * mah, unsent = 0, all_positions = 0, all_sent = 0
  var rows = Map<Text, Text>(), positions = 0, sent = 0, used = 0
  var answer: List<Text>? = none, day = Int(collar.start)
  while left >= reserve {
    today = calendar(day)
    if today.day == 1 {
      positions = 0
      sent = 0
      used = 0
    }

    penalty = 3 * collar.cold[today.month - 1]

    var drawn = collar.draw_microamps() * 86_400
    for instant in day * 48..(day + 1) * 48 {
      if not asked.has(instant) { continue }
      drawn += collar.position * 15_000
      positions += 1
      all_positions += 1
      unsent += 1
      if unsent == collar.batch + 1 {
        drawn += collar.transmit * 10_000
        sent += 1
        all_sent += 1
        unsent = 0
      }
    }

    used += drawn * (100 + penalty)
    left -= drawn * (100 + penalty)
    cold = if penalty == 0 { "-" } else { "+{penalty}%" }
    month = "{today.year}-{Int(today.month).zero_pad(2)}"
    rows[month] = "{month} {cold} {positions} {sent} {up(used)} {down(left)} {down(left - reserve)}"

    drop_off = collar.release * 3_600_000 * (100 + penalty)
    if left - drop_off >= reserve {
      answer = rows.values() + [
        "Days: {day - collar.start + 1}",
        "Positions: {all_positions}, with {unsent} not yet sent at release",
        "Transmissions: {all_sent}",
        "Dropping off: uses {up(drop_off)} mAh, and leaves {down(left - drop_off)} mAh",
        "Latest safe release date: {today}",
      ]
    }

    day += 1
  }

  answer
}

fn program(collar: Collar) -> List<Text>? {
  plan = plan_file.parse(plan_text(collar))
  text = report.forecast(plan, try release.latest_safe(plan))
  text.lines()[3..]
    .filter(line => not line.is_empty() and not line.starts_with("Note:"))
    .map(line => line.words().list().join(" "))
}

test "the forecast matches a slow model" (collar: Collar) {
  set_time_limit(120s)
  expect program(collar) == model(collar)
}

// This one is sure to see a season that runs over New Year, and a leap day.
test "so does that of a long-lived collar, whenever it starts" {
  collar = Collar {
    start: each(0, 58, 200, 364),
    battery: 0,
    reserve: 1,
    draw: 0,
    position: 2,
    transmit: 60,
    batch: 60,
    release: 9,
    cold: [5, 5, 2, 0, 0, 0, 0, 0, 0, 0, 1, 4],
    usual: Recording { interval: 10, starting: 1, span: :always },
    studies: [
      Recording { interval: 14, starting: 0, span: :yearly(340, 70) },
      Recording { interval: 2, starting: 6, span: :once(150, 30) },
      Recording { interval: 4, starting: 23, span: :yearly(160, 190) },
    ],
  }

  expected = model(collar) else panic("this collar has a safe date")
  expect expected.size > 18
  expect program(collar) == expected
}
