// Compares the whole forecast, from a plan's text to the printed lines, with a slow model. The
// model lives through the collar's life a position at a time, and shares no code with the program.
import time { Date }
import ./collars {
  Collar, DayOfYear, Edge, Recording, Span, calendar, exact_decimal, mah, plan_lines,
}
import ./plan_file
import ./release
import ./report/forecast

// The first and last days of each run of a schedule, or of the fetch season.
fn runs(collar: Collar, span: Span) -> List<(Int, Int)> {
  match span {
    :always => [(collar.start, 1100)]
    :once(from, length) => [(from, from + length)]
    :yearly(from, to) => {
      is_over_new_year = days_of(to, 2028).1 < days_of(from, 2028).0
      [2026, 2027, 2028, 2029].map(
        year => (
          days_of(from, year).0,
          days_of(to, if is_over_new_year { year + 1 } else { year }).1,
        )
      )
    }
  }
}

pub fn can_fetch(collar: Collar, fetch: Span, day: Int) -> Bool {
  runs(collar, fetch).any(((first, last)) => first <= day <= last)
}

// The days on which a season would begin and end in that year, if it did so at this edge.
fn days_of(edge: Edge, year: time.Year) -> (Int, Int) {
  match edge {
    :day(day) =>
      (day_number(Date { ..calendar(day), year }), day_number(Date { ..calendar(day), year }))
    :leap_day => (
      day_number(Date { year, month: 2, day: 28 }) + 1,
      day_number(Date { year, month: 3, day: 1 }) - 1,
    )
    :month(month) => {
      whole = time.YearMonth { year, month }
      (day_number(whole.first_day()), day_number(whole.last_day()))
    }
  }
}

fn day_number(date: Date) -> Int { time.days_between(calendar(0), date) }

// How many different instants are asked for on each day, with the schedules at these intervals.
pub fn positions_by_day(collar: Collar, intervals: [Int]) -> Map<Int, Int> {
  var asked = Set<Int>(), by_day = Map<Int, Int>()
  for at, recording in collar.recordings() {
    for (first, last) in runs(collar, recording.span) {
      var instant = first * 86_400 + recording.first_second()
      while instant < (last + 1) * 86_400 {
        if not asked.has(instant) { by_day.increment(instant.floor_div(86_400)) }
        _ = asked.add(instant)
        instant += intervals[at]
      }
    }
  }

  by_day
}

// What dropping off on that day does to a schedule.
pub type Fate = whole | over(Date) | never_runs(Date) | interrupted(Date)

pub fn fate(collar: Collar, span: Span, drop_off: Int) -> Fate {
  if span is :always { return :whole }
  var has_run = false
  for (first, last) in runs(collar, span) {
    if last < first or last < collar.start { continue }
    if first > drop_off {
      return if has_run { :whole } else { :never_runs(calendar(first)) }
    }

    if last > drop_off { return :interrupted(calendar(last)) }
    has_run = true
  }

  if span is :once(from, length) and not has_run { :over(calendar(from + length)) } else { :whole }
}

fn notes(collar: Collar, release_day: Int) -> List<Text> {
  var found = List<Text>()
  for index, recording in collar.recordings() {
    remark = match fate(collar, recording.span, release_day) {
      :whole => continue
      :over(last) => "ends on {last}, before the collar starts"
      :never_runs(first) => "begins on {first}, after the release date"
      :interrupted(last) => "is cut short, as it would run to {last}"
    }

    found.push("Note: schedule s{index} {remark}")
  }

  found
}

// A part of a picocoulomb costs a whole one.
pub fn in_the_cold(charge: Int, penalty: Int) -> Int {
  Int((i128(charge) * (10_000 + penalty) + 9999) / 10_000)
}

pub fn tenths(count: Int) -> Text { "{count / 10}.{count % 10}" }
pub fn down(charge: Int) -> Text { tenths(charge / (mah / 10)) }
pub fn up(charge: Int) -> Text { tenths(charge.ceil_div(mah / 10)) }

// A forecast's lines have single spaces.
type Answer = forecast(List<Text>) | cant_fetch(battery_alone: Date) | no_safe_date

fn model(collar: Collar, fetch: Span = :always) -> Answer {
  asked = positions_by_day(collar, collar.intervals())
  reserve = collar.reserve_charge()
  heading: List<Text> = [
    "Battery: {down(collar.capacity())} mAh on {calendar(collar.start)}, with a reserve of {down(reserve)} mAh",
    "Schedules counted: {List.filled_by(collar.recordings().size, at => "s{at}").join(", ")}",
    "",
    "Month Cold Positions Transmissions Used mAh Left mAh Over reserve mAh",
  ]

  var left = collar.capacity(), unsent = 0, all_positions = 0, all_sent = 0
  var rows = Map<Text, Text>(), positions = 0, sent = 0, used = 0
  var forecast: (Int, List<Text>)? = none, last_safe: Int? = none, day = Int(collar.start)
  while left >= reserve {
    today = calendar(day)
    if today.day == 1 {
      positions = 0
      sent = 0
      used = 0
    }

    penalty = collar.penalty(today.month)

    var drawn = collar.daily_draw()
    for _ in 0..(asked.get(day) else 0) {
      drawn += collar.position_load().charge()
      positions += 1
      all_positions += 1
      unsent += 1
      if unsent == collar.batch + 1 {
        drawn += collar.transmit_load().charge()
        sent += 1
        all_sent += 1
        unsent = 0
      }
    }

    used += in_the_cold(drawn, penalty)
    left -= in_the_cold(drawn, penalty)
    cold = if penalty == 0 {
      "-"
    } else {
      "+{exact_decimal(penalty, 100) else panic("hundredths end")}%"
    }

    month = "{today.year}-{Int(today.month).zero_pad(2)}"
    rows[month] = "{month} {cold} {positions} {sent} {up(used)} {down(left)} {down(left - reserve)}"

    drop_off = in_the_cold(collar.release_load().charge(), penalty)
    if left - drop_off >= reserve { last_safe = day }
    if left - drop_off >= reserve and can_fetch(collar, fetch, day) {
      lines = heading + rows.values() + [
        "",
        "Days: {day - collar.start + 1}",
        "Positions: {all_positions}, with {unsent} not yet sent at release",
        "Transmissions: {all_sent}",
        "Dropping off: uses {up(drop_off)} mAh, and leaves {down(left - drop_off)} mAh",
        "",
        "Latest safe release date: {today}",
      ]
      forecast = (day, lines)
    }

    day += 1
  }

  battery_alone = last_safe else return :no_safe_date
  (release_day, lines) = forecast else return :cant_fetch(calendar(battery_alone))
  moved: List<Text> = if release_day == battery_alone {
    []
  } else {
    [
      "Note: the battery alone would allow {calendar(battery_alone)}, but the collar can't be fetched then",
    ]
  }

  :forecast(lines + moved + notes(collar, release_day))
}

fn program(collar: Collar, style: u32 = 0, fetch: Span = :always) -> Answer {
  plan = plan_file.parse(plan_lines(collar, style, fetch).join("\n"))
  match release.choose(plan) {
    :found(latest) =>
      :forecast(forecast.report(plan, latest).lines().map(line => line.words().list().join(" ")))
    :out_of_season(battery_alone) => :cant_fetch(battery_alone)
    :never_safe => :no_safe_date
  }
}

test "the forecast matches a slow model, in any units" (collar: Collar, style: u32) {
  set_time_limit(120s)
  expect program(collar, style) == model(collar)
}

test "the forecast matches the model with a fetch season" (
  collar: Collar,
  style: u32,
  fetch: Span,
) {
  set_time_limit(120s)
  expect program(collar, style, fetch) == model(collar, fetch)
}

// This one is sure to see a season that runs over New Year, and a leap day.
pub fn long_lived(start: DayOfYear) -> Collar {
  Collar {
    start,
    battery: 0,
    reserve: 1,
    draw: 0,
    position: 2,
    transmit: 60,
    batch: 60,
    release: 9,
    cold: [5, 5, 2, 0, 0, 0, 0, 0, 0, 0, 1, 4],
    usual: Recording { interval: 10, starting: 1, span: :always },
    studies: [
      Recording { interval: 14, starting: 0, span: :yearly(:day(340), :day(70)) },
      Recording { interval: 2, starting: 6, span: :once(150, 30) },
      Recording { interval: 4, starting: 23, span: :yearly(:day(160), :day(190)) },
    ],
  }
}

test "a long-lived collar's forecast matches the model, whenever it starts" {
  collar = long_lived(each(0, 58, 200, 364))
  :forecast(expected) = model(collar) else panic("this collar has a safe date")
  expect expected.size > 23
  expect program(collar) == :forecast(expected)
}

test "a season that begins or ends on Feb 29 matches the model, in a leap year and a common one" {
  other: Edge = each(:leap_day, :day(58), :day(59), :month(2), :month(11))
  span: Span = each(:yearly(:leap_day, other), :yearly(other, :leap_day))
  study = Recording { interval: 13, starting: 5, span, longer_by: 7, later_by: 59 }
  collar = Collar { ..long_lived(0), studies: [study, none, none] }
  expect program(collar) == model(collar)
}

test "a forecast with each kind of note on a study matches the model" {
  spans: [Span; 3] = [:once(0, 9), :once(10, 364), :once(364, 0)]
  var collar = Collar { ..long_lived(10), battery: 40 }
  for index, span in spans {
    collar.studies[index] = Recording { interval: 8, starting: 0, span }
  }

  :forecast(expected) = model(collar) else panic("this collar has a safe date")
  expect expected.count(line => line.starts_with("Note:")) == 3
  expect program(collar) == :forecast(expected)
}

test "a fetch season of any month matches the model, though some are too cold to drop off in" {
  collar = Collar { ..long_lived(0), release: 60, cold: [5, 60, 60, 0, 0, 60, 0, 0, 0, 0, 60, 4] }
  edge: Edge = :month(each(1..=12))
  fetch: Span = each(:yearly(edge, edge), :yearly(edge, :leap_day))
  expect program(collar, 0, fetch) == model(collar, fetch)
}
