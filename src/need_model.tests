// Compares the verdict on a needed date, from a plan's text to the printed lines, with a slow
// model. The model lives through the whole of each changed collar, and shares no code with the
// program.
import ./collars { Collar, Span, calendar, mah, plan_lines }
import ./model { can_fetch, down, fate, in_the_cold, long_lived, positions_by_day, tenths, up }
import ./need
import ./plan_file
import ./release
import ./report/needed_date

// No collar here lasts to this day, even with a battery that takes it to the last needed one.
const horizon = 1090
const last_needed_day = 1040

// What a change can alter, and the fetch season. `asked` has each day's positions.
data Setup { capacity: Int, reserve: Int, batch: Int, asked: Map<Int, Int>, fetch: Span }

fn as_planned(collar: Collar, fetch: Span = :always) -> Setup {
  Setup {
    capacity: collar.capacity(),
    reserve: collar.reserve_charge(),
    batch: collar.batch + 1,
    asked: positions_by_day(collar, collar.intervals()),
    fetch,
  }
}

// For each day, the charge over the reserve if the collar drops off then.
fn spare_by_day(collar: Collar, setup: Setup) -> Map<Int, Int> {
  var spare = Map<Int, Int>(), left = setup.capacity, unsent = 0
  for day in Int(collar.start)..horizon {
    positions = setup.asked.get(day) else 0
    var drawn = collar.daily_draw() + positions * collar.position_load().charge()
    unsent += positions
    while unsent >= setup.batch {
      drawn += collar.transmit_load().charge()
      unsent -= setup.batch
    }

    penalty = collar.penalty(calendar(day).month)
    left -= in_the_cold(drawn, penalty)
    spare[day] = left - in_the_cold(collar.release_load().charge(), penalty) - setup.reserve
  }

  spare
}

fn latest_day(spare: Map<Int, Int>) -> Int? { spare.keys().filter(day => spare[day] >= 0).max() }

// The rest of a row, if this choice makes the day safe.
fn offer(collar: Collar, setup: Setup, day: Int, choice: Str) -> Text? {
  spare = spare_by_day(collar, setup)
  if spare[day] < 0 { return none }
  latest = try spare.keys()
    .last_where(later => spare[later] >= 0 and can_fetch(collar, setup.fetch, later))
  "{choice}, latest date {calendar(latest)}"
}

// A larger battery is never worse, so this halves the range until one size is left.
fn battery_row(collar: Collar, planned: Setup, day: Int) -> Text? {
  var too_small = 0, enough = 25_000_000, row: Text? = none
  while enough - too_small > 1 {
    size = (too_small + enough) / 2
    capacity = size * (mah / 10)
    reserve = if collar.has_fixed_reserve { planned.reserve } else { collar.share_of(capacity) }
    if offer(collar, Setup { ..planned, capacity, reserve }, day, "{tenths(size)} mAh")
        is some(found) {
      enough = size
      row = found
    } else {
      too_small = size
    }
  }

  row
}

fn transmit_row(collar: Collar, planned: Setup, day: Int) -> Text? {
  for batch in planned.batch + 1..=50 {
    if offer(collar, Setup { ..planned, batch }, day, "after {batch} positions") is some(row) {
      return row
    }
  }

  none
}

fn schedule_row(collar: Collar, planned: Setup, day: Int, at: Int) -> Text? {
  minutes = [1, 2, 5, 10, 15, 20, 30].map(count => ("every {count} min", 60 * count))
  hours = [1, 2, 3, 4, 6, 8, 12, 24].map(count => ("every {count} h", 3600 * count))
  for (choice, seconds) in minutes + hours {
    var intervals = collar.intervals()
    if seconds <= intervals[at] { continue }
    intervals[at] = seconds
    setup = Setup { ..planned, asked: positions_by_day(collar, intervals) }
    if offer(collar, setup, day, choice) is some(row) { return row }
  }

  none
}

fn all_schedules_row(collar: Collar, planned: Setup, day: Int) -> Text? {
  for factor in 2..=12 {
    intervals = collar.intervals().map(seconds => seconds * factor)
    setup = Setup { ..planned, asked: positions_by_day(collar, intervals) }
    if offer(collar, setup, day, "intervals times {factor}") is some(row) { return row }
  }

  none
}

fn notes(collar: Collar, day: Int) -> List<Text> {
  var found = List<Text>()
  for index, recording in collar.recordings() {
    remark = match fate(collar, recording.span, day) {
      :whole | :over(_) => continue
      :never_runs(first) => "misses schedule s{index}, which begins on {first}"
      :interrupted(last) => "cuts schedule s{index} short, as it would run to {last}"
    }

    found.push("Note: the needed date {remark}")
  }

  found
}

fn model(collar: Collar, lines: [Text], day: Int, fetch: Span = :always) -> List<Text> {
  planned = as_planned(collar, fetch)
  spare = spare_by_day(collar, planned)[day]
  if spare >= 0 {
    return ["Needed date: {calendar(day)}, safe with {down(spare)} mAh to spare"]
      + notes(collar, day)
  }

  transmit = transmit_row(collar, planned, day)
  var rows: List<(Text, Text?)> = [
    ("battery", battery_row(collar, planned, day)),
    ("transmit", transmit),
  ]

  for index, line in lines {
    if not line.starts_with("schedule") { continue }
    at = rows.size - 2
    rows.push(("s{at} (line {index + 1})", schedule_row(collar, planned, day, at)))
  }

  if collar.recordings().size > 1 {
    rows.push(("all schedules", all_schedules_row(collar, planned, day)))
  }

  var advice = rows.map(((subject, row)) => "  {subject}: {row else "not enough"}")
  if transmit is not none {
    advice.push("Note: the transmit row assumes that a longer message costs no more")
  }

  ["Needed date: {calendar(day)}, short by {up(-spare)} mAh", "One change at a time:"]
    + advice
    + notes(collar, day)
}

fn program(lines: [Text]) -> List<Text> {
  plan = plan_file.parse(lines.join("\n"))
  verdict = need.check(plan) else panic("these plans have a needed date")
  needed_date.report(plan, verdict).lines().map(line => Text(line))
}

// The needed date is up to 20 days before the latest safe one, or up to 200 after it. Generated
// numbers lean toward 0, so that stands for the first day that's short.
type Overshoot = Int where -21 <= it < 200

fn needed_day(collar: Collar, overshoot: Overshoot) -> Int {
  latest = latest_day(spare_by_day(collar, as_planned(collar))) else Int(collar.start)
  (latest + 1 + overshoot).clamp(collar.start, last_needed_day)
}

test "the verdict and the changes match a slow model" (
  collar: Collar,
  style: u32,
  overshoot: Overshoot,
) {
  set_time_limit(120s)
  day = needed_day(collar, overshoot)
  lines = plan_lines(collar, style) + ["need {calendar(day)}"]
  expect program(lines) == model(collar, lines, day)
}

test "a long-lived collar's verdict and changes match the model, however short it falls" {
  set_time_limit(120s)
  collar = Collar {
    ..long_lived(200),
    batch: 6,
    position: 40,
    has_fixed_reserve: each(false, true),
  }

  day = needed_day(collar, each(-1, 0, 9, 60))
  lines = plan_lines(collar, 0) + ["need {calendar(day)}"]
  expect program(lines) == model(collar, lines, day)
}

// Edits the plan's text as a researcher would, going only by the row's words.
fn written_in(lines: [Text], subject: Str, choice: Str, intervals: [Int]) -> List<Text> {
  lines.map(line => {
    words = line.words().list()
    if words[0] == subject and subject == "battery" { return "battery {choice}" }
    if words[0] == subject { return line.cut_text("after").0 + choice }
    if words[0] != "schedule" { return Text(line) }

    rest = line[line.find_bytes(" from") else line.find_bytes(" starting") else line.size..]
    if subject.starts_with("{words[1]} ") { return "schedule {words[1]} {choice}{rest}" }
    factor = choice.strip_prefix("intervals times ")?.to_int() else return Text(line)
    own = intervals[words[1][1..].to_int() else panic("a schedule is named by its number")]
    "schedule {words[1]} every {own * factor} s{rest}"
  })
}

fn check_written_in(collar: Collar, lines: [Text]) {
  for row in program(lines) {
    (change, some(shown)) = row.cut_text(", latest date ") else continue
    (subject, choice) = change.trim().cut_text(": ")
    edited = written_in(lines, subject, choice else "", collar.intervals())
    expect program(edited)[0].contains(", safe with ")
    :found(latest) = release.choose(plan_file.parse(edited.join("\n"))) else panic("a date is safe")
    expect "{latest.date}" == shown
  }
}

test "a change that's written in as printed makes the date safe, and gives the date shown" (
  collar: Collar,
  style: u32,
  overshoot: Overshoot,
) {
  set_time_limit(120s)
  check_written_in(
    collar,
    plan_lines(collar, style) + ["need {calendar(needed_day(collar, overshoot))}"],
  )
}

test "with a fetch season, the changes match the model, and give the date shown" (
  collar: Collar,
  style: u32,
  overshoot: Overshoot,
  fetch: Span,
) {
  set_time_limit(120s)

  // It's the season's first day from the one that was drawn, or else its last before that.
  drawn = needed_day(collar, overshoot)
  var day = drawn
  for other in Int(collar.start)..=last_needed_day {
    if not can_fetch(collar, fetch, other) { continue }
    day = other
    if other >= drawn { break }
  }

  lines = plan_lines(collar, style, fetch) + ["need {calendar(day)}"]
  if can_fetch(collar, fetch, day) {
    expect program(lines) == model(collar, lines, day, fetch)
    check_written_in(collar, lines)
  } else {
    expect program(lines) fails plan_file.InvalidPlan { .. }
  }
}
