import ./collars { Collar, calendar, plan_lines }
import ./helpers { date, hour, period, repeating, yearly }
import ./units { one_mah }

const required_lines: List<Text> = [
  "start 2027-02-10",
  "battery 19 Ah",
  "reserve 15%",
  "draw 250 uA",
  "position 32 mA for 45 s",
  "transmit 360 mA for 20 s after 8 positions",
  "schedule test every 4 h",
]

// Parses the required lines, but for the one that begins with `without`, and then `extra`.
fn parse_with(extra: Str, without: Str = "#") -> Plan {
  parse(required_lines.filter(line => not line.starts_with(without)).join("\n") + "\n" + extra)
}

fn complaint(extra: Str, without: Str = "#") -> (Int?, Text) {
  _ = parse_with(extra, without) catch invalid { return (invalid.line, invalid.message) }
  (none, "none")
}

test "every setting is read" {
  expect parse_with("release 1 A for 3.6 s\ncold Dec to Feb 25%\ncold March 7.5 %") == Plan {
    start: date("2027-02-10"),
    capacity: 19_000 * one_mah,
    reserve: :share(1500),
    daily_draw: 6 * one_mah,
    position: one_mah * 4 / 10,
    transmission: 2 * one_mah,
    batch_size: 8,
    release: one_mah,
    cold: [2500, 2500, 750, 0, 0, 0, 0, 0, 0, 0, 0, 2500],
    schedules: [Schedule { ..repeating(4 * hour), line: 7 }],
  }
}

test "order, comments, blank lines and a Windows editor make no difference" {
  text = "\u{feff}# Tik i Värmland\r\n\r\n" + required_lines.reversed().join("  # why\r\n \r\n")
  expect parse(text)
    == Plan { ..parse_with(""), schedules: [Schedule { ..repeating(4 * hour), line: 3 }] }
}

test "a comment can't swallow what looks like the next line" {
  mark = each("\r", "\u{b}", "\u{c}", "\u{85}", "\u{2028}", "\u{2029}")
  expect complaint("draw 1 mA # beacon{mark}schedule study every 1 h")
    == (8, "an unusual line break makes the next line part of this comment: type the break again")
  expect complaint("draw 1 mA{mark}schedule study every 1 h").0 == 8
  expect parse_with("# nothing follows{mark} \r\n") == parse_with("")
}

test "draws add up" {
  extra = each(
    "draw 125 uA",
    "draw 6 mA for 30 min a day",
    "draw 3 mAh a day",
    "draw 125 uA for 1 d a day",
  )
  expect parse_with(extra).daily_draw == 9 * one_mah
}

test "the reserve is a charge, or a share of the battery" {
  expect parse_with(each("reserve 1.9 Ah", "reserve 10 %"), "reserve").reserve_charge()
    == 1900 * one_mah
  expect parse_with("reserve 1.9 Ah", "reserve").reserve == :fixed(1900 * one_mah)
  expect parse_with("").reserve_charge() == 2850 * one_mah
  expect parse_with("reserve 100%", "reserve").reserve_charge() == 19_000 * one_mah
}

test "a reserve that's more than the battery is reported at the later of their lines" {
  too_much = "the reserve is more than the battery holds"
  expect complaint(each("reserve 100.01%", "reserve 19001 mAh"), "reserve") == (7, too_much)
  expect parse("reserve 2 Ah\n\nbattery 1 Ah\ndraw 1 mA") fails InvalidPlan { line: some(3), .. }
}

test "a plan may have one needed date" {
  expect parse_with("").need is none
  need = each("2027-02-10", "9999-12-31")
  expect parse_with("need {need}").need == date(need)
  expect complaint("need {need}\nneed {need}") == (9, "the needed date is given twice")
  expect complaint("need 2027-02-29")
    == (8, `expected a real date, written like 2027-02-10, but found "2027-02-29"`)
}

test "a needed date before the start is reported at the later of their lines" {
  too_early = "the needed date, 2027-02-09, is before the start, 2027-02-10"
  expect complaint("need 2027-02-09") == (8, too_early)
  expect complaint("need 2027-02-09\n\nstart 2027-02-10\ndraw 1 mA", "start") == (9, too_early)
}

test "a plan may have one fetch season" {
  expect parse_with("").fetch is :always
  expect parse_with("fetch from May to Sep").fetch == yearly((5, 1), (9, 31))
  expect parse_with("fetch from Nov 15 to Mar 1").fetch == yearly((11, 15), (3, 1))
  expect parse_with("fetch from 2028-06-01 to 2028-08-31").fetch
    == period("2028-06-01", "2028-08-31")
  expect complaint("fetch from Jan to Dec\nfetch from Jan to Dec")
    == (9, "the fetch season is given twice")
}

test "a fetch season has the same mistakes as a schedule's, and no starting time" {
  season = each("", "May", "Feb 30 to Mar", "Jun 1 to 2027-07-01", "2027-06-02 to 2027-06-01")
  expect complaint("fetch from {season}").0 == 8
  expect complaint("fetch from {season}") == complaint("schedule a every 1 h from {season}")
  expect complaint("fetch") == (8, `expected "from", but found the end of the line`)
  expect complaint("fetch May to Sep") == (8, `expected "from", but found "May"`)
  expect complaint("fetch from May to Sep starting 06:00")
    == (8, `expected the end of the line, but found "starting"`)
}

test "a needed date outside the fetch season is reported at the later of their lines" {
  fetch = each("fetch from May to Sep", "fetch from 2028-05-01 to 2028-09-30")
  inside = each("2028-05-01", "2028-09-30")
  expect parse_with("{fetch}\nneed {inside}").need == date(inside)

  outside = each("2028-04-30", "2028-10-01")
  message = "the needed date, {outside}, is outside the fetch season"
  expect complaint("{fetch}\nneed {outside}\ndraw 1 mA") == (9, message)
  expect complaint("need {outside}\n\n{fetch}\nstart 2027-02-10", "start") == (9, message)
}

test "a share of the battery is taken of all of it, and rounded up" {
  plan = required_lines.join("\n").replace("19 Ah", "1.099999999999 C")
  expect parse(plan).reserve_charge() == 165_000_000_000
  expect parse(plan.replace("15%", "100%")).reserve_charge() == 1_099_999_999_999
}

test "every schedule is kept, to the second, in order and with its line" {
  extra = "schedule test every 1 s starting 23:59:59\nschedule test every 4 h"
  expect parse_with(extra).schedules == [
    Schedule { ..repeating(4 * hour), line: 7 },
    Schedule { ..repeating(1, 86_399), line: 8 },
    Schedule { ..repeating(4 * hour), line: 9 },
  ]
}

test "each required line is missed" {
  keyword = each(required_lines).cut(' ').0
  expect complaint("", keyword) == (none, "the plan has no \"{keyword}\" line")
}

test "a setting that's given twice is refused" {
  line = each(
    "start 2027-02-10",
    "battery 1 Ah",
    "reserve 1%",
    "position 1 C",
    "transmit 1 C after 1 position",
  )
  (number, message) = complaint(line)
  expect number == 8 and message.ends_with("is given twice")
  expect complaint("release 1 C\nrelease 1 C") == (9, "the cost of the release is given twice")
  expect complaint("cold Nov to Jan 5%\n\ncold Jan 9%")
    == (10, "the penalty for January is given twice")
}

test "the first mistake is the one that's reported, and blank lines and comments are counted" {
  expect complaint("\r\n# a note\r\ncold Jan\r\ncold Feb").0 == 10
}

test "a penalty covers its months, over New Year too" {
  expect parse_with("cold Jul to Jun 1%").cold == [100; 12]
  expect parse_with("cold Dec to Dec 1%").cold == [0, 0, 0, 0, 0, 0, 0, 0, 0, 0, 0, 100]
}

test "a mistake is reported with its line" {
  settings =
    "start, battery, reserve, draw, position, transmit, release, cold, schedule, need, fetch"
  expect complaint("shedule a every 1 h")
    == (8, "expected a setting ({settings}), but found \"shedule\"")
  expect complaint("cold Jan 5% Feb 5%") == (8, `expected the end of the line, but found "Feb"`)
  expect complaint("cold Jan 5") == (8, "expected a unit (%), but found the end of the line")
  expect complaint("draw 1 mAh") == (8, `expected "a", but found the end of the line`)
  expect complaint("draw 1 mA for 25 h a day") == (8, "a day has only 24 h")
  expect complaint("draw 100 A\ndraw 100 A") == (9, "the draws add up to too large a charge")
  expect complaint("transmit 1 C after 0 positions", "transmit")
    == (7, `expected a number of positions, from 1 up, but found "0"`)
  expect complaint("battery 19 A", "battery").0 == 7
}

// The forecast is printed to 0.1 mAh, which would hide a small error in any of these.
test "every amount is read exactly, however it's written" (collar: Collar, style: u32) {
  plan = parse(plan_lines(collar, style).join("\n"))
  expect plan == Plan {
    ..plan,
    start: calendar(collar.start),
    capacity: collar.capacity(),
    daily_draw: collar.daily_draw(),
    position: collar.position_load().charge(),
    transmission: collar.transmit_load().charge(),
    batch_size: collar.batch + 1,
    release: collar.release_load().charge(),
  }

  expect plan.reserve_charge() == collar.reserve_charge()
  for month in 1..=12 { expect plan.penalty_in(month) == collar.penalty(month) }
  expect plan.schedules.map(schedule => (Int(schedule.interval), Int(schedule.starting)))
    == collar.recordings().map(recording => (recording.seconds_apart(), recording.first_second()))
}

fn line_at_fault(lines: [Text], at: Int, replacement: Str) -> Int? {
  var spoiled = copy lines
  spoiled[at] = replacement
  _ = parse(spoiled.join("\n")) catch invalid { return invalid.line }
  none
}

test "a wrong word anywhere is reported with its line" (collar: Collar, style: u32, place: u8) {
  lines = plan_lines(collar, style)
  at = Int(place) % lines.size
  expect line_at_fault(lines, at, "{lines[at]} ?") == at + 1

  words = lines[at].words().map(word => Text(word))
  for index, _ in words {
    if words[0] == "schedule" and index == 1 { continue }  // Any word will do for a name.
    var spoiled = copy words
    spoiled[index].add("?")
    expect line_at_fault(lines, at, spoiled.join(" ")) == at + 1
  }
}
