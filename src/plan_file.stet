// Reads a plan from its text, which has one setting on each line. README.md describes them.
import time { Date }
import ./plan { BatchSize, Plan }
import ./reserve { Reserve }
import ./schedule { Schedule }
import ./schedule_line { read_schedule }
import ./season { Season }
import ./season_phrase { read_season }
import ./units { Charge, Percent, one_day }
import ./words { Mistake, Words, checked_charge }

// `line` is none if the mistake is that a line is missing.
pub data InvalidPlan { line: Int?, message: Text }

type Setting =
  | start
  | battery
  | reserve
  | draw
  | position
  | transmit
  | release
  | cold
  | schedule
  | need
  | fetch

type Draft {
  start: Date? = none,
  capacity: Charge? = none,
  reserve: Reserve? = none,
  daily_draw: Charge? = none,
  position: Charge? = none,
  transmit: (Charge, BatchSize)? = none,
  release: Charge? = none,
  cold: [Percent?; 12] = [none; 12],
  schedules: List<Schedule> = [],
  need: Date? = none,
  fetch: Season? = none,
}

pub fn parse(text: Str) -> Plan {
  // The lines are read in order, none is left out, and the first mistake is reported with its line.
  spec lines = text.trim_prefix("\u{feff}").lines()
  claim before Draft.add_line(_, line, number) {
    lines.get(Draft.add_line.calls.size) == some(line)
      and number == Draft.add_line.calls.size + 1
      and not Draft.add_line failed _
  }

  claim if succeeds {
    Draft.add_line.calls.size == lines.size and Draft.add_line never failed
  }

  claim if fails InvalidPlan(invalid) {
    if Draft.add_line failed _ {
      invalid.line is some(line) and line == Draft.add_line.calls.size
    }
  }

  // Any other refusal is for a line that's missing.
  claim if fails { Draft.add_line failed _ or missing called }

  // Nothing but its lines changes the draft, and it ends with all that each of them put in it.
  claim before Draft.add_line(so_far, _, _) { so_far.is_as_read() }
  claim before Draft.finish(whole) {
    whole.is_as_read() and every Draft.add_line(so_far, _, _) returned _ { whole.keeps(so_far) }
  }

  // The plan is the finished draft, unchanged.
  claim if succeeds {
    any Draft.finish(_) returned finished { finished == result }
  }

  // The battery has room for the reserve.
  claim if succeeds { result.reserve_asked_for() <= result.capacity }

  // A needed date is never before the start, or outside the fetch season.
  claim if succeeds {
    if result.need is some(need) { result.start <= need and result.fetch.includes(need) }
  }

  // A fetch season that's read is the plan's, and with none the collar can always be fetched.
  claim if succeeds {
    every read_fetch returned season { result.fetch == season }
  }

  claim if succeeds and read_fetch never called { result.fetch is :always }

  // Every schedule and every draw that's read is in the plan.
  claim if succeeds {
    every read_schedule returned schedule { result.schedules.has(schedule) }
  }

  claim if succeeds { result.schedules.size == read_schedule.calls.size }
  claim if succeeds {
    result.daily_draw == read_daily_draw.calls.sum(call => call.result else 0)
  }

  var draft = Draft {}
  for index, line in text.trim_prefix("\u{feff}").lines() {
    invariant (draft.daily_draw else 0) == read_daily_draw.calls.sum(call => call.result else 0)
    invariant draft.has_room_for_reserve() and not draft.is_needed_too_early()
    invariant not draft.is_needed_out_of_season()
    invariant every read_fetch returned season { draft.fetch == some(season) }

    draft.add_line(line, index + 1) catch mistake {
      fail InvalidPlan { line: index + 1, message: mistake.message }
    }
  }

  draft.finish() catch mistake { fail InvalidPlan { line: none, message: mistake.message } }
}

fn Draft.add_line(edit self, line: Str, number: Int) {
  claim @keeps(old self)

  // A line with any words is only accepted once it's been read to its end.
  claim if succeeds {
    any Words.new(text) returned words {
      text == line and (words.is_finished() or Words.finish returned _)
    }
  }

  check_comment(line)
  var words = Words(line)
  if words.is_finished() { return }

  @read_setting(edit words, number)
  words.finish()
  @check_between_settings()
}

fn Draft.read_setting(edit self, edit words: Words, line_number: Int) {
  setting = words.accept_as(word => Setting.from_name(word))
    else fail words.expected("a setting ({Setting.all.map(known => known.name).join(", ")})")
  match setting {
    :start => set_once(edit @start, words.date(), "the start")
    :battery => set_once(edit @capacity, words.quantity([:charge]).amount, "the battery")
    :reserve => set_once(edit @reserve, read_reserve(edit words), "the reserve")
    :draw => @add_draw(read_daily_draw(edit words))
    :position => set_once(edit @position, words.cost(), "the cost of a position")
    :transmit => set_once(edit @transmit, read_transmit(edit words), "the cost of a transmission")
    :release => set_once(edit @release, words.cost(), "the cost of the release")
    :cold => @read_cold(edit words)
    :schedule => @schedules.push(read_schedule(edit words, line_number))
    :need => set_once(edit @need, words.date(), "the needed date")
    :fetch => set_once(edit @fetch, read_fetch(edit words), "the fetch season")
  }
}

// This runs after every line, so that two settings that clash are reported at the later one.
fn Draft.check_between_settings(self) {
  if @reserve is some(reserve) and @capacity is some(capacity) and not reserve.fits_in(capacity) {
    fail Mistake { message: "the reserve is more than the battery holds" }
  }

  if @need is some(need) and @start is some(start) and need < start {
    fail Mistake { message: "the needed date, {need}, is before the start, {start}" }
  }

  if @need is some(need) and @fetch is some(fetch) and not fetch.has(need) {
    fail Mistake { message: "the needed date, {need}, is outside the fetch season" }
  }
}

// Some editors show these as line breaks, and pasted text may have them.
const other_line_breaks: List<Text> = ["\r", "\u{b}", "\u{c}", "\u{85}", "\u{2028}", "\u{2029}"]

// Refuses a comment that goes on past one of those. A schedule or a draw there would go unpaid.
fn check_comment(line: Str) {
  comment = line.cut('#').1 else return
  if other_line_breaks.any(mark => comment.cut_text(mark).1 is some(rest) and not rest.is_blank()) {
    fail Mistake {
      message: "an unusual line break makes the next line part of this comment: type the break again",
    }
  }
}

// Whether it's just as a line left it, or is still empty if no line has been read.
spec fn Draft.is_as_read(self) -> Bool {
  (Draft.add_line never called and self == Draft {})
    or any Draft.add_line(left, _, _) returned _ { self == left }
}

spec fn Draft.keeps(self, earlier: Draft) -> Bool {
  (earlier.start is none or @start == earlier.start)
    and (earlier.capacity is none or @capacity == earlier.capacity)
    and (earlier.reserve is none or @reserve == earlier.reserve)
    and (earlier.position is none or @position == earlier.position)
    and (earlier.transmit is none or @transmit == earlier.transmit)
    and (earlier.release is none or @release == earlier.release)
    and (earlier.need is none or @need == earlier.need)
    and (earlier.fetch is none or @fetch == earlier.fetch)
    and (@daily_draw else 0) >= (earlier.daily_draw else 0)
    and earlier.schedules.is_prefix_of(@schedules)
    and every month in 0..12 {
      earlier.cold[month] is none or @cold[month] == earlier.cold[month]
    }
}

fn set_once<T>(edit slot: T?, take value: T, what: Str) {
  if slot is not none { fail Mistake { message: "{what} is given twice" } }
  slot = value
}

// Reads "2 Ah" or "15%".
fn read_reserve(edit words: Words) -> Reserve {
  // The amount is kept as it was read, and is a share just if it's a percentage.
  claim if succeeds {
    any Words.quantity(_, _) returned written {
      match result {
        :fixed(charge) => written.dimension is :charge and charge == written.amount
        :share(share) => written.dimension is :percentage and share == written.amount
      }
    }
  }

  written = words.quantity([:charge, :percentage])
  if written.dimension is :percentage {
    :share(Percent(written.amount))
  } else {
    :fixed(written.amount)
  }
}

// Reads "45 uA", "12 mA for 30 min a day" or "6 mAh a day".
fn read_daily_draw(edit words: Words) -> Charge {
  first = words.quantity([:current, :charge])
  if first.dimension is :current and words.is_finished() {
    return checked_charge(first.amount, one_day)
  }

  var charge = first.amount
  if first.dimension is :current {
    words.keyword("for")
    duration = words.quantity([:time]).amount
    if duration > one_day { fail Mistake { message: "a day has only 24 h" } }
    charge = checked_charge(first.amount, duration)
  }

  words.keyword("a")
  words.keyword("day")
  charge
}

fn Draft.add_draw(edit self, charge: Charge) {
  @daily_draw = charge.checked_add(@daily_draw else 0)
    else fail Mistake { message: "the draws add up to too large a charge" }
}

// Reads "350 mA for 20 s after 8 positions".
fn read_transmit(edit words: Words) -> (Charge, BatchSize) {
  cost = words.cost()
  words.keyword("after")
  batch_size = words.accept_as(word => BatchSize.of(try word.parse_digits(10)))
    else fail words.expected("a number of positions, from 1 up")
  if not words.accept("position") { words.keyword("positions") }
  (cost, batch_size)
}

// Reads "from May to Sep" or "from 2028-06-01 to 2028-08-31".
fn read_fetch(edit words: Words) -> Season {
  words.keyword("from")
  read_season(edit words)
}

// Reads "Nov 10%" or "Dec to Feb 25%".
fn Draft.read_cold(edit self, edit words: Words) {
  first = words.month()
  last = if words.accept("to") { words.month() } else { first }
  @set_cold(first, last, Percent(words.quantity([:percentage]).amount))
}

spec fn is_between(month: Int, first: Int, last: Int) -> Bool {
  if first <= last { first <= month <= last } else { month >= first or month <= last }
}

fn Draft.set_cold(edit self, first: time.Month, last: time.Month, penalty: Percent) {
  // Just the months that are named get the penalty, and none loses one that it had.
  claim if succeeds {
    every month in 1..=12 {
      @cold[month - 1]
        == if is_between(month, first, last) { some(penalty) } else { (old @cold)[month - 1] }
    }
  }

  claim every month in 0..12 {
    (old @cold)[month] is none or @cold[month] == (old @cold)[month]
  }

  for months_on in 0..(last - first).floor_mod(12) + 1 {
    invariant every month in 0..12 {
      if (month + 1 - first).floor_mod(12) < months_on {
        @cold[month] == some(penalty) and (old @cold)[month] is none
      } else {
        @cold[month] == (old @cold)[month]
      }
    }

    index = (first - 1 + months_on) % 12
    set_once(edit @cold[index], penalty, "the penalty for {time.month_names[index]}")
  }
}

spec fn Draft.is_complete(self) -> Bool {
  @start is not none
    and @daily_draw is not none
    and @position is not none
    and @transmit is not none
    and @schedules.size > 0
    and @capacity is not none
    and @reserve is not none
}

spec fn Draft.has_room_for_reserve(self) -> Bool {
  reserve = @reserve else return true
  capacity = @capacity else return true
  reserve.asked_of(capacity) <= capacity
}

spec fn Draft.is_needed_too_early(self) -> Bool {
  @need is some(need) and @start is some(start) and need < start
}

spec fn Draft.is_needed_out_of_season(self) -> Bool {
  @need is some(need) and @fetch is some(fetch) and not fetch.includes(need)
}

// A missing cost would make the battery look better than it is, so none of these has a default.
fn missing(setting: Setting) -> Mistake {
  Mistake { message: "the plan has no \"{setting.name}\" line" }
}

fn Draft.finish(self) -> Plan {
  // The plan has all that was read, just as it was read.
  claim if succeeds {
    @start == some(result.start)
      and @capacity == some(result.capacity)
      and @reserve == some(result.reserve)
      and @daily_draw == some(result.daily_draw)
      and @position == some(result.position)
      and @transmit == some((result.transmission, result.batch_size))
      and result.release == (@release else 0)
      and result.schedules == @schedules
      and result.need == @need
      and result.fetch == (@fetch else :always)
  }

  claim if succeeds {
    every month in 0..12 { result.cold[month] == (@cold[month] else 0) }
  }

  claim succeeds == @is_complete()

  start = @start else fail missing(:start)
  capacity = @capacity else fail missing(:battery)
  reserve = @reserve else fail missing(:reserve)
  daily_draw = @daily_draw else fail missing(:draw)
  position = @position else fail missing(:position)
  (transmission, batch_size) = @transmit else fail missing(:transmit)
  if @schedules.is_empty() { fail missing(:schedule) }

  var cold: [Percent; 12] = [0; 12]
  for index, penalty in @cold { cold[index] = penalty else 0 }

  Plan {
    start,
    capacity,
    reserve,
    daily_draw,
    position,
    transmission,
    batch_size,
    release: @release else 0,
    cold,
    schedules: @schedules,
    need: @need,
    fetch: @fetch else :always,
  }
}
