// Collars for tests to generate, and the many ways to write each one's plan. Amounts are in
// nanoamperes, milliseconds, picocoulombs and hundredths of a percent.
import random
import time { Date }

pub type Small = Int where 0 <= it <= 60
pub type DayOfYear = Int where 0 <= it <= 364
pub type HalfHours = Int where 1 <= it <= 100
pub type StartingHour = Int where 0 <= it <= 23
pub type OddSeconds = Int where 0 <= it < 3600

// Either end of a yearly season. A month with no day is written as just its name.
pub type Edge = day(DayOfYear) | leap_day | month(time.Month)

pub type Span = always | once(from: DayOfYear, length: DayOfYear) | yearly(from: Edge, to: Edge)

// Schedules with no odd seconds often ask for the same instant.
pub data Recording {
  interval: HalfHours,
  starting: StartingHour,
  span: Span,
  longer_by: OddSeconds? = none,
  later_by: OddSeconds? = none,
}

pub fn Recording.seconds_apart(self) -> Int { 1800 * @interval + (@longer_by else 0) }
pub fn Recording.first_second(self) -> Int { 3600 * @starting + (@later_by else 0) }

// The draw and the battery keep every collar's life under two years. Generated numbers lean toward
// 0, so that stands for the largest battery.
pub data Collar {
  start: DayOfYear,
  battery: Small,
  reserve: Small,
  draw: Small,
  position: Small,
  transmit: Small,
  batch: Small,
  release: Small,
  cold: [Small; 12],
  usual: Recording,
  studies: [Recording?; 3],
  beacon: Small? = none,  // minutes a day
  has_fixed_reserve: Bool = false,
  odd: u16? = none,  // makes every amount uneven, down to its last digit
}

pub const mah = 3_600_000_000_000
const milliampere = 1_000_000

pub data Load { current: Int, duration: Int }

pub fn Load.charge(self) -> Int { @current * @duration }

fn Collar.odd_part(self, limit: Int) -> Int { Int(@odd else 0) * 2_654_435_761 % limit }

pub fn Collar.capacity(self) -> Int { (2100 - 35 * @battery) * mah + @odd_part(mah) }
fn Collar.reserve_share(self) -> Int { 100 * @reserve + @odd_part(100) }

pub fn Collar.share_of(self, capacity: Int) -> Int {
  Int((i128(capacity) * @reserve_share() + 9999) / 10_000)
}

pub fn Collar.reserve_charge(self) -> Int { @share_of(@capacity()) }

fn Collar.sleep_load(self) -> Load {
  Load { current: 1000 * (125 + @draw) + @odd_part(1000), duration: 86_400_000 }
}

fn Collar.beacon_load(self) -> Load? {
  Load { current: 4 * milliampere, duration: 60_000 * (try @beacon) + @odd_part(997) }
}

pub fn Collar.daily_draw(self) -> Int { @sleep_load().charge() + (@beacon_load()?.charge() else 0) }

pub fn Collar.position_load(self) -> Load {
  Load { current: @position * milliampere + @odd_part(9973), duration: 15_000 + @odd_part(991) }
}

pub fn Collar.transmit_load(self) -> Load {
  Load { current: 10 * @transmit * milliampere + @odd_part(9967), duration: 1000 + @odd_part(983) }
}

pub fn Collar.release_load(self) -> Load {
  Load { current: @release * milliampere + @odd_part(9949), duration: 3_600_000 }
}

pub fn Collar.penalty(self, month: time.Month) -> Int {
  300 * @cold[month - 1] + @odd_part(month * 9)
}

pub fn Collar.recordings(self) -> List<Recording> { [@usual] + @studies.filter_map(study => study) }

pub fn Collar.intervals(self) -> List<Int> {
  @recordings().map(recording => recording.seconds_apart())
}

// Day 0 is 2027-01-01, so the second year is a leap year.
pub fn calendar(day: Int) -> Date {
  Date { year: 2027, month: 1, day: 1 }.plus_days(day) else panic("the model stays near 2027")
}

fn edge_text(edge: Edge) -> Text {
  match edge {
    :day(day) => "{time.month_names[calendar(day).month - 1]} {calendar(day).day}"
    :leap_day => "Feb 29"
    :month(month) => time.month_names[month - 1]
  }
}

fn span_text(span: Span) -> Text {
  match span {
    :always => ""
    :once(from, length) => " from {calendar(from)} to {calendar(from + length)}"
    :yearly(from, to) => " from {edge_text(from)} to {edge_text(to)}"
  }
}

fn clock_text(second: Int) -> Text {
  minute = "{(second / 3600).zero_pad(2)}:{(second / 60 % 60).zero_pad(2)}"
  if second % 60 == 0 { minute } else { "{minute}:{(second % 60).zero_pad(2)}" }
}

// The units' sizes are worked out here, and not taken from the program.
const currents: List<(Text, Int)> = [
  ("nA", 1),
  ("uA", 1000),
  ("\u{b5}A", 1000),
  ("mA", milliampere),
  ("A", 1000 * milliampere),
]

const times: List<(Text, Int)> = [
  ("ms", 1),
  ("s", 1000),
  ("min", 60 * 1000),
  ("h", 3600 * 1000),
  ("d", 24 * 3600 * 1000),
]

const charges: List<(Text, Int)> = [
  ("uAh", mah / 1000),
  ("mAh", mah),
  ("Ah", 1000 * mah),
  ("mAs", mah / 3600),
  ("mC", mah / 3600),
  ("As", 1000 * mah / 3600),
  ("C", 1000 * mah / 3600),
]

// Returns none if the digits would never end.
pub fn exact_decimal(amount: Int, unit_size: Int) -> Text? {
  var text = "{amount / unit_size}", rest = amount % unit_size
  if rest > 0 { text.add(".") }
  while rest > 0 {
    if text.size > 40 { return none }
    text.add("{rest * 10 / unit_size}")
    rest = rest * 10 % unit_size
  }

  text
}

type Writer { rng: random.Rng }

fn Writer.one_of(edit self, forms: [Text]) -> Text { forms[@rng.below(forms.size)] }

fn Writer.quantity(edit self, amount: Int, units: [(Text, Int)]) -> Text {
  gap = @one_of(["", " "])
  @one_of(units.filter_map(((symbol, size)) => "{try exact_decimal(amount, size)}{gap}{symbol}"))
}

fn Writer.percentage(edit self, hundredths: Int) -> Text { @quantity(hundredths, [("%", 100)]) }

fn Writer.cost(edit self, load: Load) -> Text {
  if @rng.below(2) == 0 { return @quantity(load.charge(), charges) }
  "{@quantity(load.current, currents)} for {@quantity(load.duration, times)}"
}

fn Writer.schedule(edit self, name: Str, recording: Recording) -> Text {
  span = span_text(recording.span)
  interval = @quantity(1000 * recording.seconds_apart(), times)
  "schedule {name} every {interval}{span} starting {clock_text(recording.first_second())}"
}

// `style` chooses the units, the form of each cost and the order of the lines. The schedules are
// called s0, s1 and so on, and stay in that order.
pub fn plan_lines(collar: Collar, style: u32, fetch: Span = :always) -> List<Text> {
  var writer = Writer { rng: random.new(style) }
  reserve = if collar.has_fixed_reserve {
    writer.quantity(collar.reserve_charge(), charges)
  } else {
    writer.percentage(collar.reserve_share())
  }

  sleep = collar.sleep_load()
  steady_draw = writer.quantity(sleep.current, currents)
  draw_by_day = "{writer.cost(sleep)} a day"
  var lines: List<Text> = [
    "start {calendar(collar.start)}",
    "battery {writer.quantity(collar.capacity(), charges)}",
    "reserve {reserve}",
    "draw {writer.one_of([steady_draw, draw_by_day])}",
    "position {writer.cost(collar.position_load())}",
    "transmit {writer.cost(collar.transmit_load())} after {collar.batch + 1} positions",
    "release {writer.cost(collar.release_load())}",
  ]

  if collar.beacon_load() is some(beacon) { lines.push("draw {writer.cost(beacon)} a day") }
  for month in 1..=12 {
    lines.push("cold {time.month_names[month - 1]} {writer.percentage(collar.penalty(month))}")
  }

  if fetch is not :always { lines.push("fetch{span_text(fetch)}") }
  writer.rng.shuffle(edit lines)
  var at = 0
  for index, recording in collar.recordings() {
    at += writer.rng.below(lines.size - at + 1)
    lines.insert(at, writer.schedule("s{index}", recording))
    at += 1
  }

  lines
}
