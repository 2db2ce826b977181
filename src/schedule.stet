// Recording schedules, and how many positions they take between them. Times are in seconds.
import time { Date }
import ./season { Season }

pub const seconds_per_day = 86_400

pub type Interval = Int where it >= 1
pub type SecondOfDay = Int where 0 <= it < seconds_per_day
pub type DailyCount = Int where 0 <= it <= seconds_per_day

// Asks for a position at `starting` on the season's first day, and then every `interval`. `line`
// is where the plan has it, since names needn't differ.
pub data Schedule {
  name: Text,
  line: Int,
  interval: Interval,
  season: Season,
  starting: SecondOfDay,
}

// Asks for a position at `first`, which counts from one day's midnight, and then every `interval`.
data Cycle { first: Int, interval: Interval }

// The schedule as one day sees it, or none if it asks for nothing then. The cycle begins at that
// day's first position, so days that are alike get equal cycles.
fn Schedule.cycle_on(self, start: Date, date: Date) -> Cycle? {
  claim every second in 0..seconds_per_day {
    @asks(start, date, second) == (result is some(cycle) and cycle.asks(second))
  }

  days = try @season.days_elapsed(start, date)
  whole_season = Cycle { first: @starting - days * seconds_per_day, interval: @interval }
  first = whole_season.wait_from(0)
  if first < seconds_per_day { Cycle { first, interval: @interval } } else { none }
}

spec fn Cycle.asks(self, second: Int) -> Bool {
  second >= @first and (second - @first) % @interval == 0
}

// Returns how long after `second` the cycle next asks for a position, which is 0 if it does then.
fn Cycle.wait_from(self, second: Int) -> Int {
  claim result >= 0 and @asks(second + result)
  claim every skipped in second..second + result { not @asks(skipped) }

  if second <= @first { return @first - second }
  since_last = (second - @first) % @interval
  if since_last == 0 { 0 } else { @interval - since_last }
}

spec fn is_asked_for(cycles: [Cycle], second: Int) -> Bool {
  any cycle in cycles { cycle.asks(second) }
}

spec fn asked_before(cycles: [Cycle], end: Int) -> Int {
  range_list(0, end).count(second => is_asked_for(cycles, second))
}

// For each second of a day, how many cycles ask for a position. `positions` is the number of
// seconds that any of them asks for.
type Marks { askers: List<u32> = List.filled(seconds_per_day, u32(0)), positions: Int = 0 }
  claim @askers.size == seconds_per_day and @positions == @askers.count(askers => askers > 0)

fn Marks.add(edit self, cycle: Cycle) {
  claim every second in 0..seconds_per_day {
    @askers[second] == (old @askers)[second] + Int(cycle.asks(second))
  }

  var gained = 0
  for second in cycle.wait_from(0)..seconds_per_day by cycle.interval {
    gained += Int(@askers[second] == 0)
    @askers[second] += 1
  }

  @positions += gained
}

fn Marks.remove(edit self, cycle: Cycle) {
  claim every second in 0..seconds_per_day {
    @askers[second] == (old @askers)[second] - Int(cycle.asks(second))
  }

  var lost = 0
  for second in cycle.wait_from(0)..seconds_per_day by cycle.interval {
    @askers[second] -= 1
    lost += Int(@askers[second] == 0)
  }

  @positions -= lost
}

spec fn askers_of(cycles: [Cycle], second: Int) -> Int { cycles.count(cycle => cycle.asks(second)) }

// Keeps the marks of the cycles that it last counted, so that the next count only takes steps for
// those that differ.
type Tally { cycles: List<Cycle> = [], marks: Marks = Marks {} }
  claim every second in 0..seconds_per_day { @marks.askers[second] == askers_of(@cycles, second) }

fn Tally.count_merged(edit self, cycles: [Cycle]) -> DailyCount {
  claim result == asked_before(cycles, seconds_per_day)

  for at in 0..max(@cycles.size, cycles.size) {
    invariant every second in 0..seconds_per_day {
      @marks.askers[second]
        == askers_of(cycles[..min(at, cycles.size)], second)
          + askers_of(@cycles[min(at, @cycles.size)..], second)
    }

    if @cycles.get(at) == cycles.get(at) { continue }
    if @cycles.get(at) is some(gone) { @marks.remove(gone) }
    if cycles.get(at) is some(new) { @marks.add(new) }
  }

  @cycles.clear()
  @cycles.extend(cycles)
  prove every second in 0..seconds_per_day {
    (@marks.askers[second] > 0) == is_asked_for(cycles, second)
  }

  @marks.positions
}

pub spec fn Schedule.asks(self, start: Date, date: Date, second: Int) -> Bool {
  began = @season.began(start, date) else return false
  since_first = (date.day_number() - began) * seconds_per_day + second - @starting
  since_first >= 0 and since_first % @interval == 0
}

// The number of seconds in a day at which at least one schedule asks for a position.
pub spec fn instants_asked_for(schedules: [Schedule], start: Date, date: Date) -> Int {
  range_list(0, seconds_per_day)
    .count(second => any schedule in schedules { schedule.asks(start, date, second) })
}

// This bounds a Counter's memory. It can change how long a count takes, but never the count.
const max_remembered_cycles = 1_000_000

// Counting a day takes a step for each position, and most days are like an earlier one. So this
// remembers the count for each day's cycles.
pub type Counter { counts: Map<List<Cycle>, DailyCount> = Map(), tally: Tally = Tally {} }
  claim every cycles, count in @counts { count == asked_before(cycles, seconds_per_day) }

pub fn Counter.new() -> Counter { Counter {} }

// Returns how many positions are taken on `date` by a collar whose first day is `start`.
pub fn Counter.positions_on(
  edit self,
  schedules: [Schedule],
  start: Date,
  date: Date,
) -> DailyCount {
  // No instant is missed, and none is counted twice.
  claim result == instants_asked_for(schedules, start, date)

  cycles = schedules.filter_map(schedule => schedule.cycle_on(start, date))
  prove every second in 0..seconds_per_day {
    is_asked_for(cycles, second) == any schedule in schedules { schedule.asks(start, date, second) }
  }

  if @counts.get(cycles) is some(count) { return count }

  count = @tally.count_merged(cycles)
  if @counts.size * cycles.size > max_remembered_cycles { @counts.clear() }
  @counts[cycles] = count
  count
}
