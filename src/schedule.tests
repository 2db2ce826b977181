import ./helpers { date, hour, period, repeating }

// The positions on each day from the collar's first, which is 2027-03-01.
fn daily(schedules: [Schedule], last: Str) -> List<Int> {
  start = date("2027-03-01")
  var counter = Counter()
  start.through(date(last)).map(day => Int(counter.positions_on(schedules, start, day)))
}

test "schedules that ask for the same instant cost one position" {
  expect daily([repeating(4 * hour), repeating(4 * hour)], "2027-03-01") == [6]
  expect daily([repeating(4 * hour), repeating(hour)], "2027-03-01") == [24]
  expect daily([repeating(4 * hour), repeating(6 * hour)], "2027-03-01") == [8]
}

test "schedules that are a second apart cost two" {
  expect daily([repeating(4 * hour), repeating(4 * hour, 1)], "2027-03-01") == [12]
}

test "a cycle runs on across midnight" {
  expect daily([repeating(5 * hour)], "2027-03-06") == [5, 5, 5, 5, 4, 5]
  expect daily([repeating(72 * hour)], "2027-03-04") == [1, 0, 0, 1]
  expect daily([repeating(4 * hour, 10 * hour)], "2027-03-02") == [4, 6]
}

test "a cycle counts from its season's first day, even if the collar starts later" {
  season = period("2027-02-28", "2027-03-04")
  expect daily([repeating(48 * hour, season: season)], "2027-03-06") == [0, 1, 0, 1, 0, 0]
}

test "the shortest and longest intervals, and no schedule at all" {
  expect daily([repeating(1)], "2027-03-01") == [86_400]
  expect daily([repeating(1, 86_399)], "2027-03-02") == [1, 86_400]
  expect daily([repeating(Int.max_value())], "2027-03-02") == [1, 0]
  expect daily([], "2027-03-01") == [0]
}

// With so few cycles to choose from, lists often share some, and cycles often share an instant.
type Few = Int where 0 <= it <= 3
type Cycles = List<(Few, Few)> where it.size <= 5
type Turns = List<Cycles> where it.size <= 6

test "a count doesn't depend on what was counted before it" (turns: Turns) {
  var tally = Tally {}
  for turn in turns {
    cycles = turn.map(((first, gap)) => Cycle { first: first * hour, interval: (gap + 1) * hour })
    asked = List
      .filled_by(24, at => at)
      .count(at => turn.any(((first, gap)) => at >= first and (at - first) % (gap + 1) == 0))
    expect tally.count_merged(cycles) == asked
  }
}
