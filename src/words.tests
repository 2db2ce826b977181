import ./units { one_mah }

fn cost_of(line: Str) -> Int {
  var words = Words(line)
  cost = words.cost()
  words.finish()
  cost
}

fn complaint(line: Str) -> Text {
  _ = cost_of(line) catch mistake { return mistake.message }
  "none"
}

test "a cost is the same however it's written" {
  line = each(
    "0.4 mAh",
    "400uAh",
    "1.44 C",
    "32 mA for 45 s",
    "0.032A for 0.75min",
    "32000\u{a0}\u{b5}A\tfor 45000 ms  # a warm start",
  )
  expect cost_of(line) == one_mah * 4 / 10
}

test "a mistake in a cost is explained" {
  symbols = "A, mA, uA, nA, Ah, mAh, uAh, As, mAs, C, mC"
  expect complaint("-3 mAh") == "expected a number and a unit ({symbols}), but found \"-3\""
  expect complaint("32") == "expected a unit ({symbols}), but found the end of the line"
  expect complaint("32s") == "expected a unit ({symbols}), but found \"s\""
  expect complaint("19 000 mAh") == "expected a unit ({symbols}), but found \"000\""
  expect complaint("32 mA") == `expected "for", but found the end of the line`
  expect complaint("32 mA for 1 m") == `expected a unit (d, h, min, s, ms), but found "m"`
  expect complaint("1 mAh for 1 s") == `expected the end of the line, but found "for"`
  expect complaint("1,500 mAh") == "1,500 isn't a number: write it like 1500 or 3.6, with no comma"
  expect complaint("1 mA for 0.5 ms") == "0.5 ms isn't a whole number of 1 ms"
  expect complaint("3000 Ah") == "3000 Ah is too large"
  expect complaint("3000 A for 1 h") == "that charge is too large"
}

test "months have long and short names" {
  var words = Words("Jan september DEC Sept")
  expect [words.month(), words.month(), words.month()] == [1, 9, 12]
  expect words.month() fails Mistake { message: `expected a month, such as Jan, but found "Sept"` }
}

test "a date has to exist" {
  var words = Words("2028-02-29 2027-02-29")
  expect words.date() == Date { year: 2028, month: 2, day: 29 }
  expect words.date() fails Mistake { .. }
}
