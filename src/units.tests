fn base(number: Str, symbol: Str) -> Int {
  unit = Unit.from_symbol(symbol) else panic("no unit is called {symbol}")
  unit.to_base(number)
}

test "each unit has its size" {
  expect base("1", "nA") == 1
  expect base("1", "uA") == base("1000", "nA")
  expect base("1", "mA") == base("1000", "uA")
  expect base("1", "A") == base("1000", "mA")

  expect base("1", "ms") == 1
  expect base("1", "s") == base("1000", "ms")
  expect base("1", "min") == base("60", "s")
  expect base("1", "h") == base("60", "min")
  expect base("1", "d") == base("24", "h")

  expect base("1", "C") == base("1", "As")
  expect base("1", "mC") == base("1", "mAs")
  expect base("100", "%") == hundred_percent
  expect (base("1", "s"), base("1", "d"), base("1", "mAh")) == (one_second, one_day, one_mah)
}

test "a unit of charge is its current for its time" {
  (current, duration) = each(("A", "h"), ("mA", "h"), ("uA", "h"), ("A", "s"), ("mA", "s"))
  expect charge_drawn(base("1", current), base("1", duration)) == base("1", current + duration)
}

test "micro has three spellings, and case matters" {
  expect Unit.from_symbol(each("uAh", "\u{b5}Ah", "\u{3bc}Ah")) == :microampere_hour
  expect Unit.from_symbol(each("MA", "mah", "m", "")) is none
}

test "a fraction is exact" (thousandths: u32) {
  number = "{thousandths / 1000}.{(thousandths % 1000).zero_pad(3)}"
  expect base(number, "mA") == base("{thousandths}", "uA")
  expect base(number, "h") == Int(thousandths) * 3600
}

test "what isn't a plain number is refused" {
  number = each("", ".", "-1", "+1", "1,5", "1.2.3", "1e3", "1 000", "x")
  expect base(number, "mA") fails :not_a_number
}

test "a quantity is refused and not rounded" {
  expect base("0.5", "nA") fails :too_fine
  expect base("12.345", "%") fails :too_fine
  expect base("1.50000000000000000000000000000000000000000", "s") == 1500
  expect base("9223372036854775807", "nA") == Int.max_value()
  expect base("9223372036854775808", "nA") fails :too_large
  expect base("2563", "Ah") fails :too_large
  expect base("99999999", each("Ah", "%")) fails :too_large
  expect charge_drawn(base("1", "A"), base("2563", "h")) is none
}

test "a percentage is rounded up" {
  expect percent_of(200, 1250) == 25
  expect percent_of(201, 1250) == 26
  expect percent_of(201, 0) == 0
}
