// Quantities as people write them, converted exactly to whole numbers of a small base unit.
import big

pub type Current = Int where it >= 0  // nanoamperes
pub type Milliseconds = Int where it >= 0

// Picocoulombs, so that a Current times Milliseconds is a Charge. It holds about 2,562 Ah.
pub type Charge = Int where it >= 0

// Hundredths of a percent. The 32 bits let a day's charge be multiplied by one within an i128.
pub type Percent = Int where 0 <= it <= 0xffff_ffff

pub const hundred_percent = 10_000
pub const one_second = 1000
pub const one_day = 24 * 3600 * one_second
pub const one_mah = 1_000_000 * 3600 * one_second

// Charge is printed in these steps. Batteries are offered in the same ones, so that an offer is
// printed exactly, and gives the date shown when it's written into the plan.
pub const tenth_mah = one_mah / 10

pub table Dimension | finest: Str | most: Int {
  current           | "1 nA"      | Int.max_value()
  time              | "1 ms"      | Int.max_value()
  charge            | "0.001 nAs" | Int.max_value()
  percentage        | "0.01%"     | 0xffff_ffff
}

// `size` is in the dimension's base unit. Symbols are case-sensitive, since MA isn't mA.
pub table Unit       | symbol: Str | dimension: Dimension | size: u64 {
  ampere             | "A"         | :current             | 1_000_000_000
  milliampere        | "mA"        | :current             | 1_000_000
  microampere        | "uA"        | :current             | 1000
  nanoampere         | "nA"        | :current             | 1
  day                | "d"         | :time                | 86_400_000
  hour               | "h"         | :time                | 3_600_000
  minute             | "min"       | :time                | 60_000
  second             | "s"         | :time                | 1000
  millisecond        | "ms"        | :time                | 1
  ampere_hour        | "Ah"        | :charge              | 3_600_000_000_000_000
  milliampere_hour   | "mAh"       | :charge              | 3_600_000_000_000
  microampere_hour   | "uAh"       | :charge              | 3_600_000_000
  ampere_second      | "As"        | :charge              | 1_000_000_000_000
  milliampere_second | "mAs"       | :charge              | 1_000_000_000
  coulomb            | "C"         | :charge              | 1_000_000_000_000
  millicoulomb       | "mC"        | :charge              | 1_000_000_000
  percent            | "%"         | :percentage          | 100
}

pub type QuantityError = not_a_number | too_fine | too_large

// Keyboards have two characters for micro, and either may stand for the u.
pub fn Unit.from_symbol(symbol: Str) -> Unit? {
  plain = symbol.replace("\u{b5}", "u").replace("\u{3bc}", "u")
  Unit.all.first_where(unit => unit.symbol == plain)
}

// A written number stands for `numerator(number) / denominator(number)`, so 12.50 is 1250 / 100.
spec fn digits_of(number: [u8]) -> [u8] {
  if number.find('.') is some(point) { number[..point] + number[point + 1..] } else { number }
}

spec fn numerator(number: [u8]) -> Int { value_of_digits(digits_of(number), 10) }

spec fn denominator(number: [u8]) -> Int {
  claim result >= 1

  if number.find('.') is some(point) { big.power(10, number.size - point - 1) } else { 1 }
}

spec fn is_number(number: [u8]) -> Bool {
  digits = digits_of(number)
  1 <= digits.size <= big.max_decimal_digits and every digit in digits { '0' <= digit <= '9' }
}

// Converts a number of this unit, such as "1.5", to the base unit. It never rounds.
pub fn Unit.to_base(self, number: Str) -> Int {
  claim if succeeds { 0 <= result <= @dimension.most }

  // The amount is exactly the one that was written.
  spec scaled = numerator(number) * @size
  claim if succeeds { is_number(number) and result * denominator(number) == scaled }

  // It's refused only for a reason that's true.
  claim if fails :not_a_number { not is_number(number) }
  claim if fails :too_fine { scaled % denominator(number) != 0 }
  claim if fails :too_large { scaled > @dimension.most * denominator(number) }

  (whole, after_point) = number.cut('.')
  fraction = after_point else ""
  digits = big.Nat.parse_decimal(whole + fraction) else fail QuantityError.not_a_number
  scale = big.Nat.from_u64(10).pow(fraction.size)
  prove digits.value() == numerator(number)
  division = digits.mul(big.Nat.from_u64(@size)).div_rem(scale) else panic("a power of 10 isn't 0")
  if not division.remainder.is_zero() { fail QuantityError.too_fine }

  amount = division.quotient.to_u64() else fail QuantityError.too_large
  if amount > u64(@dimension.most) { fail QuantityError.too_large }
  Int(amount)
}

// Returns none if that's more than a Charge holds.
pub fn charge_drawn(current: Current, duration: Milliseconds) -> Charge? {
  claim (result is none) == (current * duration > Int.max_value())
  claim if result is some(charge) { charge == current * duration }

  Charge.of(i128(current) * duration)
}

// Rounds up, since it's used for costs and for the reserve, where less would be unsafe.
pub fn percent_of(charge: i128, percent: Percent) -> i128 {
  require 0 <= charge <= 1 << 90
  claim (result - 1) * hundred_percent < charge * percent <= result * hundred_percent

  (charge * percent + (hundred_percent - 1)) / hundred_percent
}
