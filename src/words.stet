// Reads the words of one line of a plan as quantities, costs, dates and months.
import time { Date }
import ./units { Charge, Current, Dimension, Milliseconds, Unit, charge_drawn }

pub data Mistake { message: Text }

pub type Words { words: List<Text>, at: Size = 0 }

// `amount` is in the dimension's base unit.
pub data Quantity { dimension: Dimension, amount: Int } where 0 <= amount <= dimension.most

// A # begins a comment. Data sheets often have a no-break space between a number and its unit.
pub fn Words.new(line: Str) -> Words {
  (text, _) = line.cut('#')
  spaced = text.replace("\u{a0}", " ").replace("\u{202f}", " ")
  Words { words: spaced.words().map(word => Text(word)) }
}

pub fn Words.is_finished(self) -> Bool { @at >= @words.size }

// The mistake of finding the next word in place of what's `wanted`.
pub fn Words.expected(self, wanted: Str) -> Mistake {
  found = if @words.get(@at) is some(word) { "\"{word}\"" } else { "the end of the line" }
  Mistake { message: "expected {wanted}, but found {found}" }
}

// Takes the next word if `parse` can make something of it.
pub fn Words.accept_as<T: Owned>(edit self, parse: fn(Str) -> T?) -> T? {
  value = try parse(try @words.get(@at))
  @at += 1
  value
}

pub fn Words.accept(edit self, keyword: Str) -> Bool {
  @accept_as(word => if word == keyword { true } else { none }) else false
}

pub fn Words.keyword(edit self, keyword: Str) {
  if not @accept(keyword) { fail @expected("\"{keyword}\"") }
}

pub fn Words.finish(self) {
  if not @is_finished() { fail @expected("the end of the line") }
}

const number_bytes = ascii_set("0123456789.,")

// Reads a number and a unit of one of these dimensions, with or without a space between them.
pub fn Words.quantity(edit self, dimensions: [Dimension]) -> Quantity {
  // The amount is passed on just as it was converted, and is of a kind that was asked for.
  claim if succeeds {
    dimensions.has(result.dimension)
      and any Unit.to_base(unit, _) returned amount {
        result.amount == amount and result.dimension == unit.dimension
      }
  }

  symbols =
    Unit.all.filter(unit => dimensions.has(unit.dimension)).map(unit => unit.symbol).join(", ")
  word = @accept_as(next => if next.skip(0, number_bytes) > 0 { Text(next) } else { none })
    else fail @expected("a number and a unit ({symbols})")
  number = word[..word.skip(0, number_bytes)]

  // A unit that's joined to its number becomes the next word.
  if number.size < word.size { @words.insert(@at, Text(word[number.size..])) }
  unit =
    @accept_as(symbol => unit_among(symbol, dimensions)) else fail @expected("a unit ({symbols})")

  amount = unit.to_base(number) catch problem {
    message = match problem {
      :not_a_number => "{number} isn't a number: write it like 1500 or 3.6, with no comma"
      :too_fine => "{number} {unit.symbol} isn't a whole number of {unit.dimension.finest}"
      :too_large => "{number} {unit.symbol} is too large"
    }

    fail Mistake { message }
  }

  Quantity { dimension: unit.dimension, amount }
}

fn unit_among(symbol: Str, dimensions: [Dimension]) -> Unit? {
  unit = try Unit.from_symbol(symbol)
  if dimensions.has(unit.dimension) { unit } else { none }
}

// Reads a charge, as in "0.4 mAh", or a current for a time, as in "32 mA for 45 s".
pub fn Words.cost(edit self) -> Charge {
  first = @quantity([:current, :charge])
  if first.dimension is :charge { return first.amount }
  @keyword("for")
  checked_charge(first.amount, @quantity([:time]).amount)
}

pub fn checked_charge(current: Current, duration: Milliseconds) -> Charge {
  charge_drawn(current, duration) else fail Mistake { message: "that charge is too large" }
}

pub fn Words.date(edit self) -> Date {
  @accept_as(word => Date.parse(word)) else fail @expected("a real date, written like 2027-02-10")
}

// Takes a month's English name or its first three letters, in any case.
pub fn Words.accept_month(edit self) -> time.Month? {
  index = try @accept_as(
    word => time.month_names.find_where(
      name => word.equals_no_case_ascii(name) or word.equals_no_case_ascii(name[..3])
    )
  )
  index + 1
}

pub fn Words.month(edit self) -> time.Month {
  @accept_month() else fail @expected("a month, such as Jan")
}
