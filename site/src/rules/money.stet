// Money is a whole number of cents everywhere, so sums are exact. Only `percent_of` rounds.
import json { Json }

pub type Cents = Int where it >= 0

// The upper limit leaves room to multiply the price of a whole tender by a Percent.
pub type Price = Int where 1 <= it <= 999_999_999_999

// In hundredths, so 250 is 2.5%.
pub type Percent = Int where 1 <= it <= 10_000

pub table Currency | symbol: Str | label: Str {
  dollar           | "$"         | "Dollars"
  euro             | "€"         | "Euros"
  pound            | "£"         | "Pounds"
}

pub Currency is Json

type Hundredths = Decimal(2)

// Rounds to the nearest cent. Half a cent goes up, which in a discount favors the buyer.
pub fn percent_of(amount: Cents, percent: Percent) -> Cents {
  claim -5_000 < result * 10_000 - amount * percent <= 5_000
  claim result <= amount

  (amount * percent + 5_000) / 10_000
}

// As in "$1,234.50".
pub fn Currency.show(self, amount: Cents) -> Text { "{@symbol}{digits(amount)}" }

// As in "+$12.00" or "−$12.00".
pub fn Currency.show_change(self, change: Int) -> Text {
  sign = if change < 0 { "−" } else if change > 0 { "+" } else { "±" }
  "{sign}{@show(change.abs())}"
}

// As in "1,234.50".
pub fn digits(amount: Cents) -> Text {
  "{(amount / 100).with_commas()}.{(amount % 100).zero_pad(2)}"
}

// As in "5", "2.5" or "2.75".
pub fn percent_digits(percent: Percent) -> Text {
  (whole, part) = (percent / 100, percent % 100)
  if part == 0 { return "{whole}" }
  if part % 10 == 0 { "{whole}.{part / 10}" } else { "{whole}.{part.zero_pad(2)}" }
}

pub fn Currency.read_price(self, text: Str) -> Price? {
  typed = text.trim()
  Price.of(try read_hundredths(typed.strip_prefix(@symbol) else typed))
}

pub fn read_percent(text: Str) -> Percent? {
  typed = text.trim()
  Percent.of(try read_hundredths(typed.strip_suffix("%") else typed))
}

// Commas may only separate thousands. So "12,50" is refused, and never read as 1,250.
pub fn read_whole(text: Str) -> Int? {
  groups = text.trim().split(',').list()
  first = try groups.first()
  if groups.size > 1 and (not 1 <= first.size <= 3 or first.starts_with("0")) { return none }
  if groups[1..].any(group => group.size != 3) { return none }
  Int.of(try groups.join("").parse_digits(10))
}

fn read_hundredths(text: Str) -> Int? {
  (before, after) = text.trim().cut('.')
  fraction = after else "0"
  if fraction.size > 2 { return none }
  whole = if before.is_empty() { 0 } else { try read_whole(before) }
  (try Hundredths.read("{whole}.{fraction}")).units
}
