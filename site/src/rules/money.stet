// Money is a whole number of cents everywhere, so sums are exact. Only `percent_of` rounds.
import json { Json }

pub type Cents = Int where it >= 0

// The upper limit leaves room to add up the prices of nine million lots.
pub type Price = Int where 1 <= it <= 999_999_999_999

// In hundredths, so 250 is 2.5%.
pub type Percent = Int where 1 <= it <= 10_000

pub table Currency | symbol: Str | label: Str {
  dollar           | "$"         | "Dollars"
  euro             | "€"         | "Euros"
  pound            | "£"         | "Pounds"
}

pub Currency is Json

// Rounds to the nearest cent. Half a cent goes up, which in a discount favors the buyer.
pub fn percent_of(amount: Cents, percent: Percent) -> Cents {
  claim -5_000 < result * 10_000 - amount * percent <= 5_000
  claim result <= amount

  Int((i128(amount) * percent + 5_000) / 10_000)
}

// As in "$1,234.50".
pub fn Currency.show(self, amount: Cents) -> Text { "{@symbol}{digits(amount)}" }

// As in "+$12.00" or "−$12.00".
pub fn Currency.show_change(self, change: Int) -> Text {
  sign = if change < 0 { "−" } else if change > 0 { "+" } else { "±" }
  "{sign}{@show(change.abs())}"
}

// As in "1,234.50".
pub fn digits(amount: Cents) -> Text {
  "{(amount / 100).with_commas()}.{(amount % 100).zero_pad(2)}"
}

// As in "5", "2.5" or "2.75".
pub fn percent_digits(percent: Percent) -> Text {
  (whole, part) = (percent / 100, percent % 100)
  if part == 0 { return "{whole}" }
  if part % 10 == 0 { "{whole}.{part / 10}" } else { "{whole}.{part.zero_pad(2)}" }
}

pub fn Currency.read_price(self, text: Str) -> Price? {
  claim if result is some(price) {
    spells((text.trim().strip_prefix(@symbol) else text.trim()).trim(), price)
  }

  typed = text.trim()
  Price.of(try read_hundredths((typed.strip_prefix(@symbol) else typed).trim()))
}

pub fn read_percent(text: Str) -> Percent? {
  claim if result is some(percent) {
    spells((text.trim().strip_suffix("%") else text.trim()).trim(), percent)
  }

  typed = text.trim()
  Percent.of(try read_hundredths((typed.strip_suffix("%") else typed).trim()))
}

// Commas may only separate thousands. So "12,50" is refused, and never read as 1,250.
pub fn read_whole(text: Str) -> Int? {
  claim if result is some(number) { is_whole(text) and number == whole_value(text) }

  if text.has(',') {
    if text[0] is ',' | '0' { return none }
    for at, byte in text.bytes {
      if (byte == ',') != ((text.size - at) % 4 == 0) { return none }
    }
  }

  text.bytes.filter(byte => byte != ',').parse_digits(10)
}

fn read_hundredths(text: Str) -> Int? {
  claim if result is some(number) { spells(text, number) }

  (before, after) = text.cut('.')
  fraction = after else ""
  whole = if before.is_empty() { 0 } else { try read_whole(before) }
  part = match fraction.size {
    0 => 0
    1 => 10 * try fraction.parse_digits(10)
    2 => try fraction.parse_digits(10)
    else => return none
  }

  (try whole.checked_mul(100)).checked_add(part)
}

// The text is a whole number with at most two decimals, and it's worth just this many hundredths.
pub spec fn spells(text: Str, hundredths: Int) -> Bool {
  (whole, after) = text.cut('.')
  decimals = after else ""
  is_whole(whole)
    and decimals.size <= 2
    and (every byte in decimals.bytes { byte.is_digit() })
    and hundredths
      == whole_value(whole) * 100
        + value_of_digits(decimals.bytes, 10) * if decimals.size == 1 { 10 } else { 1 }
}

// It's all digits, or else just every fourth character from the right is a comma.
pub spec fn is_whole(text: [u8]) -> Bool {
  every at, byte in text {
    if text.has(',') and (text.size - at) % 4 == 0 { byte == ',' } else { byte.is_digit() }
  }
}

pub spec fn whole_value(text: [u8]) -> Int { value_of_digits(text.filter(byte => byte != ','), 10) }
