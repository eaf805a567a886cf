test "amounts are shown to the cent" {
  expect Currency.dollar.show(123_456_705) == "$1,234,567.05"
  expect Currency.euro.show(7) == "€0.07"
  expect Currency.pound.show_change(-150) == "−£1.50"
  expect Currency.pound.show_change(150) == "+£1.50"
  expect Currency.pound.show_change(0) == "±£0.00"
}

test "half a cent rounds up, and anything less rounds down" {
  expect percent_of(10, 500) == 1
  expect percent_of(9, 500) == 0
  expect percent_of(999_999_999_999, 3_333) == 333_300_000_000
}

test "a price is read as people write it" {
  expect Currency.dollar.read_price(" $12,500.5 ") == 1_250_050
  expect Currency.dollar.read_price("12500") == 1_250_000
  expect Currency.dollar.read_price(".5") == 50
}

test "a price that's malformed or could mean two things is refused" {
  typed =
    each("", ".", "0", "-5", "+5", "12,50", "0,500", "1.234", "1.230", "1.234,50", "1e3", "€5")
  expect Currency.dollar.read_price(typed) is none
}

test "a price has to be under ten billion" {
  expect Currency.dollar.read_price("9,999,999,999.99") == 999_999_999_999
  expect Currency.dollar.read_price(each("10000000000", "99999999999999999999999")) is none
}

test "what's shown reads back" (currency: Currency, price: Price, percent: Percent) {
  expect currency.read_price(currency.show(price)) == price
  expect read_percent("{percent_digits(percent)}%") == percent
}

test "an exponent or a space isn't part of an amount" {
  expect Currency.dollar.read_price(each("1.e3", "1.E9", "1 .50", "1,000 .5")) is none
  expect read_percent("1.e1") is none
}

test "a short text is read just if it's a way to write that amount" {
  set_time_limit(120s)
  var texts: List<Text> = [""]
  for _ in 0..6 {
    texts = texts.flat_map(text => ["0", "7", ",", ".", " ", "e", "-"].map(key => "{text}{key}"))
    for text in texts { expect_as_written(text) }
  }
}

type Key = u8 where 32 <= it < 127

test "so is any price with one slip of the finger" (price: Price, key: Key) {
  for text in spellings(price) {
    for at in 0..text.size {
      (before, here, after) = (text.bytes[..at], text.bytes[at..], text.bytes[at + 1..])
      for slip in [
        concat([before, after]),
        concat([before, [key], after]),
        concat([before, [key], here]),
      ] {
        expect_as_written(slip.utf8_lossy())
      }
    }
  }
}

fn expect_as_written(text: Str) {
  typed = text.trim()
  expect (text, Currency.dollar.read_price(text))
    == (text, Price.of(meaning((typed.strip_prefix("$") else typed).trim()) else 0))
  expect (text, read_percent(text))
    == (text, Percent.of(meaning((typed.strip_suffix("%") else typed).trim()) else 0))
}

// A model that writes where the reader parses. It tries each amount that has the text's digits.
fn meaning(text: Str) -> Int? {
  number = try text.bytes.filter(byte => byte.is_digit()).parse_digits(10)
  [number, number * 10, number * 100].first_where(cents => spellings(cents).any(plain => {
    text == plain or (not plain.has(',') and text == plain.pad_start(text.size, fill: '0'))
  }))
}

fn spellings(cents: Int) -> List<Text> {
  (whole, part) = (cents / 100, cents % 100)
  var starts: List<Text> = ["{whole}", whole.with_commas()]
  var ends: List<Text> = [".{part.zero_pad(2)}"]
  if whole == 0 { starts.push("") }
  if part % 10 == 0 { ends.push(".{part / 10}") }
  if part == 0 { ends += [".", ""] }
  starts.flat_map(start => ends.map(end => "{start}{end}"))
}

test "a percentage of any amount can be taken" (percent: Percent) {
  amount = each(923 * 999_999_999_999, Int.max_value())
  expect percent_of(amount, 100_00) == amount
  expect percent_of(amount / 10_000 * 10_000, percent) == amount / 10_000 * percent
}
