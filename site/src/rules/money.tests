test "amounts are shown to the cent" {
  expect Currency.dollar.show(123_456_705) == "$1,234,567.05"
  expect Currency.euro.show(7) == "€0.07"
  expect Currency.pound.show_change(-150) == "−£1.50"
  expect Currency.pound.show_change(150) == "+£1.50"
  expect Currency.pound.show_change(0) == "±£0.00"
}

test "half a cent rounds up, and anything less rounds down" {
  expect percent_of(10, 500) == 1
  expect percent_of(9, 500) == 0
  expect percent_of(999_999_999_999, 3_333) == 333_300_000_000
}

test "a price is read as people write it" {
  expect Currency.dollar.read_price(" $12,500.5 ") == 1_250_050
  expect Currency.dollar.read_price("12500") == 1_250_000
  expect Currency.dollar.read_price(".5") == 50
}

test "a price that's malformed or could mean two things is refused" {
  typed =
    each("", ".", "0", "-5", "+5", "12,50", "0,500", "1.234", "1.230", "1.234,50", "1e3", "€5")
  expect Currency.dollar.read_price(typed) is none
}

test "a price has to be under ten billion" {
  expect Currency.dollar.read_price("9,999,999,999.99") == 999_999_999_999
  expect Currency.dollar.read_price(each("10000000000", "99999999999999999999999")) is none
}

test "what's shown reads back" (currency: Currency, price: Price, percent: Percent) {
  expect currency.read_price(currency.show(price)) == price
  expect read_percent("{percent_digits(percent)}%") == percent
}
