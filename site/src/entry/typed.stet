// Reads what the buyer types, or says what's wrong with it.
import ../rules/money { Currency, Price, read_whole }
import ../rules/tender { Count }
import ../rules/writing { is_visible, single_spaced }

pub data Refusal { message: Text }

pub fn refusal(message: Str) -> Refusal { Refusal { message } }

pub fn words(text: Str, if_blank: Str) -> Text { optional_words(text) else fail refusal(if_blank) }

pub fn optional_words(text: Str) -> Text? {
  if is_visible(text) { single_spaced(text) } else { none }
}

expect optional_words("\u{A0}") is none and optional_words(" Late ") == "Late"

pub fn count(text: Str, field: Str) -> Count {
  Count.of(read_whole(text.trim()) else 0)
    else fail refusal("{field} must be a whole number, from 1 to a billion.")
}

pub fn price(text: Str, currency: Currency) -> Price {
  currency.read_price(words(text, "Give an amount.")) else fail refusal(
    "Write “{text.trim()}” as an amount such as 1,250.50, above 0 and under ten billion."
  )
}
