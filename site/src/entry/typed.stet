// Reads what the buyer types, or says what's wrong with it.
import unicode
import ../rules/money { Currency, Price, read_whole }
import ../rules/tender { Count }

pub data Refusal { message: Text }

pub fn refusal(message: Str) -> Refusal { Refusal { message } }

pub fn words(text: Str, if_blank: Str) -> Text {
  trimmed = unicode.trim(text)
  if trimmed.is_empty() { fail refusal(if_blank) }
  trimmed
}

pub fn count(text: Str, field: Str) -> Count {
  Count.of(read_whole(text.trim()) else 0)
    else fail refusal("{field} must be a whole number, from 1 to a billion.")
}

pub fn price(text: Str, currency: Currency) -> Price {
  currency.read_price(words(text, "Give an amount.")) else fail refusal(
    "Write “{text.trim()}” as an amount such as 1,250.50, above 0 and under ten billion."
  )
}
