// The words for a tender's parts, which the screens and the notes share.
import ./money { percent_digits }
import ./tender { Bundle, LotId, Tender }

// As in "North, South and East".
pub fn listed(names: [Text]) -> Text {
  last = names.last() else return ""
  if names.size == 1 { last } else { "{names[..names.size - 1].join(", ")} and {last}" }
}

// In the tender's order, whatever order they're given in.
pub fn lot_names(tender: Tender, lots: [LotId]) -> Text {
  listed(tender.lots.keys().filter(lot => lots.has(lot)).map(lot => tender.lots[lot].name))
}

// As in "5% off North and South".
pub fn offer_phrase(tender: Tender, bundle: Bundle) -> Text {
  size = match bundle.offer {
    :percent(percent) => "{percent_digits(percent)}%"
    :amount(cents) => tender.currency.show(cents)
  }

  "{size} off {lot_names(tender, bundle.lots)}"
}

expect listed([]) == "" and listed(["A"]) == "A" and listed(["A", "B", "C"]) == "A, B and C"
