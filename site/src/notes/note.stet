// Puts a lot's reasons into words. Which reasons apply is decided in rules/reasons.stet.
import ../rules/discounts { Discount }
import ../rules/limits { Load, breaches_by }
import ../rules/money { Price }
import ../rules/moves { Effect, limits_in_the_way }
import ../rules/phrases { breach_phrase, breach_sentence, lot_names, offer_phrase }
import ../rules/pricing { contract }
import ../rules/reasons { PassedOver, passed_over }
import ../rules/tender { Award, FirmId, LotId, Tender }

// `needs_reason` says that some bid was passed over with no rule or price against it.
pub data Note {
  decision: Text,
  points: List<Text>,
  needs_reason: Bool = false,
  is_over_limit: Bool = false,
}

pub fn draft(tender: Tender, award: Award, lot: LotId) -> Note {
  winner = award.get(lot) else return open_note(tender, award, lot)
  price = tender.bid(lot, winner)?.price else panic("a lot is only awarded to a bid")
  rivals = passed_over(tender, award, lot)
  breaches = breaches_by(tender, award, winner)

  var points = breaches.map(load => breach_sentence(tender, load))
  if rivals.all(rival => rival.price > price) {
    points.push(
      "This was the {if bids_for(tender, lot).size == 1 { "only" } else { "lowest" }} bid."
    )
  }

  for rival in rivals {
    points.push("{comparison(tender, rival)} {why_not(tender, award, rival)}")
  }

  Note {
    decision: decision(tender, award, lot, winner, price),
    points,
    needs_reason: rivals.any(rival => rival.reason is :unexplained(_)),
    is_over_limit: not breaches.is_empty(),
  }
}

fn open_note(tender: Tender, award: Award, lot: LotId) -> Note {
  var points = List<Text>()
  for (price, firm) in bids_for(tender, lot) {
    points.push(
      "{tender.firms[firm].name} bid {tender.currency.show(price)}. {availability(tender, award, lot, firm)}"
    )
  }

  if points.is_empty() { points.push("No bids were received.") }
  Note { decision: "Not awarded.", points }
}

fn bids_for(tender: Tender, lot: LotId) -> List<(Price, FirmId)> {
  tender.firms.keys()
    .filter_map(firm => (try tender.bid(lot, firm)?.price, firm))
    .sorted_by(bid => bid.0)
}

fn availability(tender: Tender, award: Award, lot: LotId, firm: FirmId) -> Text {
  if tender.disqualification(lot, firm) is some(why) { return disqualified(why) }
  loads = limits_in_the_way(tender, award, lot, firm)
  if loads.is_empty() { "It could take this lot." } else { over_limit(tender, award, firm, loads) }
}

fn decision(tender: Tender, award: Award, lot: LotId, winner: FirmId, price: Price) -> Text {
  awarded = "Awarded to {tender.firms[winner].name}, which bid {tender.currency.show(price)}."
  discounts = contract(tender, award, winner).discounts
  discount = discounts.first_where(it => it.lots.has(lot)) else return awarded
  offer = offer_phrase(tender, tender.bundles[discount.bundle])
  "{awarded} Its offer of {offer} applies, and saves {tender.currency.show(discount.amount)} across those lots."
}

fn comparison(tender: Tender, rival: PassedOver) -> Text {
  (name, currency) = (tender.firms[rival.firm].name, tender.currency)
  bid = "{name} bid {currency.show(rival.price)}"
  match rival.gap {
    :less(cents) => "{bid}, which is {currency.show(cents)} less."
    :same => "{name} bid the same."
    :more_with_discount(cents) =>
      "{bid}, which is {currency.show(cents)} more, but would earn a discount."
  }
}

fn why_not(tender: Tender, award: Award, rival: PassedOver) -> Text {
  match rival.reason {
    :disqualified(why) => disqualified(why)
    :over_limit(loads) => over_limit(tender, award, rival.firm, loads)
    :raises_total(effect) => switching(tender, effect)
    :unexplained(effect) => "{switching(tender, effect)} No limit stands in its way."
  }
}

fn disqualified(why: Str) -> Text {
  "That bid was disqualified: {why.strip_suffix(".") else why}."
}

fn over_limit(tender: Tender, award: Award, firm: FirmId, loads: [Load]) -> Text {
  var sentences = List<Text>()
  held = contract(tender, award, firm).lots
  own = loads.filter(load => load.firm == firm).map(load => breach_phrase(tender, load))
  if not own.is_empty() {
    if not held.is_empty() { sentences.push("It has won {lot_names(tender, held)}.") }
    sentences.push("With this lot it would hold {own.join(", and ")}.")
  }

  for load in loads.filter(it => it.firm != firm) {
    sentences.push(
      "Without this lot, {tender.firms[load.firm].name} would lose a discount and hold {breach_phrase(tender, load)}."
    )
  }

  sentences.join(" ")
}

fn switching(tender: Tender, effect: Effect) -> Text {
  var results = effect.lost.map(it => "lose {discount_phrase(tender, it)}")
  results.append(effect.gained.map(it => "gain {discount_phrase(tender, it)}"))
  size = tender.currency.show(effect.change.abs())
  outcome = if effect.change == 0 {
    "leave the total unchanged"
  } else {
    "{if effect.change > 0 { "raise" } else { "lower" }} the total by {size}"
  }

  if results.is_empty() { return "Giving it this lot would {outcome}." }
  "Giving it this lot would {results.join(", ")}, and so {outcome}."
}

fn discount_phrase(tender: Tender, discount: Discount) -> Text {
  firm = tender.firms[tender.bundles[discount.bundle].firm].name
  "a discount of {tender.currency.show(discount.amount)} from {firm} (on {lot_names(tender, discount.lots)})"
}
