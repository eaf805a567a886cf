// Puts a lot's reasons into words. What there is to say is decided, and proved, in rules/.
import ../rules/cover { Unanswered, unanswered }
import ../rules/discounts { Discount }
import ../rules/field { OpenBid, open_bids, rank }
import ../rules/ledger { Ledger }
import ../rules/limits { Load, breaches_by, keeps_limits }
import ../rules/money { Price }
import ../rules/moves { Effect }
import ../rules/phrases { breach_phrase, breach_sentence, lot_names, offer_phrase }
import ../rules/pricing { contract }
import ../rules/reasons { PassedOver, has_unexplained, passed_over }
import ../rules/tender { FirmId, LotId, Tender }

// `priced` is the firm whose valid bid this answers. That bid's figure follows the words.
pub data Point { words: Text, priced: FirmId? = none }

pub data Note {
  decision: Text,
  points: List<Point>,
  unanswered: List<Unanswered> = [],
  is_over_limit: Bool = false,
}

// Some bid was passed over with no rule or price against it.
pub fn Note.needs_remark(self) -> Bool { not @unanswered.is_empty() }

pub fn draft(ledger: Ledger, lot: LotId, is_kept_open: Bool = false) -> Note {
  claim result.is_over_limit
    == (ledger.award.get(lot) is some(holder)
      and not keeps_limits(
        ledger.tender(),
        holder,
        contract(ledger.tender(), ledger.award, holder),
      ))
  claim if ledger.award.has(lot) { result.unanswered == unanswered(passed_over(ledger, lot)) }

  claim result.needs_remark()
    == (ledger.award.has(lot) and has_unexplained(passed_over(ledger, lot)))

  tender = ledger.tender()
  winner = ledger.award.get(lot) else return open_note(ledger, lot, is_kept_open)
  price = tender.bid(lot, winner)?.price else panic("a lot is only awarded to a bid")
  rivals = passed_over(ledger, lot)
  breaches = breaches_by(ledger, winner)

  var points = breaches.map(load => Point { words: breach_sentence(tender, load) })
  match rank(tender, lot, winner) {
    :only => points.push(Point { words: "This was the only bid." })
    :lowest => points.push(Point { words: "This was the lowest bid." })
    :tied_or_undercut => {}
  }

  for rival in rivals {
    points.push(Point {
      words: "{comparison(tender, rival)} {why_not(ledger, rival)}",
      priced: if rival.reason is :disqualified(_) { none } else { rival.firm },
    })
  }

  Note {
    decision: decision(ledger, lot, winner, price),
    points,
    unanswered: unanswered(rivals),
    is_over_limit: not breaches.is_empty(),
  }
}

// How the report gives the buyer's own words, for a lot or for the award as a whole.
pub fn remark_line(remark: Str) -> Text { "Buyer's reason: {remark}" }

fn open_note(ledger: Ledger, lot: LotId, is_kept_open: Bool) -> Note {
  tender = ledger.tender()
  var points = open_bids(ledger, lot).map(bid => Point {
    words: "{tender.firms[bid.firm].name} bid {tender.currency.show(bid.price)}. {availability(ledger, bid)}",
  })

  if points.is_empty() { points.push(Point { words: "No bids were received." }) }
  why = if is_kept_open { " The buyer keeps this lot open." } else { "" }
  Note { decision: "Not awarded.{why}", points }
}

fn availability(ledger: Ledger, bid: OpenBid) -> Text {
  match bid.prospect {
    :disqualified(grounds) => disqualified(grounds)
    :over_limit(loads) => over_limit(ledger, bid.firm, loads)
    :could_take => "It could take this lot."
  }
}

fn decision(ledger: Ledger, lot: LotId, winner: FirmId, price: Price) -> Text {
  tender = ledger.tender()
  awarded = "Awarded to {tender.firms[winner].name}, which bid {tender.currency.show(price)}."
  discounts = ledger.won(winner).discounts
  discount = discounts.first_where(it => it.lots.has(lot)) else return awarded
  offer = offer_phrase(tender, tender.bundles[discount.bundle])
  "{awarded} Its offer of {offer} applies, and saves {tender.currency.show(discount.amount)} across those lots."
}

fn comparison(tender: Tender, rival: PassedOver) -> Text {
  (name, currency) = (tender.firms[rival.firm].name, tender.currency)
  bid = "{name} bid {currency.show(rival.price)}"
  match rival.gap {
    :less(cents) => "{bid}, which is {currency.show(cents)} less."
    :same => "{name} bid the same."
    :more_with_discount(cents) =>
      "{bid}, which is {currency.show(cents)} more, but would earn a discount."
  }
}

fn why_not(ledger: Ledger, rival: PassedOver) -> Text {
  tender = ledger.tender()
  match rival.reason {
    :disqualified(grounds) => disqualified(grounds)
    :over_limit(loads) => over_limit(ledger, rival.firm, loads)
    :raises_total(effect) => switching(tender, effect)
    :unexplained(effect) => "{switching(tender, effect)} No limit stands in its way."
  }
}

fn disqualified(grounds: Str) -> Text {
  "That bid was disqualified: {grounds.strip_suffix(".") else grounds}."
}

fn over_limit(ledger: Ledger, firm: FirmId, loads: [Load]) -> Text {
  tender = ledger.tender()
  var sentences = List<Text>()
  held = ledger.won(firm).lots
  own = loads.filter(load => load.firm == firm).map(load => breach_phrase(tender, load))
  if not own.is_empty() {
    if not held.is_empty() { sentences.push("It has won {lot_names(tender, held)}.") }
    sentences.push("With this lot it would hold {own.join(", and ")}.")
  }

  for load in loads.filter(it => it.firm != firm) {
    sentences.push(
      "Without this lot, {tender.firms[load.firm].name} would lose a discount and hold {breach_phrase(tender, load)}."
    )
  }

  sentences.join(" ")
}

fn switching(tender: Tender, effect: Effect) -> Text {
  var results = effect.lost.map(it => "lose {discount_phrase(tender, it)}")
  results.append(effect.gained.map(it => "gain {discount_phrase(tender, it)}"))
  size = tender.currency.show(effect.change.abs())
  outcome = if effect.change == 0 {
    "leave the total unchanged"
  } else {
    "{if effect.change > 0 { "raise" } else { "lower" }} the total by {size}"
  }

  if results.is_empty() { return "Giving it this lot would {outcome}." }
  "Giving it this lot would {results.join(", ")}, and so {outcome}."
}

fn discount_phrase(tender: Tender, discount: Discount) -> Text {
  firm = tender.firms[tender.bundles[discount.bundle].firm].name
  "a discount of {tender.currency.show(discount.amount)} from {firm} (on {lot_names(tender, discount.lots)})"
}
