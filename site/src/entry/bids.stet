// Entering lots, bidders and bids. An id that's none adds a new one.
import ../rules/tender { Bid, Firm, FirmId, Lot, LotId, Tender }
import ./names { firm_named, lot_named }
import ./typed { refusal }

pub fn save_lot(edit tender: Tender, id: LotId?, name: Str, units: Str) -> ignorable LotId {
  lot = Lot { name: typed.words(name, "Give the lot a name."), units: typed.count(units, "Units") }
  if lot_named(tender, name) is some(other) and id != other {
    fail refusal("There's already a lot called {tender.lots[other].name}.")
  }

  place = id else LotId(next_number(tender.lots.keys().map(it => Int(it))))
  tender.lots[place] = lot
  place
}

pub fn save_firm(
  edit tender: Tender,
  id: FirmId?,
  name: Str,
  capacity: Str = "",
  disqualified: Str = "",
) -> ignorable FirmId {
  claim if id is none { keeps_disqualifications(old tender, tender) }

  if firm_named(tender, name) is some(other) and id != other {
    fail refusal("There's already a bidder called {tender.firms[other].name}.")
  }

  firm_name = typed.words(name, "Give the bidder a name.")
  most = if capacity.is_blank() { none } else { some(typed.count(capacity, "Capacity")) }
  place = id else FirmId(next_number(tender.firms.keys().map(it => Int(it))))
  edit firm = tender.firms.get_or_insert(place, Firm { name: firm_name })
  (firm.name, firm.capacity) = (firm_name, most)
  firm.disqualified = typed.optional_words(disqualified)
  place
}

// A blank withdraws the bid.
pub fn set_price(edit tender: Tender, lot: LotId, firm: FirmId, text: Str) {
  claim keeps_disqualifications(old tender, tender)

  if text.is_blank() {
    if tender.bid(lot, firm)?.disqualified is not none {
      fail refusal("It's disqualified, so reinstate it before you remove it.")
    }

    return tender.firms[firm].bids.retain((other, _) => other != lot)
  }

  price = typed.price(text, tender.currency)
  tender.firms[firm].bids.get_or_insert(lot, Bid { price }).price = price
}

// Each firm or bid that was disqualified still is, on the same grounds.
pub spec fn keeps_disqualifications(before: Tender, after: Tender) -> Bool {
  every id, firm in before.firms {
    after.firms.get(id) is some(now)
      and now.disqualified == firm.disqualified
      and every lot, bid in firm.bids {
        if bid.disqualified is some(grounds) { now.bids.get(lot)?.disqualified == grounds }
      }
  }
}

// With no grounds, the bid is reinstated.
pub fn disqualify(edit tender: Tender, lot: LotId, firm: FirmId, grounds: Text?) {
  if tender.bid(lot, firm) is none { fail refusal("That bid has been removed.") }
  tender.firms[firm].bids[lot].disqualified = grounds
}

// A file may already use the highest number that there is.
pub fn next_number(used: [Int]) -> Int {
  claim not used.has(result)

  var number = (used.max() else 0).checked_add(1) else 1
  while used.has(number) { number += 1 }
  number
}

expect next_number([1, 5]) == 6 and next_number([1, Int.max_value()]) == 2
