// A tender that's small enough to work out by hand. Its prices are in dollars.
//
//            Oak   Elm   Ash
//   North    100   110    95     10 units
//   South    200   190     –     20 units
//   East     300   280   310     30 units
import ./tender { Award, Bid, Bundle, BundleId, Firm, FirmId, Lot, LotId, Offer, Tender }

pub const north = LotId(1)
pub const south = LotId(2)
pub const east = LotId(3)
pub const oak = FirmId(1)
pub const elm = FirmId(2)
pub const ash = FirmId(3)

pub fn small_tender() -> Tender {
  var tender = Tender { title: "Desks" }
  tender.lots[north] = Lot { name: "North", units: 10 }
  tender.lots[south] = Lot { name: "South", units: 20 }
  tender.lots[east] = Lot { name: "East", units: 30 }
  tender.firms[oak] = bidder("Oak", [(north, 100), (south, 200), (east, 300)])
  tender.firms[elm] = bidder("Elm", [(north, 110), (south, 190), (east, 280)])
  tender.firms[ash] = bidder("Ash", [(north, 95), (east, 310)])
  tender
}

fn bidder(name: Str, dollars: [(LotId, Int)]) -> Firm {
  Firm { name, bids: Map.of(dollars, ((lot, price)) => (lot, Bid { price: price * 100 })) }
}

pub fn offer(edit tender: Tender, firm: FirmId, lots: [LotId], terms: Offer) {
  tender.bundles[BundleId(tender.bundles.size + 1)] = Bundle { firm, lots, offer: terms }
}

// The holders of the first lot, the second and so on.
pub fn award_to(firms: [FirmId?]) -> Award {
  var award = Award()
  for at, holder in firms {
    if holder is some(firm) { award[LotId(at + 1)] = firm }
  }

  award
}
