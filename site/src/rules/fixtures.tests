// A tender that's small enough to work out by hand. Its prices are in dollars.
//
//            Oak   Elm   Ash
//   North    100   110    95     10 units
//   South    200   190     –     20 units
//   East     300   280   310     30 units
import random
import ./dossier { Dossier }
import ./locks { Locks }
import ./tender { Award, Bid, Bundle, BundleId, Firm, FirmId, Lot, LotId, Offer, Tender }

pub const north = LotId(1)
pub const south = LotId(2)
pub const east = LotId(3)
pub const oak = FirmId(1)
pub const elm = FirmId(2)
pub const ash = FirmId(3)

pub fn small_tender() -> Tender {
  var tender = Tender { title: "Desks" }
  tender.lots[north] = Lot { name: "North", units: 10 }
  tender.lots[south] = Lot { name: "South", units: 20 }
  tender.lots[east] = Lot { name: "East", units: 30 }
  tender.firms[oak] = bidder("Oak", [(north, 100), (south, 200), (east, 300)])
  tender.firms[elm] = bidder("Elm", [(north, 110), (south, 190), (east, 280)])
  tender.firms[ash] = bidder("Ash", [(north, 95), (east, 310)])
  tender
}

// A tender with just these bids, in dollars. Each lot has 10 units.
pub fn tender_of(bids: [(LotId, FirmId, Int)]) -> Tender {
  named = small_tender()
  var tender = Tender { title: "Desks" }
  for (lot, firm, dollars) in bids {
    tender.lots[lot] = Lot { name: named.lots[lot].name, units: 10 }
    edit entered = tender.firms.get_or_insert(firm, Firm { name: named.firms[firm].name })
    entered.bids[lot] = Bid { price: dollars * 100 }
  }

  tender
}

// The cap is one lot. North has Ash $100, Elm $90 and Oak $130, and South has $120, $50 and $80.
pub fn capped_tender() -> Tender {
  var tender = tender_of([
    (north, ash, 100), (north, elm, 90), (north, oak, 130),
    (south, ash, 120), (south, elm, 50), (south, oak, 80),
  ])

  tender.caps.lots = 1
  tender
}

// Ash's bid for North is over the value cap, unless it wins South too and takes $60 off.
pub fn rescued_tender() -> Tender {
  var tender = tender_of([(north, ash, 120), (south, ash, 30), (north, elm, 40), (south, elm, 20)])
  offer(edit tender, ash, [north, south], :amount(60_00))
  tender.caps.value = 100_00
  tender
}

// Ash bids $100 for North and $50 for South, with $30 off both. Elm bids $45 for South and $70 for
// East.
pub fn bundled_tender() -> Tender {
  var tender = tender_of([(north, ash, 100), (south, ash, 50), (south, elm, 45), (east, elm, 70)])
  offer(edit tender, ash, [north, south], :amount(30_00))
  tender
}

fn bidder(name: Str, dollars: [(LotId, Int)]) -> Firm {
  Firm { name, bids: Map.of(dollars, ((lot, price)) => (lot, Bid { price: price * 100 })) }
}

pub fn offer(edit tender: Tender, firm: FirmId, lots: [LotId], terms: Offer) {
  tender.bundles[BundleId(tender.bundles.size + 1)] = Bundle { firm, lots, offer: terms }
}

// The holders of the first lot, the second and so on.
pub fn award_to(firms: [FirmId?]) -> Award {
  var award = Award()
  for at, holder in firms {
    if holder is some(firm) { award[LotId(at + 1)] = firm }
  }

  award
}

// A tiny tender that's full of ties, gaps, overlapping offers and tight limits.
pub fn random_tender(seed: u32) -> Tender {
  var dice = random.new(seed), tender = Tender {}
  scale = [1, 137, 40_000_000_000][dice.below(3)]
  for n in 1..=2 + dice.below(4) {
    tender.lots[LotId(n)] = Lot { name: "Lot {n}", units: 1 + dice.below(4) }
  }

  lots = tender.lots.keys()
  for n in 1..=3 {
    var firm = Firm { name: "Firm {n}" }
    if dice.below(3) == 0 { firm.capacity = 1 + dice.below(8) }
    if dice.below(12) == 0 { firm.disqualified = "Debarred" }
    for lot in lots.filter(_ => dice.below(6) > 0) {
      firm.bids[lot] = Bid { price: (5 + dice.below(4)) * scale / 2 }
      if dice.below(8) == 0 { firm.bids[lot].disqualified = "Late" }
    }

    tender.firms[FirmId(n)] = firm
  }

  for _ in 0..dice.below(9) {
    together = lots.filter(_ => dice.below(2) == 0)
    terms: Offer = if dice.below(2) == 0 {
      :percent(1 + dice.below(50_00))
    } else {
      :amount(1 + dice.below(8 * scale))
    }

    if together.size >= 2 {
      offer(edit tender, FirmId(1 + dice.below(3)), together, terms)
    }
  }

  if dice.below(2) == 0 { tender.caps.lots = 1 + dice.below(4) }
  if dice.below(3) == 0 { tender.caps.share = 1 + dice.below(100_00) }
  if dice.below(3) == 0 { tender.caps.value = 1 + dice.below(12 * scale) }
  tender
}

// A valid award, which may leave lots open or break limits. One firm is favored, so that it often
// earns several discounts.
pub fn random_award(tender: Tender, seed: u32) -> Award {
  var dice = random.new(~seed), award = Award()
  favorite = dice.below(3)
  for lot, _ in tender.lots {
    firm = FirmId(1 + if dice.below(2) == 0 { favorite } else { dice.below(4) })
    if tender.is_eligible(lot, firm) { award[lot] = firm }
  }

  award
}

// Locks about a third of the lots, as they stand in this award.
pub fn random_locks(tender: Tender, award: Award, seed: u32) -> Locks {
  var dice = random.new(seed ^ 0x5555)
  Map.of(tender.lots.keys().filter(_ => dice.below(3) == 0), lot => (lot, award.get(lot)))
}

// Changes one price, discount, limit, disqualification or holder in a random tender.
pub fn disturb(edit dossier: Dossier, seed: u32) {
  var dice = random.new(seed), tender = dossier.tender
  (lot, firm) = (LotId(1 + dice.below(tender.lots.size)), FirmId(1 + dice.below(3)))
  edit bid = tender.firms[firm].bids.get_or_insert(lot, Bid { price: 3 })
  match dice.below(7) {
    0 => bid.price += 1
    1 => bid.price = max(bid.price - 1, 1)
    2 => bid.disqualified = if bid.disqualified is none { "Late" } else { none }
    3 => offer(edit tender, firm, [north, south], :percent(1 + dice.below(50_00)))
    4 => tender.caps.lots = 1 + dice.below(5)
    else => dossier.give(lot, firm)
  }

  dossier.revise(tender)
}

// A tender of any size, with close prices, three bundles from each firm, and caps that bind.
pub fn realistic_tender(seed: u32, lot_count: Int, firm_count: Int) -> Tender {
  var dice = random.new(seed), tender = Tender {}
  for n in 1..=lot_count {
    tender.lots[LotId(n)] = Lot { name: "Lot {n}", units: 50 + dice.below(400) }
  }

  fair_share = tender.units() / firm_count
  for n in 1..=firm_count {
    unit_price = 580_00 + dice.below(60_00)
    var firm = Firm { name: "Firm {n}", capacity: fair_share + dice.below(2 * fair_share) }
    for id, lot in tender.lots {
      if dice.below(8) > 0 {
        firm.bids[id] = Bid { price: lot.units * (unit_price + dice.below(60_00)) }
      }
    }

    tender.firms[FirmId(n)] = firm
    for size in 2..=4 {
      first = dice.below(lot_count - size)
      offer(edit tender, FirmId(n), tender.lots.keys()[first..first + size], :percent(size * 1_25))
    }
  }

  tender.caps.lots = lot_count / firm_count + 2
  tender.caps.value = fair_share * 1_200_00
  tender
}

// Twenty lots and eight firms, with close prices and a cap of three lots.
pub fn crowded_tender() -> Tender {
  var tender = Tender {}
  for lot in 1..=20 {
    tender.lots[LotId(lot)] = Lot { name: "Lot {lot}", units: 10 }
  }

  for firm in 1..=8 {
    tender.firms[FirmId(firm)] = bidder("Firm {firm}", tender.lots.keys().map(id => {
      lot = Int(id)
      (id, 1000 + 20 * firm + (37 * lot * firm + 11 * lot * lot) % 101)
    }))
  }

  tender.caps.lots = 3
  tender
}

// Oak bids $100 for each lot and Elm $101, and Oak takes 2% off each of these pairs of lots.
pub fn paired_tender(lot_count: Int, pairs: [(Int, Int)]) -> Tender {
  var tender = Tender {}
  for n in 1..=lot_count { tender.lots[LotId(n)] = Lot { name: "Lot {n}", units: 1 } }
  tender.firms[oak] = bidder("Oak", tender.lots.keys().map(lot => (lot, 100)))
  tender.firms[elm] = bidder("Elm", tender.lots.keys().map(lot => (lot, 101)))
  for (a, b) in pairs {
    offer(edit tender, oak, [LotId(a), LotId(b)], :percent(2_00))
  }

  tender
}

pub fn row_pairs(lot_count: Int) -> List<(Int, Int)> {
  List.filled_by(lot_count - 1, at => (at + 1, at + 2))
}

pub fn every_pair(lot_count: Int) -> List<(Int, Int)> {
  var pairs = List<(Int, Int)>()
  for second in 2..=lot_count {
    for first in 1..second { pairs.push((first, second)) }
  }

  pairs
}
