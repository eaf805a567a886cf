// The facts of a tender: its lots, who bid what, the discounts on offer and the caps.
import json { Json }
import ./money { Currency, Percent, Price }

pub type LotId = distinct Int
pub type FirmId = distinct Int
pub type BundleId = distinct Int

pub type Count = Int where 1 <= it <= 1_000_000_000

// `units` is the lot's size, such as a number of desks. Capacity and shares are counted in it.
pub data Lot is Json { name: Text, units: Count }

// A bid that has been disqualified holds the grounds.
pub data Bid is Json { price: Price, disqualified: Text? = none }

// `capacity` is the most units that the firm can supply. Disqualifying a firm covers all its bids.
pub data Firm is Json {
  name: Text,
  capacity: Count? = none,
  disqualified: Text? = none,
  bids: Map<LotId, Bid> = Map(),
}

pub type Offer = percent(Percent) | amount(Price)
pub Offer is Json

// What a firm will take off if it wins all of these lots.
pub data Bundle is Json { firm: FirmId, lots: List<LotId>, offer: Offer } where lots.size >= 2

pub fn has_repeats(lots: [LotId]) -> Bool { lots.any(lot => lots.count(it => it == lot) > 1) }

// The most that any one firm may take. `share` is of all units, and `value` is after discounts.
pub data Caps is Json { lots: Count? = none, share: Percent? = none, value: Price? = none }

pub data Tender is Json {
  title: Text = "Untitled tender",
  currency: Currency = :dollar,
  lots: Map<LotId, Lot> = Map(),
  firms: Map<FirmId, Firm> = Map(),
  bundles: Map<BundleId, Bundle> = Map(),
  caps: Caps = Caps {},
}

// Who holds each lot. A lot has one holder at most, and one that's missing here is still open.
pub type Award = Map<LotId, FirmId>

pub fn Tender.bid(self, lot: LotId, firm: FirmId) -> read Bid? {
  (try @firms.get(firm)).bids.get(lot)
}

// Why a bid is out of the running, if it is.
pub fn Tender.disqualification(self, lot: LotId, firm: FirmId) -> Text? {
  claim if result is some(grounds) {
    @firms[firm].disqualified == grounds or @firms[firm].bids[lot].disqualified == grounds
  }

  bidder = try @firms.get(firm)
  bid = try bidder.bids.get(lot)
  if bidder.disqualified is some(grounds) { grounds } else { bid.disqualified }
}

pub fn Tender.is_eligible(self, lot: LotId, firm: FirmId) -> Bool {
  claim result
    == (@lots.has(lot)
      and @firms.get(firm) is some(bidder)
      and bidder.disqualified is none
      and bidder.bids.get(lot) is some(bid)
      and bid.disqualified is none)

  @lots.has(lot) and @bid(lot, firm) is not none and @disqualification(lot, firm) is none
}

// Every lot that's held is held by a valid bid.
pub spec fn is_valid(tender: Tender, award: Award) -> Bool {
  every lot, firm in award { tender.is_eligible(lot, firm) }
}

pub fn Tender.units(self) -> Int {
  claim result == @lots.keys().sum(lot => Int(@lots[lot].units))

  @lots.values().sum(lot => Int(lot.units))
}

// The bundle names one of this tender's firms, and different lots of it.
pub fn Tender.has_parts_of(self, bundle: Bundle) -> Bool {
  claim result
    == (@firms.has(bundle.firm)
      and every lot in bundle.lots { @lots.has(lot) and bundle.lots.count(it => it == lot) <= 1 })

  @firms.has(bundle.firm)
    and bundle.lots.all(lot => @lots.has(lot))
    and not has_repeats(bundle.lots)
}

// Drops what refers to a lot or a firm that has been removed. A bundle goes whole, since its firm
// never offered that discount for fewer lots.
pub fn Tender.drop_orphans(edit self) {
  claim is_without_orphans(old self, self)
  claim every _, bundle in @bundles { @has_parts_of(bundle) }
  claim every _, firm in @firms {
    every lot, _ in firm.bids { @lots.has(lot) }
  }

  for _, edit firm in @firms { firm.bids.retain((lot, _) => @lots.has(lot)) }
  var kept = @bundles
  kept.retain((_, bundle) => @has_parts_of(bundle))
  @bundles = kept
}

// Nothing has changed, except that just the bids and bundles that were orphans have gone.
pub spec fn is_without_orphans(given: Tender, kept: Tender) -> Bool {
  identical(kept, Tender { ..given, firms: kept.firms, bundles: kept.bundles })
    and (every id, bundle in given.bundles { kept.bundles.has(id) == given.has_parts_of(bundle) })
    and (every id, bundle in kept.bundles { given.bundles.get(id) == bundle })
    and (every id, _ in kept.firms { given.firms.has(id) })
    and every id, firm in given.firms {
      kept.firms.get(id) is some(now)
        and identical(now, Firm { ..firm, bids: now.bids })
        and every lot, _ in given.lots { now.bids.get(lot) == firm.bids.get(lot) }
    }
}
