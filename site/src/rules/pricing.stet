// What an award costs: each firm's bids for the lots it holds, less the discounts it has earned.
import ./discounts { Discount, amount, best_combination, share_no_lot }
import ./money { Cents, percent_of }
import ./tender { Award, Bundle, FirmId, LotId, Tender }

// All that one firm has won. `gross` is the sum of its bids.
pub data Contract { lots: List<LotId>, units: Int, gross: Int, discounts: List<Discount> }

pub fn Contract.saving(self) -> Int { @discounts.sum(amount) }
pub fn Contract.net(self) -> Int { @gross - @saving() }

pub fn contract(tender: Tender, award: Award, firm: FirmId) -> Contract {
  claim every discount in result.discounts { is_earned(tender, award, firm, discount) }
  claim share_no_lot(result.discounts)

  lots = tender.lots.keys().filter(lot => award.get(lot) == firm)
  Contract {
    lots,
    units: lots.sum(lot => Int(tender.lots[lot].units)),
    gross: sum_of_bids(tender, firm, lots),
    discounts: best_combination(earned(tender, award, firm)),
  }
}

pub fn total(tender: Tender, award: Award) -> Int {
  tender.firms.keys().sum(firm => contract(tender, award, firm).net())
}

// The discounts that are in the total.
pub fn applied(tender: Tender, award: Award) -> List<Discount> {
  tender.firms.keys().flat_map(firm => contract(tender, award, firm).discounts)
}

// The discount is one that this firm offered, and the firm holds every lot in it.
pub spec fn is_earned(tender: Tender, award: Award, firm: FirmId, discount: Discount) -> Bool {
  tender.bundles.get(discount.bundle) is some(bundle)
    and bundle.firm == firm
    and discount.lots == bundle.lots
    and discount.amount == worth(tender, bundle)
    and every lot in bundle.lots { award.get(lot) == firm }
}

fn earned(tender: Tender, award: Award, firm: FirmId) -> List<Discount> {
  claim every discount in result { is_earned(tender, award, firm, discount) }

  var found = List<Discount>()
  for id, bundle in tender.bundles {
    if bundle.firm == firm and bundle.lots.all(lot => award.get(lot) == firm) {
      found.push(Discount { bundle: id, lots: bundle.lots, amount: worth(tender, bundle) })
    }
  }

  found
}

// What a bundle takes off. A percentage is rounded once, on the sum of its lots.
pub fn worth(tender: Tender, bundle: Bundle) -> Cents {
  claim result <= list_price(tender, bundle)

  price = list_price(tender, bundle)
  match bundle.offer {
    :percent(percent) => percent_of(price, percent)
    :amount(cents) => min(cents, price)
  }
}

pub fn list_price(tender: Tender, bundle: Bundle) -> Cents {
  sum_of_bids(tender, bundle.firm, bundle.lots)
}

fn sum_of_bids(tender: Tender, firm: FirmId, lots: [LotId]) -> Cents {
  lots.sum(lot => if tender.bid(lot, firm) is some(bid) { Int(bid.price) } else { 0 })
}
