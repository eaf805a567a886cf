// What an award costs: each firm's bids for the lots it holds, less the discounts it has earned.
import ./discounts {
  Discount, amount, best_combination, left_out_overlaps, none_saves_more, share_no_lot,
}
import ./money { Cents, percent_of }
import ./tender { Award, Bundle, BundleId, FirmId, LotId, Tender }

part pricing_proofs

// All that one firm has won. `gross` is the sum of its bids.
pub data Contract { lots: List<LotId>, units: Int, gross: Int, discounts: List<Discount> }

pub fn Contract.saving(self) -> Int { @discounts.sum(amount) }

pub fn Contract.net(self) -> Int {
  claim result + @discounts.sum(amount) == @gross

  @gross - @saving()
}

pub fn contract(tender: Tender, award: Award, firm: FirmId) -> Contract {
  claim every discount in result.discounts { is_earned(tender, award, firm, discount) }
  claim share_no_lot(result.discounts)
  claim result.discounts == best_combination(earned(tender, award, firm))
  claim result.units == result.lots.sum(lot => Int(tender.lots[lot].units))
  claim result.gross == result.lots.sum(lot => cents_bid(tender, firm, lot))
  claim result.gross == bids_won(tender, award, firm)

  // However the offers pile up, a firm never ends up owing the buyer money.
  claim 0 <= result.discounts.sum(amount) <= result.gross
  claim every lot: LotId {
    result.lots.has(lot) == (tender.lots.has(lot) and award.get(lot) == firm)
  }

  discounts = best_combination(earned(tender, award, firm))
  proof within_the_bids(tender, award, firm, discounts)
  contract_with(tender, award, firm, discounts)
}

// The contract under a changed award, which is quick if the firm has earned just what it had.
pub fn contract_after(
  tender: Tender,
  before: Award,
  had: Contract,
  after: Award,
  firm: FirmId,
) -> Contract {
  proved require contract(tender, before, firm) returns _ and had == contract(tender, before, firm)
  claim contract(tender, after, firm) returns _ and result == contract(tender, after, firm)

  if completed(tender, after, firm) != completed(tender, before, firm) {
    return contract(tender, after, firm)
  }

  contract_with(tender, after, firm, had.discounts)
}

fn contract_with(
  tender: Tender,
  award: Award,
  firm: FirmId,
  take discounts: List<Discount>,
) -> Contract {
  lots = tender.lots.keys().filter(lot => award.get(lot) == firm)
  units = lots.sum(lot => Int(tender.lots[lot].units))
  gross = lots.sum(lot => cents_bid(tender, firm, lot))
  Contract { lots, units, gross, discounts }
}

pub fn total(tender: Tender, award: Award) -> Int {
  claim result == winning_bids(tender, award) - applied(tender, award).sum(amount)
  claim 0 <= result <= winning_bids(tender, award)

  proof add_up_by_firm(tender, award)
  won = contracts(tender, award)
  cents = total_of(won)
  proof add_up_contracts(tender, award, tender.firms.keys(), won)
  cents
}

// One for each firm, in the tender's order. With `map`, a ledger can't prove that this returns.
pub fn contracts(tender: Tender, award: Award) -> List<Contract> {
  var won = List<Contract>()
  for firm in tender.firms.keys() { won.push(contract(tender, award, firm)) }
  won
}

pub fn total_of(won: [Contract]) -> Int { won.sum(it => it.net()) }
pub fn applied_in(won: [Contract]) -> List<Discount> { won.flat_map(it => it.discounts) }

// Each lot counts once, at the price that its holder bid.
pub spec fn winning_bids(tender: Tender, award: Award) -> Int {
  tender.lots.keys().sum(lot => winning_bid(tender, award, lot))
}

pub spec fn winning_bid(tender: Tender, award: Award, lot: LotId) -> Int {
  holder = award.get(lot) else return 0
  firm = tender.firms.get(holder) else return 0
  firm.bids.get(lot)?.price else 0
}

// The discounts that are in the total.
pub fn applied(tender: Tender, award: Award) -> List<Discount> {
  claim share_no_lot(result)
  claim every discount in result { is_due(tender, award, discount) }

  // A fixed discount is taken off in full or not at all.
  claim every discount in result {
    if tender.bundles[discount.bundle].offer is :amount(cents) { discount.amount == cents }
  }

  claim every firm, _ in tender.firms {
    contract(tender, award, firm) returns _
      and offered_by(tender, firm, result) == contract(tender, award, firm).discounts
  }

  claim result.sum(amount)
    == tender.firms.keys().sum(firm => contract(tender, award, firm).discounts.sum(amount))

  won = contracts(tender, award)
  proof gather_discounts(tender, award, tender.firms.keys(), won)
  applied_in(won)
}

// If a firm holds all of a bundle's lots, and it isn't set aside, some discount of its contract
// covers one of them.
pub proof fn held_bundle_is_discounted(tender: Tender, award: Award, id: BundleId, bundle: Bundle) {
  require tender.bundles.get(id) == bundle and not is_set_aside(tender, bundle)
  require every lot in bundle.lots { award.get(lot) == bundle.firm }
  claim if contract(tender, award, bundle.firm) returns won {
    any it in won.discounts {
      any lot in it.lots { bundle.lots.has(lot) }
    }
  }

  if earned(tender, award, bundle.firm) returns all {
    if all.first_where(it => it.bundle == id) is some(discount) {
      left_out_overlaps(all, discount)
      prove discount.lots.has(bundle.lots[0])
    }
  }
}

// The buyer never overpays: no other choice among the discounts that are due saves more.
pub proof fn applied_saves_most(tender: Tender, award: Award, other: [Discount]) {
  require every discount in other { is_due(tender, award, discount) }
  require share_no_lot(other)
  claim if applied(tender, award) returns used { other.sum(amount) <= used.sum(amount) }

  if applied(tender, award) returns used {
    prove every firm, _ in tender.firms {
      offered_by(tender, firm, other).sum(amount) <= offered_by(tender, firm, used).sum(amount)
    } by {
      firm_saves_most(tender, award, firm, offered_by(tender, firm, other))
    }

    saves_more_in_all(tender, other, used)
  }
}

pub spec fn offered_by(tender: Tender, firm: FirmId, discounts: [Discount]) -> [Discount] {
  claim if share_no_lot(discounts) { share_no_lot(result) }

  discounts.filter(it => tender.bundles.get(it.bundle)?.firm == firm)
}

// One of the tender's bidders has earned the discount.
pub spec fn is_due(tender: Tender, award: Award, discount: Discount) -> Bool {
  tender.bundles.get(discount.bundle) is some(bundle)
    and tender.firms.has(bundle.firm)
    and is_earned(tender, award, bundle.firm, discount)
}

// The discount is one that this firm offered, and the firm holds every lot in it.
pub spec fn is_earned(tender: Tender, award: Award, firm: FirmId, discount: Discount) -> Bool {
  tender.bundles.get(discount.bundle) is some(bundle)
    and bundle.firm == firm
    and discount.lots == bundle.lots
    and worth(tender, bundle) == discount.amount
    and discount.amount <= bids_among(tender, firm, tender.lots.keys(), discount.lots)
    and every lot in bundle.lots { award.get(lot) == firm }
}

fn earned(tender: Tender, award: Award, firm: FirmId) -> List<Discount> {
  claim every discount in result { is_earned(tender, award, firm, discount) }
  claim every id, bundle in tender.bundles {
    if bundle.firm == firm
        and not is_set_aside(tender, bundle)
        and (every lot in bundle.lots { award.get(lot) == firm }) {
      any discount in result { discount.bundle == id }
    }
  }

  valued(tender, completed(tender, award, firm))
}

// The firm's bundles of which it holds every lot.
fn completed(tender: Tender, award: Award, firm: FirmId) -> List<BundleId> {
  claim every id: BundleId {
    result.has(id)
      == (tender.bundles.get(id) is some(bundle)
        and bundle.firm == firm
        and every lot in bundle.lots { award.get(lot) == firm })
  }

  var found = List<BundleId>()
  for id, bundle in tender.bundles {
    if bundle.firm == firm and bundle.lots.all(lot => award.get(lot) == firm) { found.push(id) }
  }

  found
}

fn valued(tender: Tender, ids: [BundleId]) -> List<Discount> {
  claim every it in result {
    ids.has(it.bundle)
      and tender.bundles.get(it.bundle) is some(bundle)
      and it.lots == bundle.lots
      and worth(tender, bundle) == it.amount
  }

  claim every id in ids {
    tender.bundles.get(id) is some(bundle)
      and (is_set_aside(tender, bundle) or any it in result { it.bundle == id })
  }

  var found = List<Discount>()
  for id in ids {
    bundle = tender.bundles[id]
    cents = worth(tender, bundle) else continue
    found.push(Discount { bundle: id, lots: bundle.lots, amount: cents })
  }

  found
}

// What a bundle takes off, unless it's set aside. A percentage is rounded once, on its lots' sum.
pub fn worth(tender: Tender, bundle: Bundle) -> Cents? {
  claim (result is none) == is_set_aside(tender, bundle)
  claim if result is some(off) { off <= list_price(tender, bundle) }
  claim if bundle.offer is :percent(percent) {
    result is some(off) and -5_000 < off * 10_000 - list_price(tender, bundle) * percent <= 5_000
  }

  claim if bundle.offer is :amount(cents) { result is none or result == cents }

  price = list_price(tender, bundle)
  match bundle.offer {
    :percent(percent) => percent_of(price, percent)
    :amount(cents) => if cents <= price { Cents(cents) } else { none }
  }
}

// It's a fixed discount that's more than its firm's bids for its lots.
pub spec fn is_set_aside(tender: Tender, bundle: Bundle) -> Bool {
  bundle.offer is :amount(cents)
    and cents > bids_among(tender, bundle.firm, tender.lots.keys(), bundle.lots)
}

// What a bundle's lots cost before its discount.
pub fn list_price(tender: Tender, bundle: Bundle) -> Cents {
  claim result == bids_among(tender, bundle.firm, tender.lots.keys(), bundle.lots)

  lots = tender.lots.keys().filter(lot => bundle.lots.has(lot))
  lots.sum(lot => cents_bid(tender, bundle.firm, lot))
}

fn cents_bid(tender: Tender, firm: FirmId, lot: LotId) -> Int {
  claim if tender.is_eligible(lot, firm) { result == tender.firms[firm].bids[lot].price }

  if tender.bid(lot, firm) is some(bid) { bid.price } else { 0 }
}
