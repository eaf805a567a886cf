// What each lot costs: its winning bid, less its share of the applied discount that it's in.
import ./discounts { Discount, amount }
import ./ledger { Ledger }
import ./pricing { applied, total, winning_bid, winning_bids }
import ./shares { are_shares, share_out }
import ./tender { Award, LotId, Tender }

pub data Cost { bid: Int, discount: Int }

pub fn Cost.to_pay(self) -> Int {
  claim result + @discount == @bid

  @bid - @discount
}

// One for each lot, in the tender's order. An open lot's is nothing.
pub fn lot_costs(ledger: Ledger) -> List<Cost> {
  spec tender = ledger.tender()
  spec award = ledger.award
  spec lots = tender.lots.keys()
  claim result.size == lots.size
  claim every at, cost in result { cost.bid == winning_bid(tender, award, lots[at]) }
  claim every discount in applied(tender, award) {
    are_shares(
      discount.amount,
      bids_in(tender, award, discount),
      within(lots, discount, result.map(cost => cost.discount)),
    )
  }

  // A lot that's in no applied discount costs just its bid.
  claim every at, cost in result {
    cost.discount == 0 or any discount in applied(tender, award) { discount.lots.has(lots[at]) }
  }

  // No purchase order is for less than nothing or more than its bid, and they add up to the total.
  claim every cost in result { 0 <= cost.discount <= cost.bid }
  claim result.sum(cost => cost.bid) == winning_bids(tender, award)
  claim result.sum(cost => cost.discount) == applied(tender, award).sum(amount)

  ids = ledger.tender().lots.keys()
  bids = ids.map(lot => held_bid(ledger.tender(), ledger.award, lot))
  var off = List.filled(ids.size, 0)
  for discount in ledger.applied() {
    weights = List.filled_by(ids.size, at => if discount.lots.has(ids[at]) { bids[at] } else { 0 })
    for at, share in share_out(discount.amount, weights) { off[at] += share }
  }

  List.filled_by(ids.size, at => Cost { bid: bids[at], discount: off[at] })
}

pub fn added_up(costs: [Cost]) -> Cost {
  Cost { bid: costs.sum(cost => cost.bid), discount: costs.sum(cost => cost.discount) }
}

fn held_bid(tender: Tender, award: Award, lot: LotId) -> Int {
  holder = award.get(lot) else return 0
  tender.bid(lot, holder)?.price else 0
}

// The winning bid for each of the tender's lots that's in the discount, and 0 for the others.
pub spec fn bids_in(tender: Tender, award: Award, discount: Discount) -> [Int] {
  tender.lots.keys()
    .map(lot => if discount.lots.has(lot) { winning_bid(tender, award, lot) } else { 0 })
}

pub spec fn within(lots: [LotId], discount: Discount, cents: [Int]) -> [Int] {
  range_list(0, lots.size).map(at => if discount.lots.has(lots[at]) { cents[at] } else { 0 })
}
