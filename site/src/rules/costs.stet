// What each lot costs: its winning bid, less its share of the applied discount that it's in.
import ./discounts { Discount, amount }
import ./ledger { Ledger }
import ./pricing { applied, winning_bid, winning_bids }
import ./shares { are_shares, share_out }
import ./tender { Award, LotId, Tender }

pub data Cost { bid: Int, discount: Int }

pub fn Cost.to_pay(self) -> Int {
  claim result + @discount == @bid

  @bid - @discount
}

// One for each lot, in the tender's order. An open lot's is nothing.
pub fn lot_costs(ledger: Ledger) -> List<Cost> {
  spec tender = ledger.tender()
  spec award = ledger.award
  spec lots = tender.lots.keys()
  claim result.size == lots.size
  claim every at, cost in result { cost.bid == winning_bid(tender, award, lots[at]) }
  claim every discount in applied(tender, award) {
    shares_of(tender, award, discount) returns _ and every at, cost in result {
      if discount.lots.has(lots[at]) { cost.discount == shares_of(tender, award, discount)[at] }
    }
  }

  // A lot that's in no applied discount costs just its bid.
  claim every at, cost in result {
    cost.discount == 0 or any discount in applied(tender, award) { discount.lots.has(lots[at]) }
  }

  // No purchase order is for less than nothing or more than its bid, and they add up to the total.
  claim every cost in result { 0 <= cost.discount <= cost.bid }
  claim result.sum(cost => cost.bid) == winning_bids(tender, award)
  claim result.sum(cost => cost.discount) == applied(tender, award).sum(amount)

  ids = ledger.tender().lots.keys()
  discounts = ledger.applied()
  var off = List.filled(ids.size, 0)
  for done, discount in discounts {
    invariant off.size == ids.size and off.sum() == discounts[..done].sum(amount)
    invariant every at, cents in off {
      0 <= cents <= winning_bid(tender, award, ids[at])
        and (cents == 0 or any k in 0..done { discounts[k].lots.has(ids[at]) })
    }

    invariant every k in 0..done {
      shares_of(tender, award, discounts[k]) returns _ and every at, cents in off {
        if discounts[k].lots.has(ids[at]) { cents == shares_of(tender, award, discounts[k])[at] }
      }
    }

    off = plus(off, shares_of(ledger.tender(), ledger.award, discount))
  }

  var costs = List<Cost>()
  for at, lot in ids {
    costs.push(Cost { bid: held_bid(ledger.tender(), ledger.award, lot), discount: off[at] })
  }

  costs
}

pub fn added_up(costs: [Cost]) -> Cost {
  claim result.bid - result.discount == costs.sum(cost => cost.bid - cost.discount)

  Cost { bid: costs.sum(cost => cost.bid), discount: costs.sum(cost => cost.discount) }
}

// Each lot's share of one discount, in the tender's order, which settles a tie.
pub fn shares_of(tender: Tender, award: Award, discount: Discount) -> List<Int> {
  spec lots = tender.lots.keys()
  spec bids =
    lots.map(lot => if discount.lots.has(lot) { winning_bid(tender, award, lot) } else { 0 })
  claim are_shares(discount.amount, bids, result)
  claim every at, share in result { 0 <= share <= bids[at] }

  weights = tender.lots.keys()
    .map(lot => if discount.lots.has(lot) { held_bid(tender, award, lot) } else { 0 })
  prove weights == bids
  share_out(discount.amount, weights)
}

fn held_bid(tender: Tender, award: Award, lot: LotId) -> Int {
  holder = award.get(lot) else return 0
  tender.bid(lot, holder)?.price else 0
}

fn plus(take sums: List<Int>, added: [Int]) -> List<Int> {
  require sums.size == added.size
  claim result.size == added.size and result.sum() == (old sums).sum() + added.sum()
  claim every at, sum in result { sum == (old sums)[at] + added[at] }

  for at, cents in added { sums[at] += cents }
  sums
}
