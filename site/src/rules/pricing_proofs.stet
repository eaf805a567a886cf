part of pricing

// Why a firm's discounts never exceed its bids: each is at most the bids for its own lots, and no
// lot is in two of them.

spec fn bids_among(tender: Tender, firm: FirmId, lots: [LotId], wanted: [LotId]) -> Int {
  lots.filter(lot => wanted.has(lot)).sum(lot => cents_bid(tender, firm, lot))
}

proof fn within_the_bids(tender: Tender, award: Award, firm: FirmId, discounts: [Discount]) {
  require every discount in discounts { is_earned(tender, award, firm, discount) }
  require share_no_lot(discounts)
  claim discounts.sum(amount) <= tender.lots.keys()
    .filter(lot => award.get(lot) == firm)
    .sum(lot => cents_bid(tender, firm, lot))

  // Each discount is at most the bids for its own lots.
  sum_le(discounts, amount, it => bids_among(tender, firm, tender.lots.keys(), it.lots))
  each_bid_counts_once(tender, award, firm, discounts, tender.lots.keys())
}

proof fn each_bid_counts_once(
  tender: Tender,
  award: Award,
  firm: FirmId,
  discounts: [Discount],
  lots: [LotId],
) {
  require every discount in discounts {
    every lot in discount.lots { award.get(lot) == firm }
  }

  require share_no_lot(discounts)
  claim discounts.sum(it => bids_among(tender, firm, lots, it.lots))
    <= lots.filter(lot => award.get(lot) == firm).sum(lot => cents_bid(tender, firm, lot))

  if lots.is_empty() { return }
  each_bid_counts_once(tender, award, firm, discounts, lots[1..])
  first_bid_counts_once(tender, firm, discounts, lots)
}

proof fn first_bid_counts_once(tender: Tender, firm: FirmId, discounts: [Discount], lots: [LotId]) {
  require share_no_lot(discounts) and lots.size > 0
  claim discounts.sum(it => bids_among(tender, firm, lots, it.lots))
    == discounts.sum(it => bids_among(tender, firm, lots[1..], it.lots))
      + if any it in discounts { it.lots.has(lots[0]) } {
        cents_bid(tender, firm, lots[0])
      } else {
        0
      }

  if not discounts.is_empty() { first_bid_counts_once(tender, firm, discounts[1..], lots) }
}

// Why the total is exact: adding up the winning bids by firm is the same as adding them up by lot.

spec fn bids_won(tender: Tender, award: Award, firm: FirmId) -> Int {
  tender.lots.keys().filter(lot => award.get(lot) == firm).sum(lot => cents_bid(tender, firm, lot))
}

proof fn add_up_by_firm(tender: Tender, award: Award) {
  claim tender.firms.keys().sum(firm => bids_won(tender, award, firm))
    == winning_bids(tender, award)

  sum_by_rows_or_columns(
    tender.firms.keys(),
    tender.lots.keys(),
    (firm, lot) => if award.get(lot) == firm { cents_bid(tender, firm, lot) } else { 0 },
    firm => bids_won(tender, award, firm),
    lot => winning_bid(tender, award, lot),
  )
}

spec fn are_contracts(tender: Tender, award: Award, firms: [FirmId], won: [Contract]) -> Bool {
  won.size == firms.size and every at, firm in firms {
    contract(tender, award, firm) returns _ and won[at] == contract(tender, award, firm)
  }
}

proof fn add_up_contracts(tender: Tender, award: Award, firms: [FirmId], won: [Contract]) {
  require are_contracts(tender, award, firms, won)
  require every firm in firms { contract(tender, award, firm) returns _ }
  require every it in won { it.net() returns _ }
  claim won.sum(it => it.net()) + firms.sum(it => contract(tender, award, it).discounts.sum(amount))
    == firms.sum(it => bids_won(tender, award, it))
  claim 0 <= won.sum(it => it.net()) <= firms.sum(it => bids_won(tender, award, it))

  if not firms.is_empty() { add_up_contracts(tender, award, firms[1..], won[1..]) }
}

// Why the applied discounts are just each firm's: no two firms hold the same lot.

proof fn gather_discounts(tender: Tender, award: Award, firms: [FirmId], won: [Contract]) {
  require are_contracts(tender, award, firms, won)
  require every j in 0..firms.size {
    every i in 0..j { firms[i] != firms[j] }
  }

  spec all = won.flat_map(it => it.discounts)
  claim share_no_lot(all)
  claim every discount in all {
    any firm in firms { is_earned(tender, award, firm, discount) }
  }

  claim every at, firm in firms { offered_by(tender, firm, all) == won[at].discounts }
  claim all.sum(amount) == firms.sum(firm => contract(tender, award, firm).discounts.sum(amount))

  if firms.is_empty() { return }
  last = firms.size - 1
  gather_discounts(tender, award, firms[..last], won[..last])
  found = won[..last].flat_map(it => it.discounts)
  prove all == found + won[last].discounts
  prove offered_by(tender, firms[last], found).is_empty()
  adds_to_one_firm(tender, firms[last], found, won[last].discounts)
}

// Why the applied discounts save most: any other choice splits up by firm, and no part beats its
// firm's contract.

proof fn adds_to_one_firm(tender: Tender, firm: FirmId, found: [Discount], added: [Discount]) {
  require every it in added { tender.bundles.get(it.bundle)?.firm == firm }
  claim offered_by(tender, firm, found + added) == offered_by(tender, firm, found) + added
  claim every other: FirmId {
    other == firm or offered_by(tender, other, found + added) == offered_by(tender, other, found)
  }
}

proof fn firm_saves_most(tender: Tender, award: Award, firm: FirmId, other: [Discount]) {
  require every discount in other { is_earned(tender, award, firm, discount) }
  require share_no_lot(other)
  claim if contract(tender, award, firm) returns won {
    other.sum(amount) <= won.discounts.sum(amount)
  }

  if earned(tender, award, firm) returns all { none_saves_more(all, other) }
}

proof fn saves_more_in_all(tender: Tender, less: [Discount], more: [Discount]) {
  require every it in less + more {
    tender.bundles.get(it.bundle) is some(bundle) and tender.firms.has(bundle.firm)
  }

  require every firm, _ in tender.firms {
    offered_by(tender, firm, less).sum(amount) <= offered_by(tender, firm, more).sum(amount)
  }

  claim less.sum(amount) <= more.sum(amount)

  add_up_by_offerer(tender, less)
  add_up_by_offerer(tender, more)
}

proof fn add_up_by_offerer(tender: Tender, discounts: [Discount]) {
  require every it in discounts {
    tender.bundles.get(it.bundle) is some(bundle) and tender.firms.has(bundle.firm)
  }

  claim tender.firms.keys().sum(firm => offered_by(tender, firm, discounts).sum(amount))
    == discounts.sum(amount)

  sum_by_rows_or_columns(
    tender.firms.keys(),
    discounts,
    (firm, it) => if tender.bundles.get(it.bundle)?.firm == firm { amount(it) } else { 0 },
    firm => offered_by(tender, firm, discounts).sum(amount),
    amount,
  )
}

// Why a contract is smaller without one of its lots, unless that lot was discounted.

pub proof fn shrinks_without(
  tender: Tender,
  before: Award,
  after: Award,
  firm: FirmId,
  lot: LotId,
) {
  require after.get(lot) != firm
  require every other: LotId { other == lot or after.get(other) == before.get(other) }
  claim if contract(tender, before, firm) returns had
      and contract(tender, after, firm) returns left {
    left.lots.size <= had.lots.size
      and left.units <= had.units
      and (left.gross - left.discounts.sum(amount) <= had.gross - had.discounts.sum(amount)
        or any discount in had.discounts { discount.lots.has(lot) })
  }

  fewer_weigh_less(tender, before, after, firm, tender.lots.keys())
  if contract(tender, before, firm) returns had {
    if every discount in had.discounts { not discount.lots.has(lot) } {
      firm_saves_most(tender, after, firm, had.discounts)
    }
  }
}

proof fn fewer_weigh_less(
  tender: Tender,
  before: Award,
  after: Award,
  firm: FirmId,
  lots: [LotId],
) {
  require every lot in lots {
    tender.lots.has(lot) and (after.get(lot) != firm or before.get(lot) == firm)
  }

  spec had = lots.filter(lot => before.get(lot) == firm)
  spec left = lots.filter(lot => after.get(lot) == firm)
  claim left.size <= had.size
  claim left.sum(lot => Int(tender.lots[lot].units)) <= had.sum(lot => Int(tender.lots[lot].units))
  claim left.sum(lot => cents_bid(tender, firm, lot))
    <= had.sum(lot => cents_bid(tender, firm, lot))

  if not lots.is_empty() { fewer_weigh_less(tender, before, after, firm, lots[1..]) }
}
