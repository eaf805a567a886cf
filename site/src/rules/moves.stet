// What would happen if a lot changed hands.
import ./discounts { Discount }
import ./ledger { Ledger }
import ./limits {
  Limit, Load, breaches_by, can_be_weighed, is_breach, is_over, keeps_limits, usage,
}
import ./pricing { applied, contract, shrinks_without, total }
import ./tender { Award, FirmId, LotId, Tender }

// How one award differs from another. `change` is what the total rises by.
pub data Effect { change: Int, gained: List<Discount>, lost: List<Discount> }

pub data Move { in_the_way: List<Load>, effect: Effect }

pub fn moved(take award: Award, lot: LotId, firm: FirmId) -> Award {
  claim result.get(lot) == firm
  claim every other: LotId { other == lot or result.get(other) == (old award).get(other) }

  award[lot] = firm
  award
}

// What giving the lot to each of its other bidders would do, if no other lot moved.
pub fn moves_of(ledger: Ledger, lot: LotId) -> Map<FirmId, Move> {
  claim every firm: FirmId {
    result.has(firm)
      == (ledger.tender().bid(lot, firm) is not none and ledger.award.get(lot) != firm)
  }

  claim every firm, move in result { is_move(ledger.tender(), ledger.award, lot, firm, move) }

  opened = reopened(ledger, lot)
  var found = Map<FirmId, Move>()
  for firm, bidder in ledger.tender().firms {
    if bidder.bids.has(lot) and ledger.award.get(lot) != firm {
      found[firm] = move_to(ledger, opened, lot, firm)
    }
  }

  found
}

// Starting from the opened lot means that its holder's discounts are only chosen again once.
fn move_to(before: Ledger, opened: Ledger, lot: LotId, firm: FirmId) -> Move {
  proved require identical(opened.tender(), before.tender())
  claim is_move(before.tender(), before.award, lot, firm, result)

  after = opened.under(moved(before.award, lot, firm))
  Move { in_the_way: limits_in_the_way(before, after, lot, firm), effect: effect(before, after) }
}

pub spec fn is_move(tender: Tender, award: Award, lot: LotId, firm: FirmId, move: Move) -> Bool {
  is_effect_of_move(tender, award, lot, firm, move.effect)
    and (every load in move.in_the_way { is_in_the_way(tender, award, lot, firm, load) })
    and if move.in_the_way.is_empty() { is_free_to_move(tender, award, lot, firm) }
}

fn reopened(ledger: Ledger, lot: LotId) -> Ledger {
  var award = copy ledger.award
  award.retain((held, _) => held != lot)
  ledger.under(award)
}

pub fn effect(before: Ledger, after: Ledger) -> Effect {
  claim if identical(before.tender(), after.tender()) {
    is_effect(before.tender(), before.award, after.award, result)
  }

  (had, has) = (before.applied(), after.applied())
  Effect {
    change: after.total() - before.total(),
    gained: has.filter(discount => not had.has(discount)),
    lost: had.filter(discount => not has.has(discount)),
  }
}

pub spec fn is_effect_of_move(
  tender: Tender,
  award: Award,
  lot: LotId,
  firm: FirmId,
  found: Effect,
) -> Bool {
  moved(award, lot, firm) returns _ and is_effect(tender, award, moved(award, lot, firm), found)
}

spec fn can_be_priced(tender: Tender, award: Award) -> Bool {
  total(tender, award) returns _ and applied(tender, award) returns _
}

pub spec fn is_effect(tender: Tender, before: Award, after: Award, found: Effect) -> Bool {
  if not can_be_priced(tender, before) or not can_be_priced(tender, after) { return false }
  (had, has) = (applied(tender, before), applied(tender, after))
  total(tender, before) + found.change == total(tender, after) and every discount: Discount {
    found.gained.has(discount) == (has.has(discount) and not had.has(discount))
      and found.lost.has(discount) == (had.has(discount) and not has.has(discount))
  }
}

// The limits that would be broken if this firm got the lot, and no other lot moved.
fn limits_in_the_way(before: Ledger, after: Ledger, lot: LotId, firm: FirmId) -> List<Load> {
  spec tender = before.tender()
  spec award = before.award
  proved require identical(after.tender(), tender)
    and moved(award, lot, firm) returns _
    and identical(after.award, moved(award, lot, firm))
  claim every load in result { is_in_the_way(tender, award, lot, firm, load) }
  claim if result.is_empty() { is_free_to_move(tender, award, lot, firm) }

  var found = breaches_by(after, firm)

  // Losing a lot can cost its holder so large a discount that the rest goes over the value cap.
  if before.award.get(lot) is some(holder) and holder != firm {
    already = breaches_by(before, holder)
    found.append(
      breaches_by(after, holder).filter(load => already.all(it => it.limit != load.limit))
    )
  }

  found
}

// After the move, the firm would be over this limit, or the lot's holder would newly be.
pub spec fn is_in_the_way(
  tender: Tender,
  award: Award,
  lot: LotId,
  firm: FirmId,
  load: Load,
) -> Bool {
  moved(award, lot, firm) returns _
    and can_be_weighed(tender, moved(award, lot, firm), load.firm)
    and is_breach(tender, moved(award, lot, firm), load)
    and (load.firm == firm
      or (award.get(lot) == load.firm
        and can_be_weighed(tender, award, load.firm)
        and not is_over(tender, award, load.firm, load.limit)))
}

// The firm would keep its limits, and the lot's holder wouldn't go over one that it now keeps.
pub spec fn is_free_to_move(tender: Tender, award: Award, lot: LotId, firm: FirmId) -> Bool {
  if not (moved(award, lot, firm) returns _) { return false }
  after = moved(award, lot, firm)
  can_be_weighed(tender, after, firm)
    and keeps_limits(tender, firm, contract(tender, after, firm))
    and if award.get(lot) is some(holder) and holder != firm {
      can_be_weighed(tender, award, holder)
        and can_be_weighed(tender, after, holder)
        and every limit: Limit {
          is_over(tender, award, holder, limit) or not is_over(tender, after, holder, limit)
        }
    }
}

// A firm can only go over a limit by losing a lot if it loses a discount that covered that lot.
pub proof fn holder_loses_a_discount(
  tender: Tender,
  award: Award,
  lot: LotId,
  firm: FirmId,
  holder: FirmId,
  limit: Limit,
) {
  require award.get(lot) == holder and holder != firm
  claim if contract(tender, award, holder) returns had
      and contract(tender, moved(award, lot, firm), holder) returns left {
    usage(left, limit) <= usage(had, limit) or any discount in had.discounts {
      discount.lots.has(lot) and not left.discounts.has(discount)
    }
  }

  if moved(award, lot, firm) returns after { shrinks_without(tender, award, after, holder, lot) }
}
