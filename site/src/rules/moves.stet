// What would happen if a lot changed hands.
import ./discounts { Discount }
import ./limits { Limit, Load, breaches_by, is_breach, is_over, keeps_limits, usage }
import ./pricing { applied, contract, shrinks_without, total }
import ./tender { Award, FirmId, LotId, Tender }

// How one award differs from another. `change` is what the total rises by.
pub data Effect { change: Int, gained: List<Discount>, lost: List<Discount> }

pub fn moved(take award: Award, lot: LotId, firm: FirmId) -> Award {
  claim result.get(lot) == firm
  claim every other: LotId { other == lot or result.get(other) == (old award).get(other) }

  award[lot] = firm
  award
}

pub fn effect(tender: Tender, before: Award, after: Award) -> Effect {
  claim is_effect(tender, before, after, result)

  (had, has) = (applied(tender, before), applied(tender, after))
  Effect {
    change: total(tender, after) - total(tender, before),
    gained: has.filter(discount => not had.has(discount)),
    lost: had.filter(discount => not has.has(discount)),
  }
}

pub spec fn is_effect(tender: Tender, before: Award, after: Award, found: Effect) -> Bool {
  (had, has) = (applied(tender, before), applied(tender, after))
  total(tender, before) + found.change == total(tender, after) and every discount: Discount {
    found.gained.has(discount) == (has.has(discount) and not had.has(discount))
      and found.lost.has(discount) == (had.has(discount) and not has.has(discount))
  }
}

// The limits that would be broken if this firm got the lot, and no other lot moved.
pub fn limits_in_the_way(tender: Tender, award: Award, lot: LotId, firm: FirmId) -> List<Load> {
  claim every load in result { is_in_the_way(tender, award, lot, firm, load) }
  claim if result.is_empty() { is_free_to_move(tender, award, lot, firm) }

  after = moved(award, lot, firm)
  var found = breaches_by(tender, after, firm)

  // Losing a lot can cost its holder so large a discount that the rest goes over the value cap.
  if award.get(lot) is some(holder) and holder != firm {
    already = breaches_by(tender, award, holder)
    found.append(
      breaches_by(tender, after, holder).filter(load => already.all(it => it.limit != load.limit))
    )
  }

  found
}

// After the move, the firm would be over this limit, or the lot's holder would newly be.
pub spec fn is_in_the_way(
  tender: Tender,
  award: Award,
  lot: LotId,
  firm: FirmId,
  load: Load,
) -> Bool {
  is_breach(tender, moved(award, lot, firm), load)
    and (load.firm == firm
      or (award.get(lot) == load.firm and not is_over(tender, award, load.firm, load.limit)))
}

// The firm would keep its limits, and the lot's holder wouldn't go over one that it now keeps.
pub spec fn is_free_to_move(tender: Tender, award: Award, lot: LotId, firm: FirmId) -> Bool {
  after = moved(award, lot, firm)
  keeps_limits(tender, firm, contract(tender, after, firm))
    and if award.get(lot) is some(holder) and holder != firm {
      every limit: Limit {
        is_over(tender, award, holder, limit) or not is_over(tender, after, holder, limit)
      }
    }
}

// A firm can only go over a limit by losing a lot if it loses a discount that covered that lot.
pub proof fn holder_loses_a_discount(
  tender: Tender,
  award: Award,
  lot: LotId,
  firm: FirmId,
  holder: FirmId,
  limit: Limit,
) {
  require award.get(lot) == holder and holder != firm
  claim if contract(tender, award, holder) returns had
      and contract(tender, moved(award, lot, firm), holder) returns left {
    usage(left, limit) <= usage(had, limit) or any discount in had.discounts {
      discount.lots.has(lot) and not left.discounts.has(discount)
    }
  }

  if moved(award, lot, firm) returns after { shrinks_without(tender, award, after, holder, lot) }
}
