// Why a bid that looks as good as the winner's, or better, didn't win. A note is worded from these.
import ./ledger { Ledger }
import ./limits { Load, all_keep_limits }
import ./money { Cents, Price }
import ./moves {
  Effect, Move, is_effect_of_move, is_free_to_move, is_in_the_way, is_move, moved, moves_of,
}
import ./pricing { applied, applied_saves_most, total, winning_bid }
import ./tender { Award, FirmId, LotId, Tender }

pub type Reason =
  | disqualified(Text)
  | over_limit(List<Load>)
  | raises_total(Effect)
  // No rule or price favors the winner, so the buyer has to write a remark.
  | unexplained(Effect)

// How a rival's price compares with the winner's.
pub type Gap = less(Cents) | same | more_with_discount(Cents)

pub data PassedOver { firm: FirmId, price: Price, gap: Gap, reason: Reason }

// The bids that a lot's note has to account for, lowest first. An open lot has none.
pub fn passed_over(ledger: Ledger, lot: LotId) -> List<PassedOver> {
  spec tender = ledger.tender()
  spec award = ledger.award
  claim every one in result { is_true(tender, award, lot, one) }
  claim every one in result { is_rival(tender, award, lot, one.firm) }
  claim every firm, _ in tender.firms {
    if is_rival(tender, award, lot, firm) {
      any one in result { one.firm == firm }
    }
  }

  winner = ledger.award.get(lot) else return []
  winning = ledger.tender().bid(lot, winner) else return []
  moves = moves_of(ledger, lot)
  var found = List<PassedOver>()
  for firm, move in moves {
    invariant every one in found { is_true(tender, award, lot, one) }
    invariant every one in found { is_rival(tender, award, lot, one.firm) }
    invariant every done, _ in moves {
      if not _rest.has(done) and is_rival(tender, award, lot, done) {
        any one in found { one.firm == done }
      }
    }

    bid = ledger.tender().firms[firm].bids[lot]
    if bid.price <= winning.price
        or (ledger.tender().is_eligible(lot, firm) and move.effect.change < 0) {
      found.push(PassedOver {
        firm,
        price: bid.price,
        gap: gap_between(bid.price, winning.price),
        reason: reason_against(ledger, lot, firm, move),
      })
    }
  }

  found.sorted_by(one => one.price)
}

// A higher bid is a rival too, if a discount means that it would lower the total.
pub spec fn is_rival(tender: Tender, award: Award, lot: LotId, firm: FirmId) -> Bool {
  // No cheaper or tied bid goes unmentioned, even one that's disqualified. Nor does any valid bid
  // that would lower the total. Nothing else is a rival.
  claim result
    == (award.get(lot) is some(holder)
      and holder != firm
      and tender.bid(lot, holder) is some(won)
      and tender.bid(lot, firm) is some(lost)
      and (lost.price <= won.price or would_save(tender, award, lot, firm)))

  winner = award.get(lot) else return false
  winning = tender.bid(lot, winner) else return false
  bid = tender.bid(lot, firm) else return false
  if firm == winner { return false }
  if bid.price <= winning.price { return true }
  tender.is_eligible(lot, firm) and total(tender, moved(award, lot, firm)) < total(tender, award)
}

pub spec fn would_save(tender: Tender, award: Award, lot: LotId, firm: FirmId) -> Bool {
  tender.is_eligible(lot, firm) and total(tender, moved(award, lot, firm)) < total(tender, award)
}

fn gap_between(price: Price, winning: Price) -> Gap {
  if price == winning { return :same }
  if price < winning { :less(winning - price) } else { :more_with_discount(price - winning) }
}

fn reason_against(ledger: Ledger, lot: LotId, firm: FirmId, move: Move) -> Reason {
  claim if is_move(ledger.tender(), ledger.award, lot, firm, move) {
    really_applies(ledger.tender(), ledger.award, lot, firm, result)
  }

  if ledger.tender().disqualification(lot, firm) is some(grounds) { return :disqualified(grounds) }
  if not move.in_the_way.is_empty() { return :over_limit(move.in_the_way) }
  if move.effect.change > 0 { :raises_total(move.effect) } else { :unexplained(move.effect) }
}

pub spec fn is_true(tender: Tender, award: Award, lot: LotId, one: PassedOver) -> Bool {
  tender.bid(lot, one.firm)?.price == one.price
    and is_gap(one.price, winning_bid(tender, award, lot), one.gap)
    and really_applies(tender, award, lot, one.firm, one.reason)
}

pub spec fn is_gap(price: Price, winning: Int, gap: Gap) -> Bool {
  match gap {
    :less(cents) => cents > 0 and price + cents == winning
    :same => price == winning
    :more_with_discount(cents) => cents > 0 and price == winning + cents
  }
}

pub spec fn really_applies(
  tender: Tender,
  award: Award,
  lot: LotId,
  firm: FirmId,
  reason: Reason,
) -> Bool {
  match reason {
    :disqualified(grounds) => tender.disqualification(lot, firm) == grounds
    :over_limit(loads) => loads.size > 0
      and every load in loads { is_in_the_way(tender, award, lot, firm, load) }
    :raises_total(switching) =>
      is_effect_of_move(tender, award, lot, firm, switching) and switching.change > 0
    :unexplained(switching) => is_effect_of_move(tender, award, lot, firm, switching)
      and switching.change <= 0
      and tender.disqualification(lot, firm) is none
      and is_free_to_move(tender, award, lot, firm)
  }
}

// A rival that bid more than the winner would earn a discount on that very lot.
pub proof fn dearer_rival_earns_a_discount(tender: Tender, award: Award, lot: LotId, firm: FirmId) {
  require tender.bid(lot, firm) is some(bid) and bid.price > winning_bid(tender, award, lot)
  claim if total(tender, award) returns _
      and applied(tender, award) returns _
      and moved(award, lot, firm) returns after
      and total(tender, after) returns _
      and applied(tender, after) returns used
      and is_rival(tender, award, lot, firm) {
    any discount in used { discount.lots.has(lot) }
  }

  if moved(award, lot, firm) returns after and applied(tender, after) returns used {
    sum_le(
      tender.lots.keys(),
      it => winning_bid(tender, award, it),
      it => winning_bid(tender, after, it),
    )

    // Otherwise the same discounts would have been due before the move.
    if every discount in used { not discount.lots.has(lot) } {
      applied_saves_most(tender, award, used)
    }
  }
}

pub spec fn has_unexplained(rivals: [PassedOver]) -> Bool {
  any one in rivals { one.reason is :unexplained(_) }
}

// No saving is hidden: if some lawful move of this lot would lower the total, a remark is asked
// for.
pub proof fn a_saving_is_unexplained(ledger: Ledger, lot: LotId, firm: FirmId) {
  spec tender = ledger.tender()
  spec award = ledger.award

  require award.get(lot) is some(holder) and holder != firm and tender.is_eligible(lot, holder)

  claim if passed_over(ledger, lot) returns rivals
      and would_save(tender, award, lot, firm)
      and all_keep_limits(tender, moved(award, lot, firm)) {
    has_unexplained(rivals)
  }

  if passed_over(ledger, lot) returns rivals
      and would_save(tender, award, lot, firm)
      and all_keep_limits(tender, moved(award, lot, firm)) {
    prove tender.firms.has(firm) and is_rival(tender, award, lot, firm)
    prove any one in rivals { one.firm == firm }
    if rivals.first_where(it => it.firm == firm) is some(one) and one.reason is :over_limit(loads) {
      prove is_in_the_way(tender, award, lot, firm, loads[0]) and tender.firms.has(loads[0].firm)
    }
  }
}
