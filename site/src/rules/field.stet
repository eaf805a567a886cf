// The whole field of bids for one lot: where the winner ranks, and who could take it if it's open.
import ./ledger { Ledger }
import ./limits { Load }
import ./money { Price }
import ./moves { Move, is_free_to_move, is_in_the_way, is_move, moves_of }
import ./tender { Award, FirmId, LotId, Tender }

pub type Rank = only | lowest | tied_or_undercut

pub type Prospect = disqualified(Text) | over_limit(List<Load>) | could_take

pub data OpenBid { firm: FirmId, price: Price, prospect: Prospect }

// Disqualified bids count too, since the firms that made them may read the note.
pub fn rank(tender: Tender, lot: LotId, firm: FirmId) -> Rank {
  require tender.bid(lot, firm) is not none
  claim (result is :only)
    == every other, bidder in tender.firms { other == firm or not bidder.bids.has(lot) }
  claim (result is :tied_or_undercut) == any other, bidder in tender.firms {
    other != firm
      and bidder.bids.get(lot) is some(bid)
      and bid.price <= tender.firms[firm].bids[lot].price
  }

  others = tender.firms.keys().filter(it => it != firm and tender.firms[it].bids.has(lot))
  if others.is_empty() { return :only }
  own = tender.firms[firm].bids[lot].price
  if others.all(it => tender.firms[it].bids[lot].price > own) { :lowest } else { :tied_or_undercut }
}

// Every bid for an open lot, lowest first.
pub fn open_bids(ledger: Ledger, lot: LotId) -> List<OpenBid> {
  spec tender = ledger.tender()
  spec award = ledger.award
  require not ledger.award.has(lot)
  claim every one in result {
    tender.bid(lot, one.firm)?.price == one.price
      and is_prospect(tender, award, lot, one.firm, one.prospect)
  }

  claim every firm, bidder in tender.firms {
    if bidder.bids.has(lot) {
      any one in result { one.firm == firm }
    }
  }

  moves = moves_of(ledger, lot)
  var found = List<OpenBid>()
  for (price, firm) in bids_for(ledger.tender(), lot) {
    found.push(OpenBid { firm, price, prospect: prospect(ledger, lot, firm, moves[firm]) })
  }

  found
}

fn bids_for(tender: Tender, lot: LotId) -> List<(Price, FirmId)> {
  claim every one in result { tender.bid(lot, one.1)?.price == one.0 }
  claim every firm, bidder in tender.firms {
    if bidder.bids.get(lot) is some(bid) { result.has((bid.price, firm)) }
  }

  tender.firms.keys()
    .filter_map(firm => (try tender.bid(lot, firm)?.price, firm))
    .sorted_by(bid => bid.0)
}

fn prospect(ledger: Ledger, lot: LotId, firm: FirmId, move: Move) -> Prospect {
  claim if is_move(ledger.tender(), ledger.award, lot, firm, move) {
    is_prospect(ledger.tender(), ledger.award, lot, firm, result)
  }

  if ledger.tender().disqualification(lot, firm) is some(grounds) { return :disqualified(grounds) }
  if move.in_the_way.is_empty() { :could_take } else { :over_limit(move.in_the_way) }
}

pub spec fn is_prospect(
  tender: Tender,
  award: Award,
  lot: LotId,
  firm: FirmId,
  found: Prospect,
) -> Bool {
  match found {
    :disqualified(grounds) => tender.disqualification(lot, firm) == grounds
    :over_limit(loads) => loads.size > 0
      and every load in loads { is_in_the_way(tender, award, lot, firm, load) }
    :could_take =>
      tender.disqualification(lot, firm) is none and is_free_to_move(tender, award, lot, firm)
  }
}
