// The lots that the buyer has settled. A lock is her choice, and no rule of the tender.
import ./tender { Award, FirmId, LotId }

// Who has to hold each locked lot. With no firm, it has to stay open.
pub type Locks = Map<LotId, FirmId?>

pub fn left_open(lots: [LotId]) -> Locks {
  claim every lot: LotId { result.has(lot) == lots.has(lot) }
  claim every _, holder in result { holder is none }

  var locks = Locks()
  for lot in lots { locks[lot] = none }
  locks
}

pub fn keeps_locks(locks: Locks, award: Award) -> Bool {
  claim result == every lot, holder in locks { award.get(lot) == holder }

  locks.all((lot, holder) => award.get(lot) == holder)
}

// The award, with each locked lot put back as it's locked.
pub fn with_locks(take award: Award, locks: Locks) -> Award {
  claim every lot: LotId {
    result.get(lot) == if locks.get(lot) is some(holder) { holder } else { (old award).get(lot) }
  }

  award.retain((lot, _) => not locks.has(lot))
  for lot, holder in locks {
    if holder is some(firm) { award[lot] = firm }
  }

  award
}
