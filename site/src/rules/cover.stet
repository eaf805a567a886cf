// What one of the buyer's remarks answers for, which is just what she faced when she gave it.
import json { Json }
import ./reasons { PassedOver }
import ./tender { Award, FirmId, Tender }

// A bid that no rule or price answers, and what moving the lot to it would save.
pub data Unanswered is Json { firm: FirmId, saving: Int }

pub fn unanswered(rivals: [PassedOver]) -> List<Unanswered> {
  claim every bid: Unanswered {
    result.has(bid) == any one in rivals {
      one.firm == bid.firm
        and one.reason is :unexplained(switching)
        and bid.saving == -switching.change
    }
  }

  rivals.filter_map(one => {
    :unexplained(switching) = one.reason else return none
    Unanswered { firm: one.firm, saving: -switching.change }
  })
}

pub fn covers(cover: [Unanswered], bids: [Unanswered]) -> Bool {
  bids.all(bid => cover.any(it => it.firm == bid.firm and bid.saving <= it.saving))
}

// An award as a whole, and how much less the search had found that another would cost.
pub data AwardCover is Json { award: Award, saving: Int }

pub fn AwardCover.belongs_to(self, tender: Tender) -> Bool {
  claim result == every lot, firm in @award { tender.lots.has(lot) and tender.firms.has(firm) }

  @award.all((lot, firm) => tender.lots.has(lot) and tender.firms.has(firm))
}

// No rival that's unexplained is missing from the cover, or would save more than it says.
pub spec fn answers_for(cover: [Unanswered], rivals: [PassedOver]) -> Bool {
  every one in rivals {
    if one.reason is :unexplained(switching) {
      any it in cover { it.firm == one.firm and switching.change + it.saving >= 0 }
    }
  }
}

pub proof fn covers_just_those(cover: [Unanswered], rivals: [PassedOver]) {
  claim if unanswered(rivals) returns bids { covers(cover, bids) == answers_for(cover, rivals) }
}
