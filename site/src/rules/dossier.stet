// The buyer's whole file: the tender, and the award that she has made so far. It's what is saved.
import json { Json }
import ./cover { AwardCover, Unanswered, unanswered }
import ./ledger { Ledger }
import ./locks { Locks, with_locks }
import ./reasons { passed_over }
import ./tender { Award, FirmId, LotId, Tender, is_valid, is_without_orphans }
import ./writing { is_visible }

// Other files can't write these fields, and a saved file that breaks a claim isn't read.
pub type Dossier {
  pub readonly tender: Tender,
  pub readonly award: Award,
  // The buyer's own words stay with the bid that they defend, so they never pass to another winner.
  remarks: Map<(LotId, FirmId), Text> = Map(),
  // What was unanswered when each remark was last edited or confirmed. Older tenders have none.
  covers: Map<(LotId, FirmId), List<Unanswered>> = Map(),
  // Her words for the award as a whole, and what she last edited or confirmed them for.
  pub readonly award_remark: Text = "",
  pub readonly award_cover: AwardCover? = none,
  pub readonly locks: Locks = Map(),
}
  // No lot is ever held by a bid that's disqualified or missing.
  claim every lot, firm in @award { @tender.is_eligible(lot, firm) }
  claim every _, bundle in @tender.bundles { @tender.has_parts_of(bundle) }
  // A stray bid or remark would pass to the next lot or bidder that got its number.
  claim every _, firm in @tender.firms {
    every lot, _ in firm.bids { @tender.lots.has(lot) }
  }
  claim every bid, _ in @remarks { @tender.bid(bid.0, bid.1) is not none }
  claim every bid, cover in @covers {
    @remarks.has(bid) and every rival in cover { @tender.bid(bid.0, rival.firm) is not none }
  }
  claim if @award_cover is some(cover) { cover.belongs_to(@tender) }
  // A locked lot never passes to another firm, and one that's locked open never passes to any.
  claim every lot, holder in @locks { @tender.lots.has(lot) and @award.get(lot) == holder }

pub Dossier is Json

// A remark is the buyer's own words, which the page calls "your reason". A blank isn't one.
pub fn is_a_remark(text: Str) -> Bool { is_visible(text) }

pub fn Dossier.new(take tender: Tender) -> Dossier {
  tender.drop_orphans()
  Dossier { tender, award: Award() }
}

// Returns false, and changes nothing, if the lot is locked or the firm has no valid bid for it.
pub fn Dossier.give(edit self, lot: LotId, firm: FirmId) -> ignorable Bool {
  claim identical(self, Dossier { ..old self, award: @award })
  claim result == (@tender.is_eligible(lot, firm) and not @locks.has(lot))
  claim if result { @award.get(lot) == firm } else { identical(self, old self) }
  claim every other: LotId { other == lot or @award.get(other) == (old @award).get(other) }

  if @locks.has(lot) or not @tender.is_eligible(lot, firm) { return false }
  @award[lot] = firm
  true
}

pub fn Dossier.reopen(edit self, lot: LotId) {
  claim identical(self, Dossier { ..old self, award: @award })
  claim if @locks.has(lot) { identical(self, old self) } else { not @award.has(lot) }
  claim every other: LotId { other == lot or @award.get(other) == (old @award).get(other) }

  if not @locks.has(lot) { @award.retain((held, _) => held != lot) }
}

pub fn Dossier.replace_award(edit self, award: Award) {
  claim identical(self, Dossier { ..old self, award: @award })
  claim if is_valid(@tender, award) {
    every lot: LotId { @locks.has(lot) or @award.get(lot) == award.get(lot) }
  }

  @award = with_locks(valid_part(@tender, award), @locks)
}

// Locks a lot to its present holder, or open if it has none. If it's locked already, unlocks it.
pub fn Dossier.toggle_lock(edit self, lot: LotId) {
  claim identical(self, Dossier { ..old self, locks: @locks })
  claim @locks.has(lot) == (@tender.lots.has(lot) and not (old @locks).has(lot))
  claim every other: LotId { other == lot or @locks.has(other) == (old @locks).has(other) }

  // This is all that the report is told of the locks.
  claim if @award.has(lot) { @kept_open() == (old self).kept_open() }

  if @locks.has(lot) {
    @locks.retain((other, _) => other != lot)
  } else if @tender.lots.has(lot) {
    @locks[lot] = @award.get(lot)
  }
}

// The lots that the buyer isn't buying, in the tender's order.
pub fn Dossier.kept_open(self) -> List<LotId> {
  // The first claim lets `toggle_lock` prove that the order stays too.
  claim result == @tender.lots.keys().filter(lot => @locks.has(lot) and not @award.has(lot))
  claim every lot: LotId { result.has(lot) == (@locks.has(lot) and not @award.has(lot)) }

  @tender.lots.keys().filter(lot => @locks.has(lot) and not @award.has(lot))
}

// Takes an edited tender. A lot is open again just if its winning bid has gone or is disqualified.
pub fn Dossier.revise(edit self, take tender: Tender) {
  claim is_without_orphans(old tender, @tender)
  claim every bid, text in old @remarks {
    if @tender.bid(bid.0, bid.1) is not none { @remarks.get(bid) == text }
  }

  // No edit makes a remark cover more, and it only stops covering a bid that has gone.
  claim every bid, _ in @covers { (old @covers).has(bid) }
  claim every bid, cover in old @covers {
    if @remarks.has(bid) {
      @covers.get(bid) is some(kept) and is_left_of(@tender, bid.0, cover, kept)
    }
  }

  claim @award_remark == old @award_remark
  claim if old @award_cover is some(cover) and cover.belongs_to(@tender) {
    identical(@award_cover, old @award_cover)
  } else {
    @award_cover is none
  }

  claim every lot, firm in @award { (old @award).get(lot) == firm }
  claim every lot, firm in old @award {
    (@award.get(lot) == firm) == @tender.is_eligible(lot, firm)
  }

  // A lock ends just if its lot has gone, or has lost its holder.
  claim every lot: LotId {
    @locks.has(lot)
      == ((old @locks).has(lot)
        and @tender.lots.has(lot)
        and @award.get(lot) == (old @award).get(lot))
  }

  tender.drop_orphans()
  @award = valid_part(tender, @award)
  @locks.retain((lot, holder) => tender.lots.has(lot) and @award.get(lot) == holder)
  @remarks.retain(((lot, firm), _) => tender.bid(lot, firm) is not none)
  @covers.retain((bid, _) => @remarks.has(bid))
  for bid, edit cover in @covers {
    invariant every done, kept in @covers {
      _rest.has(done) or is_left_of(tender, done.0, (old @covers)[done], kept)
    }

    cover.retain(rival => tender.bid(bid.0, rival.firm) is not none)
  }

  if @award_cover is some(cover) and not cover.belongs_to(tender) { @award_cover = none }
  @tender = tender
}

// What the buyer has written about choosing this lot's present holder.
pub fn Dossier.remark(self, lot: LotId) -> Text {
  claim if @award.get(lot) is some(holder) and @remarks.get((lot, holder)) is some(text) {
    result == text
  } else {
    result.is_empty()
  }

  firm = @award.get(lot) else return ""
  @remarks.get((lot, firm)) else ""
}

// The bids that this remark answers for, each up to its saving.
pub fn Dossier.cover(self, lot: LotId) -> List<Unanswered> {
  claim if @award.get(lot) is some(holder) and @covers.get((lot, holder)) is some(cover) {
    result == cover
  } else {
    result.is_empty()
  }

  firm = @award.get(lot) else return []
  @covers.get((lot, firm)) else []
}

// This counts those for bids that don't hold their lots just now.
pub fn Dossier.remark_count(self) -> Int { @remarks.count((_, text) => is_a_remark(text)) }

// Giving the same words again confirms them.
pub fn Dossier.set_remark(edit self, lot: LotId, text: Str) {
  claim identical(self, Dossier { ..old self, remarks: @remarks, covers: @covers })
  claim if @award.has(lot) { @remark(lot) == text }
  claim if @award.has(lot) {
    @cover(lot) == unanswered(passed_over(Ledger(@tender, @award), lot))
  }

  claim every bid: (LotId, FirmId) {
    (bid.0 == lot and @award.get(lot) == bid.1)
      or (@remarks.get(bid) == (old @remarks).get(bid)
        and @covers.get(bid) == (old @covers).get(bid))
  }

  firm = @award.get(lot) else return
  @remarks[(lot, firm)] = text
  @covers[(lot, firm)] = unanswered(passed_over(Ledger(@tender, @award), lot))
}

pub fn Dossier.set_award_remark(edit self, text: Str, saving: Int) {
  claim identical(self, Dossier {
    ..old self,
    award_remark: @award_remark,
    award_cover: @award_cover,
  })

  claim @award_remark == text and @award_cover == AwardCover { award: @award, saving }

  @award_remark = text
  @award_cover = AwardCover { award: @award, saving }
}

fn valid_part(tender: Tender, take award: Award) -> Award {
  award.retain((lot, firm) => tender.is_eligible(lot, firm))
  award
}

spec fn is_left_of(tender: Tender, lot: LotId, cover: [Unanswered], kept: [Unanswered]) -> Bool {
  every rival: Unanswered {
    kept.has(rival) == (cover.has(rival) and tender.bid(lot, rival.firm) is not none)
  }
}
