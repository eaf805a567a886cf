// How each lot's note stands, and the award as a whole: explained, or waiting on the buyer.
import ../rules/cover { answers_for, covers, covers_just_those }
import ../rules/dossier { Dossier, is_a_remark }
import ../rules/ledger { Ledger }
import ../rules/limits { keeps_limits }
import ../rules/pricing { contract }
import ../rules/reasons { has_unexplained, passed_over }
import ../rules/tender { LotId }
import ../search/suggestion { Outcome }
import ../search/verdict { known_saving }
import ./note { Note, draft }

pub table Status | label: Str {
  explained      | "Explained"
  needs_remark   | "Needs a reason"
  unconfirmed    | "Confirm your reason"
  over_limit     | "Breaks a limit"
  open           | "Open"
}

// `remark` is what's in the buyer's field, and `printed_remark` is what the report gives, if any.
pub data Entry {
  key lot: LotId,
  heading: Text,
  note: Note,
  remark: Text,
  printed_remark: Text?,
  status: Status,
}

// `saving` is how much less another award is known to cost. `is_for_another` says that the buyer's
// remark isn't needed, and wasn't given for this award.
pub data Whole { status: Status, saving: Int, printed_remark: Text?, is_for_another: Bool }

pub fn Whole.needs_remark(self) -> Bool { @saving > 0 }

pub fn entries(dossier: Dossier) -> List<Entry> {
  claim result.size == dossier.tender.lots.size
  claim every at, entry in result { entry.lot == dossier.tender.lots.keys()[at] }
  claim every entry in result { is_status(dossier, entry.lot, entry.status) }

  ledger = Ledger(dossier.tender, dossier.award)
  var found = List<Entry>()
  for lot in dossier.tender.lots.keys() { found.push(entry_for(dossier, ledger, lot)) }
  found
}

fn entry_for(dossier: Dossier, ledger: Ledger, id: LotId) -> Entry {
  proved require Ledger(dossier.tender, dossier.award) returns _
    and identical(ledger, Ledger(dossier.tender, dossier.award))
  claim result.lot == id and is_status(dossier, id, result.status)

  lot = dossier.tender.lots[id]
  note = draft(ledger, id, is_kept_open: dossier.kept_open().has(id))
  remark = dossier.remark(id)
  is_given = is_a_remark(remark)
  status: Status = if not dossier.award.has(id) {
    :open
  } else if note.is_over_limit {
    :over_limit
  } else {
    proof covers_just_those(dossier.cover(id), passed_over(ledger, id))
    remark_status(note.needs_remark(), is_given, covers(dossier.cover(id), note.unanswered))
  }

  heading = "{lot.name}, {lot.units.with_noun("unit", "units")}"
  printed_remark = if is_given { some(remark) } else { none }
  Entry { lot: id, heading, note, remark, printed_remark, status }
}

pub spec fn is_status(dossier: Dossier, lot: LotId, status: Status) -> Bool {
  (tender, award) = (dossier.tender, dossier.award)
  holder = award.get(lot) else return status is :open
  is_lawful = keeps_limits(tender, holder, contract(tender, award, holder))
  (rivals, is_given) = (passed_over(Ledger(tender, award), lot), is_a_remark(dossier.remark(lot)))
  is_covered = answers_for(dossier.cover(lot), rivals)
  match status {
    :explained => is_lawful and (not has_unexplained(rivals) or (is_given and is_covered))
    :needs_remark => is_lawful and has_unexplained(rivals) and not is_given
    :unconfirmed => is_lawful and is_given and not is_covered
    :over_limit => not is_lawful
    :open => false
  }
}

// How the buyer's remark on the award as a whole stands.
pub fn whole(dossier: Dossier, suggestion: Outcome?) -> Whole {
  spec at_stake = known_saving(dossier.tender, dossier.award, suggestion)
  spec has_words = is_a_remark(dossier.award_remark)
  spec was_weighed = dossier.award_cover is some(cover)
    and at_stake <= cover.saving
    and every lot: LotId { cover.award.get(lot) == dossier.award.get(lot) }
  claim result.saving == at_stake and result.needs_remark() == (at_stake > 0)
  claim (result.status is :explained) == (at_stake == 0 or (has_words and was_weighed))
  claim (result.status is :needs_remark) == (at_stake > 0 and not has_words)
  claim (result.status is :unconfirmed) == (at_stake > 0 and has_words and not was_weighed)

  saving = known_saving(dossier.tender, dossier.award, suggestion)
  (needs_remark, is_given) = (saving > 0, is_a_remark(dossier.award_remark))
  is_for_this = dossier.award_cover?.award == dossier.award
  is_covered = is_for_this and dossier.award_cover is some(cover) and saving <= cover.saving
  is_for_another = is_given and not needs_remark and not is_for_this
  Whole {
    status: remark_status(needs_remark, is_given, is_covered),
    saving,
    printed_remark: if is_given and not is_for_another { dossier.award_remark } else { none },
    is_for_another,
  }
}

table remark_status(is_needed: Bool, is_given: Bool, is_covered: Bool) -> Status {
  true | false | _     => :needs_remark
  true | true  | false => :unconfirmed
  _    | _     | _     => :explained
}
