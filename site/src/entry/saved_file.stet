// Reads a tender that was saved to a file, which may since have been damaged or edited by hand.
import json
import ../rules/dossier { Dossier }
import ../rules/tender { Firm }
import ./names { tell_apart }
import ./overlap { first_excess }
import ./typed { refusal }

pub fn open_dossier(text: Str) -> Dossier {
  dossier =
    read_dossier(text) else fail refusal("That file isn't a tender that this page can read.")
  if first_excess(dossier.tender) is some(excess) {
    fail refusal("That file wasn't opened. {excess}")
  }

  dossier
}

// A Dossier's own claims are tested as it's read.
fn read_dossier(text: Str) -> Dossier? {
  // If an unknown name were skipped, a misspelling could lift a cap or a disqualification.
  dossier = json.decode_strict<Dossier>(text) catch _ { return none }
  (lots, firms) = (dossier.tender.lots.values(), dossier.tender.firms.values())
  if not tell_apart(lots.map(lot => lot.name)) or not tell_apart(firms.map(firm => firm.name)) {
    return none
  }

  if firms.any(has_blank_grounds) { none } else { dossier }
}

fn has_blank_grounds(firm: Firm) -> Bool {
  (firm.disqualified?.is_blank() else false)
    or firm.bids.any((_, bid) => bid.disqualified?.is_blank() else false)
}
