// Puts into words the best award that gives a passed-over bid its lot.
import ../rules/ledger { Ledger }
import ../rules/phrases { listed, lot_names }
import ../rules/tender { FirmId, LotId, Tender }
import ../search/figure { Alternative, Basis, Figure }
import ./note { draft }

const most_lots_named = 4

// The bids that get a figure, in the report's order.
pub fn priced_bids(basis: Basis) -> List<(LotId, FirmId)> {
  ledger = Ledger(basis.tender, basis.award)
  basis.tender.lots.keys()
    .flat_map(lot => draft(ledger, lot).points.filter_map(point => (lot, try point.priced)))
}

pub fn figure_words(basis: Basis, figure: read Figure?) -> Text {
  found = figure else return "The best award that gives it this lot is being worked out."
  if found.is_finished {
    best = found.best else return no_award(basis)
    return "The best award that gives it this lot {describe(basis, best)}."
  }

  warning = "The search was cut short, so a better award may exist."
  best = found.best else return "Of awards that give it this lot, there was none found. {warning}"
  "Of awards that give it this lot, the best found {describe(basis, best)}. {warning}"
}

// A lot that's kept open may be just the one whose discount the bid needs.
fn no_award(basis: Basis) -> Text {
  if basis.kept_open.is_empty() { return "No award within the rules gives it this lot." }
  "No award within the rules gives it this lot, with {lot_names(basis.tender, basis.kept_open)} kept open."
}

fn describe(basis: Basis, best: Alternative) -> Text {
  (currency, others) = (basis.tender.currency, changes(basis.tender, best))
  extra = best.extra
    else return "covers {best.award.size.with_noun("lot", "lots")} to this award's {basis.award.size}, with {others}"

  gap = if extra == 0 {
    "the same as"
  } else {
    "{currency.show(extra.abs())} {if extra > 0 { "more" } else { "less" }} than"
  }

  "costs {currency.show(best.total)}, which is {gap} this award, with {others}"
}

fn changes(tender: Tender, best: Alternative) -> Text {
  if best.changed.is_empty() { return "no other lot changing" }
  if best.changed.size > most_lots_named { return "{best.changed.size} other lots changing" }
  listed(best.changed.map(lot => {
    fate = best.award.get(lot).map(firm => "going to {tender.firms[firm].name}") else "left open"
    "{tender.lots[lot].name} {fate}"
  }))
}
