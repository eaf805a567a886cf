// The report as it's copied and downloaded: a summary, what each lot costs, and every lot's note.
import ../rules/dossier { Dossier }
import ../rules/ledger { Ledger }
import ../search/figure { Basis, Figures }
import ../search/suggestion { Outcome }
import ./cost_table { cost_heading, cost_rows }
import ./figures { figure_words }
import ./status { Status, entries, is_a_reason, whole }
import ./summary { contracts, summary }

pub fn plain_text(dossier: Dossier, suggestion: Outcome?, found: Figures = Figures()) -> Text {
  (tender, award) = (dossier.tender, dossier.award)
  basis = Basis { tender, award, kept_open: dossier.kept_open() }
  overall = whole(dossier, suggestion)
  var text = "Draft award notes: {tender.title}\n\n"
  text.add("{summary(tender, award, suggestion, basis.kept_open)}{flag(overall.status)}\n")
  for line in contracts(tender, award) { text.add("- {line}\n") }
  if is_a_reason(dossier.award_remark) and not overall.is_for_another {
    text.add("Buyer's reason: {dossier.award_remark.trim()}\n")
  }

  rows = cost_rows(Ledger(tender, award))
  if not rows.is_empty() { text.add("\n{cost_heading}\n") }
  for row in rows { text.add("- {row.line()}\n") }

  for entry in entries(dossier) {
    text.add("\n{entry.heading}{flag(entry.status)}\n{entry.note.decision}\n")
    for point in entry.note.points {
      text.add("- {point.words}")
      if point.priced is some(firm) {
        text.add(" {figure_words(basis, found.get((entry.lot, firm)))}")
      }

      text.add("\n")
    }

    if is_a_reason(entry.remark) { text.add("Buyer's reason: {entry.remark.trim()}\n") }
  }

  text
}

fn flag(status: Status) -> Text {
  if status == :explained { "" } else { " [{status.label}]" }
}
