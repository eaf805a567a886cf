// The report as it's copied and downloaded: a summary, what each lot costs, and every lot's note.
import ../rules/dossier { Dossier }
import ../rules/ledger { Ledger }
import ../search/figure { Progress }
import ../search/suggestion { Outcome }
import ./cost_table { cost_heading, cost_rows }
import ./figures { figure_words }
import ./note { remark_line }
import ./status { Status, entries, whole }
import ./summary { contracts, summary }

pub fn plain_text(dossier: Dossier, suggestion: Outcome?, progress: Progress) -> Text {
  (tender, award) = (dossier.tender, dossier.award)
  overall = whole(dossier, suggestion)
  var text = "Draft award notes: {tender.title}\n\n"
  text.add("{summary(tender, award, suggestion, dossier.kept_open())}{flag(overall.status)}\n")
  for line in contracts(tender, award) { text.add("- {line}\n") }
  if overall.printed_remark is some(remark) { text.add("{remark_line(remark.trim())}\n") }

  rows = cost_rows(Ledger(tender, award))
  if not rows.is_empty() { text.add("\n{cost_heading}\n") }
  for row in rows { text.add("- {row.line()}\n") }

  for entry in entries(dossier) {
    text.add("\n{entry.heading}{flag(entry.status)}\n{entry.note.decision}\n")
    for point in entry.note.points {
      text.add("- {point.words}")
      if point.priced is some(firm) {
        text.add(" {figure_words(progress.basis, progress.figures.get((entry.lot, firm)))}")
      }

      text.add("\n")
    }

    if entry.printed_remark is some(remark) { text.add("{remark_line(remark.trim())}\n") }
  }

  text
}

fn flag(status: Status) -> Text {
  if status == :explained { "" } else { " [{status.label}]" }
}
