import ../rules/fixtures { ash, award_to, bundled_tender, north, random_award, random_tender }
import ../rules/tender { Tender }
import ../search/figure { Basis, figure_for }
import ../search/suggestion { suggest }
import ./figures { priced_bids }

// The report as it's taken before any figure is in.
pub fn early_text(dossier: Dossier, suggestion: Outcome?) -> Text {
  plain_text(dossier, suggestion, Progress { basis: basis_of(dossier) })
}

fn basis_of(dossier: Dossier) -> Basis {
  Basis { tender: dossier.tender, award: dossier.award, kept_open: dossier.kept_open() }
}

test "what each lot costs comes after the whole summary, and before the first lot's note" {
  var dossier = Dossier(bundled_tender())
  dossier.replace_award(award_to([ash, ash]))
  dossier.set_award_remark("Depots", 0)
  expect early_text(dossier, none).contains("""
    - Ash: $120.00 for North and South
    Buyer's reason: Depots

    What each lot costs
    - North: Ash, $100.00 less $20.00, $80.00 to pay
    - South: Ash, $50.00 less $10.00, $40.00 to pay
    - East: Not awarded
    - Total: $150.00 less $30.00, $120.00 to pay

    North, 10 units
    """)
}

test "the buyer's words are given without the space around them, and a blank isn't given" {
  var dossier = Dossier(bundled_tender())
  dossier.give(north, ash)
  (typed, lines) = each((" Depots\n", 2), (" \u{200B}", 0))
  dossier.set_remark(north, typed)
  dossier.set_award_remark(typed, 0)
  text = early_text(dossier, none)
  expect text.lines().filter(line => line.starts_with("Buyer's"))
    == List.filled(lines, "Buyer's reason: Depots")
  expect not text.contains("\n\n\n")
}

test "a tender with no lots has no table of costs" {
  expect early_text(Dossier(Tender {}), none).lines().size == 3
}

test "locking any lot to its firm changes nothing in the report" (seed: u32) {
  var dossier = Dossier(random_tender(seed))
  dossier.replace_award(random_award(dossier.tender, seed))
  if not dossier.award.has(north) { dossier.toggle_lock(north) }
  before = finished_report(dossier)
  expect not before.contains("being worked out")
  for lot in dossier.award.keys() {
    dossier.toggle_lock(lot)
    expect finished_report(dossier) == before
  }
}

fn finished_report(dossier: Dossier) -> Text {
  basis = basis_of(dossier)
  figures = Map.of(priced_bids(basis), ((lot, firm)) => ((lot, firm), figure_for(basis, lot, firm)))
  plain_text(dossier, suggest(basis.tender, basis.kept_open), Progress { basis, figures })
}
