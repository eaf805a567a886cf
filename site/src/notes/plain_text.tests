import ../rules/fixtures { ash, award_to, bundled_tender, north, random_award, random_tender }
import ../rules/tender { Tender }
import ../search/figure { figure_for }
import ../search/suggestion { suggest }
import ./figures { priced_bids }

test "what each lot costs comes after the whole summary, and before the first lot's note" {
  var dossier = Dossier(bundled_tender())
  dossier.replace_award(award_to([ash, ash]))
  dossier.set_award_remark("Depots", 0)
  expect plain_text(dossier, none).contains("""
    - Ash: $120.00 for North and South
    Buyer's reason: Depots

    What each lot costs
    - North: Ash, $100.00 less $20.00, $80.00 to pay
    - South: Ash, $50.00 less $10.00, $40.00 to pay
    - East: Not awarded
    - Total: $150.00 less $30.00, $120.00 to pay

    North, 10 units
    """)
}

test "a tender with no lots has no table of costs" {
  expect plain_text(Dossier(Tender {}), none).lines().size == 3
}

test "locking any lot to its firm changes nothing in the report" (seed: u32) {
  var dossier = Dossier(random_tender(seed))
  dossier.replace_award(random_award(dossier.tender, seed))
  if not dossier.award.has(north) { dossier.toggle_lock(north) }
  before = finished_report(dossier)
  expect not before.contains("being worked out")
  for lot in dossier.award.keys() {
    dossier.toggle_lock(lot)
    expect finished_report(dossier) == before
  }
}

fn finished_report(dossier: Dossier) -> Text {
  basis = Basis { tender: dossier.tender, award: dossier.award, kept_open: dossier.kept_open() }
  found = Map.of(priced_bids(basis), ((lot, firm)) => ((lot, firm), figure_for(basis, lot, firm)))
  plain_text(dossier, suggest(basis.tender, basis.kept_open), found)
}
