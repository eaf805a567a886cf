import ../rules/fixtures {
  ash, award_to, bundled_tender, elm, north, oak, random_award, random_tender, small_tender,
}
import ../search/figure { figure_for }
import ../search/suggestion { suggest }
import ./figures { priced_bids }

test "the summary says no more than the search has shown" {
  (tender, whole, partial) = (small_tender(), award_to([ash, elm, elm]), award_to([ash]))
  facts = "This award covers 3 of 3 lots. It costs $565.00, after $0.00 in discounts."
  expect summary(tender, whole, Outcome { award: whole, is_finished: true })
    == "{facts} No award of as many lots keeps the rules and costs less."
  expect summary(tender, whole, Outcome { award: each(whole, partial), is_finished: false })
    == "{facts} The search for the cheapest award was cut short, so a better award may exist."
  expect summary(tender, whole, none)
    == "{facts} The search for the cheapest award is still running, so a better award may exist."
}

test "the summary says when more lots could be awarded" {
  best = Outcome { award: award_to([ash, elm, elm]), is_finished: true }
  expect summary(small_tender(), award_to([ash]), best)
    .ends_with(" 3 lots could be awarded within the rules.")
}

test "what each lot costs comes after the whole summary, and before the first lot's note" {
  var dossier = Dossier(bundled_tender())
  dossier.replace_award(award_to([ash, ash]))
  dossier.set_award_remark("Depots", 0)
  expect plain_text(dossier, none).contains("""
    - Ash: $120.00 for North and South
    Buyer's reason: Depots

    What each lot costs
    - North: Ash, $100.00 less $20.00, $80.00 to pay
    - South: Ash, $50.00 less $10.00, $40.00 to pay
    - East: Not awarded
    - Total: $150.00 less $30.00, $120.00 to pay

    North, 10 units
    """)
}

test "a tender with no lots has no table of costs" {
  expect plain_text(Dossier(Tender {}), none).lines().size == 3
}

test "a remark that's only spaces doesn't explain a lot" {
  var dossier = Dossier(small_tender())
  dossier.give(north, elm)
  dossier.set_remark(north, each(" \n", "\u{A0}", "\u{3000}", "\u{200B}", "\u{200E}"))
  expect entries(dossier).map(entry => entry.status) == [:needs_reason, :open, :open]
  dossier.set_remark(north, "Quicker")
  expect entries(dossier)[0].status == :explained
}

test "a bidder doesn't inherit the cover of a removed one that had its number" {
  var dossier = Dossier(small_tender()), without_ash = small_tender()
  dossier.give(north, elm)
  dossier.set_remark(north, "Ash is too slow")
  without_ash.firms.retain((firm, _) => firm != ash)
  dossier.revise(without_ash)
  expect entries(dossier)[0].status == :explained
  dossier.revise(small_tender())
  expect entries(dossier)[0].status == :unconfirmed
}

fn whole_status(dossier: Dossier) -> Status { whole(dossier, suggest(dossier.tender)).status }

// Oak and Elm each bid $100 for North, which is $5 more than Ash. Oak has it.
fn defended() -> Dossier {
  var tender = small_tender()
  tender.firms[elm].bids[north].price = 100_00
  var dossier = Dossier(tender)
  dossier.replace_award(award_to([oak, elm, elm]))
  dossier.set_award_remark("Depots", 5_00)
  expect whole_status(dossier) == :explained
  dossier
}

test "the reason for the whole award covers its saving, and not a cent more" {
  var dossier = defended(), tender = dossier.tender
  for (price, status) in [(95_01, Status.explained), (94_99, :unconfirmed), (95_00, :explained)] {
    tender.firms[ash].bids[north].price = price
    dossier.revise(tender)
    expect whole_status(dossier) == status
  }

  dossier.set_award_remark(" \u{200B}", 5_00)
  expect whole_status(dossier) == :needs_reason
}

test "it covers no other holder, even at the same total, and explains no lot" {
  var dossier = defended()
  expect entries(dossier)[0].status == :needs_reason
  dossier.give(north, elm)
  expect whole_status(dossier) == :unconfirmed
  dossier.reopen(north)
  dossier.give(north, oak)
  expect whole_status(dossier) == :explained
}

test "nor does it cover a new holder that has a removed one's number" {
  var dossier = defended(), without_oak = dossier.tender
  without_oak.firms.retain((firm, _) => firm != oak)
  dossier.revise(without_oak)
  dossier.revise(defended().tender)
  dossier.give(north, oak)
  expect whole_status(dossier) == :unconfirmed
}

test "locking any lot to its firm changes nothing in the report" (seed: u32) {
  var dossier = Dossier(random_tender(seed))
  dossier.replace_award(random_award(dossier.tender, seed))
  if not dossier.award.has(north) { dossier.toggle_lock(north) }
  before = finished_report(dossier)
  expect not before.contains("being worked out")
  for lot in dossier.award.keys() {
    dossier.toggle_lock(lot)
    expect finished_report(dossier) == before
  }
}

fn finished_report(dossier: Dossier) -> Text {
  basis = Basis { tender: dossier.tender, award: dossier.award, kept_open: dossier.kept_open() }
  found = Map.of(priced_bids(basis), ((lot, firm)) => ((lot, firm), figure_for(basis, lot, firm)))
  plain_text(dossier, suggest(basis.tender, basis.kept_open), found)
}
