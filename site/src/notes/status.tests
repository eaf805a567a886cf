import ../rules/fixtures { ash, award_to, elm, north, oak, small_tender }
import ../search/suggestion { suggest }

test "a remark that's only spaces doesn't explain a lot" {
  var dossier = Dossier(small_tender())
  dossier.give(north, elm)
  dossier.set_remark(north, each(" \n", "\u{A0}", "\u{3000}", "\u{200B}", "\u{200E}"))
  expect entries(dossier).map(entry => entry.status) == [:needs_remark, :open, :open]
  dossier.set_remark(north, "Quicker")
  expect entries(dossier)[0].status == :explained
}

test "a bidder doesn't inherit the cover of a removed one that had its number" {
  var dossier = Dossier(small_tender()), without_ash = small_tender()
  dossier.give(north, elm)
  dossier.set_remark(north, "Ash is too slow")
  without_ash.firms.retain((firm, _) => firm != ash)
  dossier.revise(without_ash)
  expect entries(dossier)[0].status == :explained
  dossier.revise(small_tender())
  expect entries(dossier)[0].status == :unconfirmed
}

fn whole_status(dossier: Dossier) -> Status { whole(dossier, suggest(dossier.tender)).status }

// Oak and Elm each bid $100 for North, which is $5 more than Ash. Oak has it.
fn defended() -> Dossier {
  var tender = small_tender()
  tender.firms[elm].bids[north].price = 100_00
  var dossier = Dossier(tender)
  dossier.replace_award(award_to([oak, elm, elm]))
  dossier.set_award_remark("Depots", 5_00)
  expect whole_status(dossier) == :explained
  dossier
}

test "the reason for the whole award covers its saving, and not a cent more" {
  var dossier = defended(), tender = dossier.tender
  for (price, status) in [(95_01, Status.explained), (94_99, :unconfirmed), (95_00, :explained)] {
    tender.firms[ash].bids[north].price = price
    dossier.revise(tender)
    expect whole_status(dossier) == status
  }

  dossier.set_award_remark(" \u{200B}", 5_00)
  expect whole_status(dossier) == :needs_remark
}

test "it covers no other holder, even at the same total, and explains no lot" {
  var dossier = defended()
  expect entries(dossier)[0].status == :needs_remark
  dossier.give(north, elm)
  expect whole_status(dossier) == :unconfirmed
  dossier.reopen(north)
  dossier.give(north, oak)
  expect whole_status(dossier) == :explained
}

test "nor does it cover a new holder that has a removed one's number" {
  var dossier = defended(), without_oak = dossier.tender
  without_oak.firms.retain((firm, _) => firm != oak)
  dossier.revise(without_oak)
  dossier.revise(defended().tender)
  dossier.give(north, oak)
  expect whole_status(dossier) == :unconfirmed
}
