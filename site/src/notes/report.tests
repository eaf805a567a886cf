import ../rules/fixtures { ash, award_to, elm, north, small_tender }

test "the summary says no more than the search has shown" {
  (tender, whole, partial) = (small_tender(), award_to([ash, elm, elm]), award_to([ash]))
  facts = "This award covers 3 of 3 lots. It costs $565.00, after $0.00 in discounts."
  expect summary(tender, whole, Suggestion { award: whole, is_cheapest: true })
    == "{facts} No award of as many lots keeps the rules and costs less."
  expect summary(tender, whole, Suggestion { award: whole, is_cheapest: false }) == facts
  expect summary(tender, whole, Suggestion { award: partial, is_cheapest: false }) == facts
  expect summary(tender, whole, none) == facts
}

test "the summary says when more lots could be awarded" {
  best = Suggestion { award: award_to([ash, elm, elm]), is_cheapest: true }
  expect summary(small_tender(), award_to([ash]), best)
    .ends_with(" 3 lots could be awarded within the rules.")
}

test "a remark that's only spaces doesn't explain a lot" {
  var dossier = Dossier(small_tender())
  dossier.give(north, elm)
  dossier.set_remark(north, each(" \n", "\u{A0}", "\u{3000}", "\u{200B}", "\u{200E}"))
  expect entries(dossier).map(entry => entry.status) == [:needs_reason, :open, :open]
  dossier.set_remark(north, "Quicker")
  expect entries(dossier)[0].status == :explained
}

test "a bidder doesn't inherit the cover of a removed one that had its number" {
  var dossier = Dossier(small_tender()), without_ash = small_tender()
  dossier.give(north, elm)
  dossier.set_remark(north, "Ash is too slow")
  without_ash.firms.retain((firm, _) => firm != ash)
  dossier.revise(without_ash)
  expect entries(dossier)[0].status == :explained
  dossier.revise(small_tender())
  expect entries(dossier)[0].status == :unconfirmed
}
