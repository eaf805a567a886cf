import ./fixtures { ash, award_to, east, elm, north, oak, offer, small_tender, south }

fn awarded(tender: Tender, holders: [FirmId?]) -> Dossier {
  var dossier = Dossier(tender)
  dossier.replace_award(award_to(holders))
  dossier
}

test "a lot can't go to a firm that didn't bid, or whose bid is disqualified" {
  var tender = small_tender()
  tender.firms[oak].bids[north].disqualified = "Late"
  var dossier = Dossier(tender)
  expect not dossier.give(south, ash)
  expect not dossier.give(north, oak)
  expect dossier.give(south, oak)
  expect dossier.award == award_to([none, oak])
}

test "disqualifying a firm reopens its lots, and no others" {
  var dossier = awarded(small_tender(), [oak, elm, oak]), tender = small_tender()
  tender.firms[oak].disqualified = "Debarred"
  dossier.revise(tender)
  expect dossier.award == award_to([none, elm])
}

test "removing a lot removes its bids, and the whole of each bundle that it's in" {
  var tender = small_tender()
  offer(edit tender, oak, [north, south, east], :percent(10_00))
  offer(edit tender, elm, [north, south], :percent(10_00))
  var dossier = awarded(tender, [oak, oak, oak])
  tender.lots.retain((lot, _) => lot != east)
  dossier.revise(tender)
  expect dossier.tender.bundles.values().map(bundle => bundle.firm) == [elm]
  expect dossier.tender.bid(east, oak) is none
  expect dossier.award == award_to([oak, oak])
}

test "a saved file reads back, unless it awards a lot to a disqualified bid" {
  dossier = awarded(small_tender(), [ash])
  saved = json.encode(dossier)
  expect json.try_decode<Dossier>(saved) == dossier
  forged = saved.replace(`"price":9500`, `"price":9500,"disqualified":"Late"`)
  expect json.try_decode<Dossier>(forged) is none
}

test "a remark goes with its bid, and isn't inherited by a later one" {
  var dossier = awarded(small_tender(), [ash]), without_ash = small_tender()
  dossier.set_remark(north, "Good desks")
  without_ash.firms.retain((firm, _) => firm != ash)
  dossier.revise(without_ash)
  dossier.revise(small_tender())
  expect dossier.give(north, ash)
  expect dossier.remark(north) == ""
}
