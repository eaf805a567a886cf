import ./fixtures { ash, award_to, east, elm, north, oak, offer, small_tender, south }

fn awarded(tender: Tender, holders: [FirmId?]) -> Dossier {
  var dossier = Dossier(tender)
  dossier.replace_award(award_to(holders))
  dossier
}

test "a lot can't go to a firm that didn't bid, or whose bid is disqualified" {
  var tender = small_tender()
  tender.firms[oak].bids[north].disqualified = "Late"
  var dossier = Dossier(tender)
  expect not dossier.give(south, ash)
  expect not dossier.give(north, oak)
  expect dossier.give(south, oak)
  expect dossier.award == award_to([none, oak])
}

test "disqualifying a firm reopens its lots, and no others" {
  var dossier = awarded(small_tender(), [oak, elm, oak]), tender = small_tender()
  tender.firms[oak].disqualified = "Debarred"
  dossier.revise(tender)
  expect dossier.award == award_to([none, elm])
}

test "removing a lot removes its bids, and the whole of each bundle that it's in" {
  var tender = small_tender()
  offer(edit tender, oak, [north, south, east], :percent(10_00))
  offer(edit tender, elm, [north, south], :percent(10_00))
  var dossier = awarded(tender, [oak, oak, oak])
  tender.lots.retain((lot, _) => lot != east)
  dossier.revise(tender)
  expect dossier.tender.bundles.values().map(bundle => bundle.firm) == [elm]
  expect dossier.tender.bid(east, oak) is none
  expect dossier.award == award_to([oak, oak])
}

test "a saved file reads back, unless it awards a lot to a disqualified bid" {
  dossier = awarded(small_tender(), [ash])
  saved = json.encode(dossier)
  expect json.try_decode<Dossier>(saved) == dossier
  forged = saved.replace(`"price":9500`, `"price":9500,"disqualified":"Late"`)
  expect json.try_decode<Dossier>(forged) is none
}

test "a remark goes with its bid, and isn't inherited by a later one" {
  var dossier = awarded(small_tender(), [ash]), without_ash = small_tender()
  dossier.set_remark(north, "Good desks")
  without_ash.firms.retain((firm, _) => firm != ash)
  dossier.revise(without_ash)
  dossier.revise(small_tender())
  expect dossier.give(north, ash)
  expect dossier.remark(north) == ""
}

// North is locked to Oak and South is locked open. Elm has East, which isn't locked.
fn settled() -> Dossier {
  var dossier = awarded(small_tender(), [oak, none, elm])
  for lot in [north, south] { dossier.toggle_lock(lot) }
  dossier
}

test "nothing moves a locked lot until it's unlocked" {
  var dossier = settled()
  expect not dossier.give(north, ash) and not dossier.give(south, elm)
  dossier.reopen(north)
  expect dossier == settled() and dossier.kept_open() == [south]
  dossier.replace_award(award_to([ash, elm, oak]))
  expect dossier.award == award_to([oak, none, oak])
  dossier.replace_award(Award())
  expect dossier.award == award_to([oak])
  dossier.toggle_lock(north)
  expect dossier.give(north, ash)
}

test "a lock outlasts a corrected price, but not its bid, and doesn't come back with it" {
  var dossier = settled(), tender = small_tender()
  tender.firms[oak].bids[north].price = 1
  dossier.revise(tender)
  expect dossier.locks == settled().locks
  match each(0..4) {
    0 => tender.firms[oak].bids[north].disqualified = "Late"
    1 => tender.firms[oak].bids.retain((lot, _) => lot != north)
    2 => tender.firms.retain((firm, _) => firm != oak)
    else => tender.lots.retain((lot, _) => lot != north)
  }

  dossier.revise(tender)
  dossier.revise(small_tender())
  expect dossier.locks.keys() == [south] and not dossier.award.has(north)
}

test "a new lot doesn't inherit the lock of a removed one that had its number" {
  var dossier = settled(), without_south = small_tender()
  without_south.lots.retain((lot, _) => lot != south)
  dossier.revise(without_south)
  dossier.revise(small_tender())
  expect dossier.kept_open() == []
}
