import ./fixtures { award_to, elm, north, oak, offer, small_tender, south }

fn broken(tender: Tender, holders: [FirmId?]) -> List<(Limit, Int, Int)> {
  breaches(tender, award_to(holders)).map(load => (load.limit, load.used, load.most))
}

test "with no limits, one firm may take everything" {
  expect broken(small_tender(), [oak, oak, oak]) == []
}

test "a firm may fill its capacity exactly, and it binds no other firm" {
  var tender = small_tender()
  tender.firms[oak].capacity = 30
  expect broken(tender, [oak, oak, elm]) == []
  expect broken(tender, [elm, elm, elm]) == []
  expect broken(tender, [oak, elm, oak]) == [(:capacity, 40, 30)]
}

test "the lot cap counts each firm's lots" {
  var tender = small_tender()
  tender.caps.lots = 2
  expect broken(tender, [oak, oak, elm]) == []
  expect broken(tender, [elm, elm, elm]) == [(:lots, 3, 2)]
}

test "a share is of all the units, whether they're awarded or not" {
  var tender = small_tender()
  tender.caps.share = 50_00
  expect broken(tender, [oak, oak]) == []
  tender.caps.share = 49_99
  expect broken(tender, [oak, oak]) == [(:share, 30, 29)]
}

test "the value cap is on what's paid after discounts" {
  var tender = small_tender()
  tender.caps.value = 270_00
  expect broken(tender, [oak, oak]) == [(:value, 300_00, 270_00)]
  offer(edit tender, oak, [north, south], :percent(10_00))
  expect broken(tender, [oak, oak]) == []
}
