import ./fixtures { ash, award_to, east, elm, north, oak, offer, small_tender, south }

test "with no discounts, the total is the sum of the winning bids" {
  expect total(small_tender(), award_to([ash, oak, elm])) == 575_00
  expect total(small_tender(), award_to([none, oak])) == 200_00
  expect total(Tender {}, Award()) == 0
}

test "a discount needs every one of its lots, held by the firm that offered it" {
  var tender = small_tender()
  offer(edit tender, oak, [north, south], :percent(10_00))
  expect total(tender, award_to([oak, oak])) == 270_00
  expect total(tender, award_to([oak, oak, oak])) == 570_00
  expect total(tender, award_to([oak, elm, oak])) == 590_00
  expect total(tender, award_to([oak])) == 100_00
  expect total(tender, award_to([elm, elm])) == 300_00
}

test "a lot in two earned bundles is discounted only by the better one" {
  var tender = small_tender()
  offer(edit tender, oak, [north, south], :percent(10_00))
  offer(edit tender, oak, [south, east], :amount(40_00))
  won = contract(tender, award_to([oak, oak, oak]), oak)
  expect (won.units, won.gross, won.saving(), won.net()) == (60, 600_00, 40_00, 560_00)
}

test "a percentage is rounded once, and not for each lot" {
  var tender = small_tender()
  tender.firms[oak].bids[north].price = 100_05
  tender.firms[oak].bids[south].price = 200_05
  offer(edit tender, oak, [north, south], :percent(10_00))
  expect total(tender, award_to([oak, oak])) == 300_10 - 30_01
}

test "a fixed discount never takes off more than its own lots cost" {
  var tender = small_tender()
  offer(edit tender, oak, [north, south], :amount(5_000_00))
  expect total(tender, award_to([oak, oak, oak])) == 300_00
}
