import ./fixtures {
  ash, award_to, bundled_tender, east, elm, north, offer, random_award, random_tender, south,
  tender_of,
}

fn discounts(tender: Tender, award: Award) -> List<Int> {
  lot_costs(Ledger(tender, award)).map(cost => cost.discount)
}

test "a lot has a share of its own discount, and only while that's earned" {
  expect discounts(bundled_tender(), award_to([ash, ash, elm])) == [20_00, 10_00, 0]
  expect discounts(bundled_tender(), award_to([ash, elm, elm])) == [0, 0, 0]
  expect lot_costs(Ledger(bundled_tender(), award_to([ash]))) == [
    Cost { bid: 100_00, discount: 0 },
    Cost { bid: 0, discount: 0 },
    Cost { bid: 0, discount: 0 },
  ]
  expect discounts(Tender {}, Award()) == []
}

test "of two discounts that overlap, just the one that's applied is shared" {
  (fixed, expected, to_pay) = each(
    (25_00, [0, 15_00, 10_00], 175_00),
    (100_00, [0, 60_00, 40_00], 100_00),
    (100_01, [10_00, 6_00, 0], 184_00),
  )

  var tender = tender_of([(north, ash, 100), (south, ash, 60), (east, ash, 40)])
  offer(edit tender, ash, [north, south], :percent(10_00))
  offer(edit tender, ash, [south, east], :amount(fixed))
  award = award_to([ash, ash, ash])
  expect discounts(tender, award) == expected
  expect added_up(lot_costs(Ledger(tender, award))).to_pay() == to_pay
}

test "in a tie the odd cent goes to the tender's earlier lot, however the bundle lists them" {
  var tender = tender_of([(north, ash, 50), (south, ash, 50), (east, ash, 50)])
  offer(edit tender, ash, [east, north, south], :amount(10_00))
  expect discounts(tender, award_to([ash, ash, ash])) == [3_34, 3_33, 3_33]
}

test "a firm's purchase orders add up to its payment" (seed: u32) {
  tender = random_tender(seed)
  ledger = Ledger(tender, random_award(tender, seed))
  var orders = Map.of(tender.firms.keys(), firm => (firm, 0))
  for at, cost in lot_costs(ledger) {
    if ledger.award.get(tender.lots.keys()[at]) is some(firm) { orders[firm] += cost.to_pay() }
  }

  for firm, cents in orders { expect cents == ledger.won(firm).net() }
}
