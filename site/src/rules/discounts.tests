fn discount(id: Int, lots: [Int], cents: Cents) -> Discount {
  Discount { bundle: BundleId(id), lots: lots.map(lot => LotId(lot)), amount: cents }
}

fn chosen(earned: [Discount]) -> List<Int> { best_combination(earned).map(it => Int(it.bundle)) }

test "two small discounts beat the larger one that overlaps both" {
  earned = [discount(1, [2, 3], 50), discount(2, [1, 2], 30), discount(3, [3, 4], 30)]
  expect chosen(earned) == [2, 3]
}

test "of two equal discounts that overlap, the earlier is used" {
  expect chosen([discount(1, [1, 2], 30), discount(2, [2, 3], 30)]) == [1]
}

type SmallLot = Int where 0 <= it < 8

test "no subset of the discounts saves more" (drawn: List<(SmallLot, SmallLot, u8)>) {
  var earned = List<Discount>()
  for id, (a, b, cents) in drawn {
    if a != b and earned.size < 7 { earned.push(discount(id, [a, b], cents)) }
  }

  var most = 0
  for subset in 0..(1 << earned.size) {
    var lots = List<LotId>(), saved = 0
    for at, one in earned {
      if (subset >> at) & 1 == 0 { continue }
      lots.extend(one.lots)
      saved += one.amount
    }

    if Set.of(lots).size == lots.size { most = max(most, saved) }
  }

  expect best_combination(earned).sum(amount) == most
}
