import random
import ./fixtures {
  random_tender, ash, award_to, east, elm, north, oak, offer, paired_tender, small_tender, south,
}

test "with no discounts, the total is the sum of the winning bids" {
  expect total(small_tender(), award_to([ash, oak, elm])) == 575_00
  expect total(small_tender(), award_to([none, oak])) == 200_00
  expect total(Tender {}, Award()) == 0
}

test "a discount needs every one of its lots, held by the firm that offered it" {
  var tender = small_tender()
  offer(edit tender, oak, [north, south], :percent(10_00))
  expect total(tender, award_to([oak, oak])) == 270_00
  expect total(tender, award_to([oak, oak, oak])) == 570_00
  expect total(tender, award_to([oak, elm, oak])) == 590_00
  expect total(tender, award_to([oak])) == 100_00
  expect total(tender, award_to([elm, elm])) == 300_00
}

test "a lot in two earned bundles is discounted only by the better one" {
  var tender = small_tender()
  offer(edit tender, oak, [north, south], :percent(10_00))
  offer(edit tender, oak, [south, east], :amount(40_00))
  won = contract(tender, award_to([oak, oak, oak]), oak)
  expect (won.units, won.gross, won.saving(), won.net()) == (60, 600_00, 40_00, 560_00)
}

test "a percentage is rounded once, and not for each lot" {
  var tender = small_tender()
  tender.firms[oak].bids[north].price = 100_05
  tender.firms[oak].bids[south].price = 200_05
  offer(edit tender, oak, [north, south], :percent(10_00))
  expect total(tender, award_to([oak, oak])) == 300_10 - 30_01
}

test "a fixed discount is set aside if it's a cent more than its own lots cost" {
  var tender = small_tender()
  offer(edit tender, oak, [north, south], :amount(each(5_000_00, 300_01)))
  expect total(tender, award_to([oak, oak, oak])) == 600_00
  offer(edit tender, oak, [north, south], :amount(300_00))
  expect total(tender, award_to([oak, oak, oak])) == 300_00
}

test "the total is the winning bids, less the best set of discounts that the rules allow" (
  seed: u32,
) {
  tender = random_tender(seed)
  var dice = random.new(seed), award = Award(), bids = 0
  for lot, _ in tender.lots {
    // One firm is favored, so that it often earns several discounts.
    firm = FirmId(max(dice.below(8) - 4, 1))
    if not tender.is_eligible(lot, firm) { continue }
    award[lot] = firm
    bids += tender.firms[firm].bids[lot].price
  }

  saving = most_saved(tender, award, tender.bundles.values(), [])
  expect total(tender, award) == bids - saving
  expect applied(tender, award).sum(amount) == saving
}

// A slow model, which shares no code with the pricing that it checks.
fn most_saved(tender: Tender, award: Award, bundles: [Bundle], discounted: [LotId]) -> Int {
  bundle = bundles.first() else return 0
  without = most_saved(tender, award, bundles[1..], discounted)
  if bundle.lots.any(lot => award.get(lot) != bundle.firm or discounted.has(lot)) { return without }
  price = bundle.lots.sum(lot => Int(tender.firms[bundle.firm].bids[lot].price))
  saved = match bundle.offer {
    :percent(percent) => price * percent / 10_000 + Int(price * percent % 10_000 >= 5_000)
    :amount(cents) => if cents > price { return without } else { cents }
  }

  max(without, saved + most_saved(tender, award, bundles[1..], discounted + bundle.lots))
}

test "neighbors on a map of up to 48 lots are paired off, in whatever order they're entered" {
  set_time_limit(60s)
  (width, count) = (each(4, 3, 2, 1), each(47, 48))
  var dice = random.new(u32(width * count))
  var map = List.filled_by(count, at => at + 1), pairs = List<(Int, Int)>()
  dice.shuffle(edit map)
  for at, lot in map {
    if at % width > 0 { pairs.push((lot, map[at - 1])) }
    if at >= width { pairs.push((lot, map[at - width])) }
  }

  dice.shuffle(edit pairs)
  expect total(paired_tender(count, pairs), award_to(List.filled(count, some(oak))))
    == count * 100_00 - count / 2 * 4_00
}

test "rows of lots that branch out from one are paired off, however many there are" {
  (rows, length) = (each(2, 16, 40), each(2..=5))
  pairs = List.filled_by(rows * length, at => (if at % length == 0 { 1 } else { at + 1 }, at + 2))
  count = pairs.size + 1
  expect total(paired_tender(count, pairs), award_to(List.filled(count, some(oak))))
    == count * 100_00 - (rows * (length / 2) + length % 2) * 4_00
}
