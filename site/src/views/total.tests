import test_tabs { css }
import ../notes/model { Clerk, dollars }
import ../rules/fixtures {
  east, north, oak, offer, paired_tender, random_award, random_tender, small_tender, south,
}
import ./helpers { open_with }

with test_tabs

test "the page shows the model's total, bids, discounts and payments" {
  set_time_limit(120s)
  seed = u32(each(0..6))
  tender = random_tender(seed)
  clerk = Clerk { tender, award: random_award(tender, seed) }
  tab = open_with(tender, tender.lots.keys().map(lot => clerk.award.get(lot)))
  expect tab.texts(css("#total, .total dd"))
    == [clerk.cost(), clerk.bids(), clerk.saving()].map(dollars)
  expect tab.texts(css(".net")) == tender.firms.keys().map(firm => dollars(clerk.paid(firm)))
}

// 2,999,999,995,001 cents times 99.99% is 2,999,699,995,001.4999, which floats would round up.
test "the largest prices are exact to the cent in the browser too" {
  var tender = small_tender()
  for _, edit bid in tender.firms[oak].bids { bid.price = 999_999_999_999 }
  tender.firms[oak].bids[east].price = 999_999_995_003
  offer(edit tender, oak, [north, south, east], :percent(99_99))
  expect open_with(tender, [oak, oak, oak]).texts(css("#total, .total dd"))
    == ["$3,000,000.00", "$29,999,999,950.01", "$29,996,999,950.01"]
}

test "the page opens when a firm has earned a discount on each neighboring pair of 40 lots" {
  set_time_limit(120s)
  tender = paired_tender(40, List.filled_by(39, at => (at + 1, at + 2)))
  tab = open_with(tender, List.filled(40, some(oak)))
  expect tab.texts(css("#total")) == ["$3,920.00"]
  tab.click("Award Lot 1 to Elm")
  expect tab.texts(css("#total")) == ["$3,925.00"]
}
