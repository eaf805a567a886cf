import ../rules/fixtures {
  ash, award_to, east, elm, north, oak, offer, random_tender, realistic_tender, small_tender, south,
}
import ../rules/moves { moved }
import ../rules/pricing { total }
import ../rules/reasons { passed_over }

test "dearer bids are suggested if their discount makes up for it" {
  var tender = small_tender()
  expect suggest(tender).award == award_to([ash, elm, elm])
  offer(edit tender, oak, [north, south], :amount(15_01))
  expect suggest(tender).award == award_to([oak, oak, elm])
}

test "a disqualified bid isn't suggested, even inside a bundle that's nearly free" {
  var tender = small_tender()
  offer(edit tender, ash, [north, east], :percent(99_00))
  tender.firms[ash].bids[north].disqualified = "Late"
  expect suggest(tender).award == award_to([oak, elm, elm])
}

test "a lot is left open only if the rules leave nobody to take it" {
  var tender = small_tender()
  tender.caps.value = 279_99
  expect suggest(tender).award == award_to([ash, elm])
  expect suggest(Tender {}) == Suggestion { award: Award(), is_cheapest: true }
}

test "a search that's cut short doesn't call its answer the cheapest" {
  expect not suggest(realistic_tender(1, 20, 8), max_steps: 25).is_cheapest
}

test "the suggestion is as good as the best of all possible awards" (seed: u32) {
  expect_best(random_tender(seed))
}

// Few tenders turn on a single cent, so it takes many to catch a search that's off by one.
test "that holds for 1,000 tenders in a row" {
  set_time_limit(120s)
  for seed in 0..1_000 { expect_best(random_tender(u32(seed))) }
}

fn expect_best(tender: Tender) {
  lawful = every_award(tender).filter(award => breaches(tender, award).is_empty())
  best = lawful.map(award => (-award.size, total(tender, award))).min()
  found = suggest(tender)
  expect found.is_cheapest
  expect best == (-found.award.size, total(tender, found.award))
}

fn every_award(tender: Tender) -> List<Award> {
  var awards: List<Award> = [Award()]
  for lot, _ in tender.lots {
    for award in copy awards {
      for firm in tender.firms.keys().filter(it => tender.is_eligible(lot, it)) {
        awards.push(moved(award, lot, firm))
      }
    }
  }

  awards
}

test "a tender of 20 lots and 8 firms is searched to the end" {
  found = suggest(realistic_tender(each(1, 2, 3), 20, 8))
  expect found.is_cheapest and found.award.size == 20
}

test "however short the search, only a tie in its award goes unexplained" (seed: u32) {
  tender = random_tender(seed)
  award = suggest(tender, max_steps: each(1, 6, 1_000)).award
  for rival in tender.lots.keys().flat_map(lot => passed_over(tender, award, lot)) {
    if rival.reason is :unexplained(switching) { expect switching.change == 0 }
  }
}
