import random
import ../notes/report { plain_text }
import ../rules/dossier { Dossier }
import ../rules/fixtures {
  ash, award_to, east, elm, north, oak, offer, random_tender, realistic_tender, small_tender, south,
}
import ../rules/limits { breaches_by }
import ../rules/moves { moved }
import ../rules/pricing { contract, total }
import ../rules/reasons { passed_over }

test "dearer bids are suggested if their discount makes up for it" {
  var tender = small_tender()
  expect suggest(tender).award == award_to([ash, elm, elm])
  offer(edit tender, oak, [north, south], :amount(15_01))
  expect suggest(tender).award == award_to([oak, oak, elm])
}

test "a disqualified bid isn't suggested, even inside a bundle that's nearly free" {
  var tender = small_tender()
  offer(edit tender, ash, [north, east], :percent(99_00))
  tender.firms[ash].bids[north].disqualified = "Late"
  expect suggest(tender).award == award_to([oak, elm, elm])
}

test "a lot is left open only if the rules leave nobody to take it" {
  var tender = small_tender()
  tender.caps.value = 279_99
  expect suggest(tender).award == award_to([ash, elm])
  expect suggest(Tender {}) == Suggestion { award: Award(), is_cheapest: true }
}

test "a search that's cut short doesn't call its answer the cheapest" {
  expect not suggest(realistic_tender(1, 20, 8), max_steps: 25).is_cheapest
}

test "the suggestion is as good as the best of all possible awards" (seed: u32) {
  expect_best(random_tender(seed))
}

// Few tenders turn on a single cent, so it takes many to catch a search that's off by one.
test "that holds for 1,000 tenders in a row" {
  set_time_limit(120s)
  for seed in 0..1_000 { expect_best(random_tender(u32(seed))) }
}

fn expect_best(tender: Tender) {
  lawful = every_award(tender).filter(award => breaches(tender, award).is_empty())
  best = lawful.map(award => (-award.size, total(tender, award))).min()
  found = suggest(tender)
  expect found.is_cheapest
  expect best == (-found.award.size, total(tender, found.award))
}

fn every_award(tender: Tender) -> List<Award> {
  var awards: List<Award> = [Award()]
  for lot, _ in tender.lots {
    for award in copy awards {
      for firm in tender.firms.keys().filter(it => tender.is_eligible(lot, it)) {
        awards.push(moved(award, lot, firm))
      }
    }
  }

  awards
}

test "however far the search has got, no report is silent about an award that costs less" {
  set_time_limit(120s)
  var dear_awards = 0
  for seed in 0..400 {
    tender = random_tender(u32(seed))
    best = suggest(tender)
    var dossier = Dossier(tender)
    alike = every_award(tender)
      .filter(it => it.size == best.award.size and breaches(tender, it).is_empty())
    dossier.replace_award(alike[seed % alike.size])
    is_dear = alike.any(it => total(tender, it) < total(tender, dossier.award))
    dear_awards += Int(is_dear)
    for found in [some(best), some(suggest(tender, max_steps: 3)), none] {
      summary = copy plain_text(dossier, found).lines()[2]
      (is_flagged, is_finished) =
        (summary.ends_with("[Needs a reason]"), found?.is_cheapest else false)
      expect is_flagged == summary.contains("Another award would")
      expect summary.contains("a better award may exist") == not is_finished
      if is_finished { expect is_flagged == is_dear }
    }
  }

  expect dear_awards > 100
}

test "a tender of 20 lots and 8 firms is searched to the end" {
  found = suggest(realistic_tender(each(1, 2, 3), 20, 8))
  expect found.is_cheapest and found.award.size == 20
}

test "so is one of 20 lots whose share cap leaves some open" {
  var tender = realistic_tender(each(1, 2, 3), 20, 6)
  tender.caps.share = 12_00
  found = suggest(tender)
  expect found.is_cheapest and found.award.size < 20
}

test "however short the search, only a tie in its award goes unexplained" (seed: u32) {
  tender = random_tender(seed)
  award = suggest(tender, max_steps: each(1, 6, 1_000)).award
  for rival in tender.lots.keys().flat_map(lot => passed_over(Ledger(tender, award), lot)) {
    if rival.reason is :unexplained(switching) { expect switching.change == 0 }
  }
}

test "the suggestion is the best award of 16 lots among 6 firms that may take 2 each" {
  set_time_limit(120s)
  var tender = realistic_tender(u32(each(1..=6)), 16, 6)
  tender.caps.lots = 2
  expect_best_by_firm(tender)
}

type Squeeze = nothing | lots | share | value | capacity

test "it's the best award of up to 10 lots among up to 6 firms, whichever limit is tight" (
  seed: u32,
  squeeze: Squeeze,
) {
  set_time_limit(120s)
  var dice = random.new(seed)
  (lot_count, firm_count) = (6 + dice.below(5), 2 + dice.below(5))
  var tender = realistic_tender(seed, lot_count, firm_count)

  // Each firm may take this percentage, which is from too little in all to just about enough.
  part = (50 + dice.below(70)) / firm_count
  match squeeze {
    :nothing => {}
    :lots => tender.caps.lots = max(lot_count * part / 100, 1)
    :share => tender.caps.share = part * 100
    :value => tender.caps.value = tender.units() * part * 6_30
    :capacity => for _, edit firm in tender.firms {
      firm.capacity = 1 + dice.below(5 * lot_count * part)
    }
  }

  expect_best_by_firm(tender)
}

// A model that reaches larger tenders than `every_award` can, and knows nothing of the search. It
// brings in one firm at a time, and keeps the least that each set of lots can be had for.
fn expect_best_by_firm(tender: Tender) {
  var least = List.filled_by(1 << tender.lots.size, set => if set == 0 { some(0) } else { none })
  for firm, _ in tender.firms {
    choices = lawful_contracts(tender, firm)
    for taken, spent in copy least {
      before = spent else continue
      for (set, net) in choices {
        if (set & taken) != 0 { continue }
        least[set | taken] = min(before + net, least[set | taken] else Int.max_value())
      }
    }
  }

  var best = (0, 0)
  for set, spent in least { best = min(best, (-set.count_ones(), spent else continue)) }
  found = suggest(tender)
  expect found.is_cheapest
  expect best == (-found.award.size, total(tender, found.award))
}

// Each set of lots that the firm could hold, with a bit for each lot, and what it would be paid.
fn lawful_contracts(tender: Tender, firm: tender.FirmId) -> List<(Int, Int)> {
  var found = List<(Int, Int)>()
  for set in 1..(1 << tender.lots.size) {
    if tender.caps.lots is some(most) and set.count_ones() > most { continue }
    var award = Award()
    for at, lot in tender.lots.keys() {
      if (set >> at) & 1 == 1 { award[lot] = firm }
    }

    if award.all((lot, _) => tender.is_eligible(lot, firm))
        and breaches_by(Ledger(tender, award), firm).is_empty() {
      found.push((set, contract(tender, award, firm).net()))
    }
  }

  found
}
