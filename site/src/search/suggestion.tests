import random
import ../notes/plain_text { early_text }
import ../rules/dossier { Dossier }
import ../rules/fixtures {
  ash, award_to, east, elm, north, oak, offer, random_award, random_locks, random_tender,
  realistic_tender, rescued_tender, small_tender, south,
}
import ../rules/limits { breaches_by }
import ../rules/moves { moved }
import ../rules/pricing { contract, total }
import ../rules/reasons { passed_over }

test "dearer bids are suggested if their discount makes up for it" {
  var tender = small_tender()
  expect suggest(tender).award == award_to([ash, elm, elm])
  offer(edit tender, oak, [north, south], :amount(15_01))
  expect suggest(tender).award == award_to([oak, oak, elm])
}

test "a disqualified bid isn't suggested, even inside a bundle that's nearly free" {
  var tender = small_tender()
  offer(edit tender, ash, [north, east], :percent(99_00))
  tender.firms[ash].bids[north].disqualified = "Late"
  expect suggest(tender).award == award_to([oak, elm, elm])
}

test "a lot is left open only if the rules leave nobody to take it" {
  var tender = small_tender()
  tender.caps.value = 279_99
  expect suggest(tender).award == award_to([ash, elm])
  expect suggest(Tender {}) == Outcome { award: Award(), is_finished: true }
}

test "a search that's cut short doesn't call its answer the cheapest" {
  expect not suggest(realistic_tender(1, 20, 8), max_steps: 25).is_finished
}

test "the suggestion is as good as the best of all possible awards" (seed: u32) {
  expect_best(random_tender(seed))
}

// Few tenders turn on a single cent, so it takes many to catch a search that's off by one.
test "that holds for 1,000 tenders in a row" {
  set_time_limit(120s)
  for seed in 0..1_000 { expect_best(random_tender(u32(seed))) }
}

fn expect_best(tender: Tender) {
  lawful = every_award(tender).filter(award => breaches(tender, award).is_empty())
  best = lawful.map(award => (-award.size, total(tender, award))).min()
  found = suggest(tender)
  expect found.is_finished
  expect found.award.map(award => (-award.size, total(tender, award))) == best
}

pub fn every_award(tender: Tender) -> List<Award> {
  var awards: List<Award> = [Award()]
  for lot, _ in tender.lots {
    for award in copy awards {
      for firm in tender.firms.keys().filter(it => tender.is_eligible(lot, it)) {
        awards.push(moved(award, lot, firm))
      }
    }
  }

  awards
}

test "a lock that's over the value cap is kept, if another lot's discount mends that" {
  var locks = Locks()
  locks[north] = ash
  expect best_keeping(rescued_tender(), locks).award == award_to([ash, ash])
  expect best_keeping(rescued_tender(), locks, max_steps: 1)
    == Outcome { award: none, is_finished: false }
  locks[south] = none
  expect best_keeping(rescued_tender(), locks) == Outcome { award: none, is_finished: true }
}

test "with locks, it's the best of all the awards that keep them, or none if none does" {
  set_time_limit(120s)
  var impossible = 0, rescued = 0
  for seed in 0..6_000 {
    var tender = random_tender(u32(seed))
    mine = random_award(tender, u32(seed))
    locks = random_locks(tender, mine, u32(seed))

    // With a steep discount, the locked lots alone often break a cap that the whole award keeps.
    if seed % 2 == 1 and mine.get(north) is some(firm) {
      offer(edit tender, firm, [north, south], :percent(80_00))
      tender.caps.value = max(contract(tender, mine, firm).net(), 1)
    }

    lawful = every_award(tender).filter(award => {
      locks.all((lot, holder) => award.get(lot) == holder) and breaches(tender, award).is_empty()
    })

    found = best_keeping(tender, locks)
    expect found.is_finished
    expect (seed, found.award.map(it => (-it.size, total(tender, it))))
      == (seed, lawful.map(it => (-it.size, total(tender, it))).min())
    impossible += Int(lawful.is_empty())
    rescued += Int(not lawful.is_empty() and not lawful.has(with_locks(Award(), locks)))

    // However short the search, it offers only such an award, and only says truly that there's
    // none.
    hasty = best_keeping(tender, locks, max_steps: 1 + seed % 6)
    if hasty.award is some(award) {
      expect lawful.has(award)
    } else {
      expect lawful.is_empty() or not hasty.is_finished
    }
  }

  expect impossible > 100 and rescued > 50
}

test "however far the search has got, no report is silent about an award that costs less" {
  set_time_limit(120s)
  var dear_awards = 0
  for seed in 0..400 {
    tender = random_tender(u32(seed))
    best = suggest(tender)
    var dossier = Dossier(tender)
    alike = every_award(tender)
      .filter(it => best.award?.size == it.size and breaches(tender, it).is_empty())
    dossier.replace_award(alike[seed % alike.size])
    is_dear = alike.any(it => total(tender, it) < total(tender, dossier.award))
    dear_awards += Int(is_dear)
    for found in [some(best), some(suggest(tender, max_steps: 3)), none] {
      summary = copy early_text(dossier, found).lines()[2]
      (is_flagged, is_finished) =
        (summary.ends_with("[Needs a reason]"), found?.is_finished else false)
      expect is_flagged == summary.contains("Another award would")
      expect summary.contains("a better award may exist") == not is_finished
      if is_finished { expect is_flagged == is_dear }
    }
  }

  expect dear_awards > 100
}

test "a tender of 20 lots and 8 firms is searched to the end" {
  found = suggest(realistic_tender(each(1, 2, 3), 20, 8))
  expect found.is_finished and found.award?.size == 20
}

test "so is one of 20 lots whose share cap leaves some open" {
  var tender = realistic_tender(each(1, 2, 3), 20, 6)
  tender.caps.share = 12_00
  found = suggest(tender)
  expect found.is_finished and found.award is some(award) and award.size < 20
}

test "however short the search, only a tie in its award goes unexplained" (seed: u32) {
  tender = random_tender(seed)
  award = suggest(tender, max_steps: each(1, 6, 1_000)).award else panic("there's always one")
  for rival in tender.lots.keys().flat_map(lot => passed_over(Ledger(tender, award), lot)) {
    if rival.reason is :unexplained(switching) { expect switching.change == 0 }
  }
}

test "the suggestion is the best award of 16 lots among 6 firms that may take 2 each" {
  set_time_limit(120s)
  var tender = realistic_tender(u32(each(1..=6)), 16, 6)
  tender.caps.lots = 2
  expect_best_by_firm(tender, Locks())
}

type Squeeze = nothing | lots | share | value | capacity

test "it's the best award of up to 10 lots among up to 6 firms, whichever limit is tight" (
  seed: u32,
  squeeze: Squeeze,
) {
  set_time_limit(120s)
  var dice = random.new(seed)
  (lot_count, firm_count) = (6 + dice.below(5), 2 + dice.below(5))
  var tender = realistic_tender(seed, lot_count, firm_count)

  // Each firm may take this percentage, which is from too little in all to just about enough.
  part = (50 + dice.below(70)) / firm_count
  match squeeze {
    :nothing => {}
    :lots => tender.caps.lots = max(lot_count * part / 100, 1)
    :share => tender.caps.share = part * 100
    :value => tender.caps.value = tender.units() * part * 6_30
    :capacity => for _, edit firm in tender.firms {
      firm.capacity = 1 + dice.below(5 * lot_count * part)
    }
  }

  expect_best_by_firm(tender, Locks())
  expect_best_by_firm(tender, random_locks(tender, random_award(tender, seed), seed))
}

// A model that reaches larger tenders than `every_award` can, and knows nothing of the search. It
// brings in one firm at a time, and keeps the least that each set of lots can be had for.
fn expect_best_by_firm(tender: Tender, locks: Locks) {
  var least = List.filled_by(1 << tender.lots.size, set => if set == 0 { some(0) } else { none })
  for firm, _ in tender.firms {
    choices = lawful_contracts(tender, firm).filter(((set, _)) => {
      locks.all((lot, holder) => holder == firm or not is_in(set, lot))
    })

    for taken, spent in copy least {
      before = spent else continue
      for (set, net) in choices {
        if (set & taken) != 0 { continue }
        least[set | taken] = min(before + net, least[set | taken] else Int.max_value())
      }
    }
  }

  var best: (Int, Int)? = none
  for set, spent in least {
    if locks.any((lot, holder) => holder is not none and not is_in(set, lot)) { continue }
    score = (-set.count_ones(), spent else continue)
    best = min(best else score, score)
  }

  found = best_keeping(tender, locks)
  expect found.is_finished
  expect best == found.award.map(award => (-award.size, total(tender, award)))
}

fn is_in(set: Int, lot: LotId) -> Bool { (set >> (Int(lot) - 1)) & 1 == 1 }

// Each set of lots that the firm could hold, with a bit for each lot, and what it would be paid.
fn lawful_contracts(tender: Tender, firm: tender.FirmId) -> List<(Int, Int)> {
  var found = List<(Int, Int)>()
  for set in 1..(1 << tender.lots.size) {
    if tender.caps.lots is some(most) and set.count_ones() > most { continue }
    var award = Award()
    for at, lot in tender.lots.keys() {
      if (set >> at) & 1 == 1 { award[lot] = firm }
    }

    if award.all((lot, _) => tender.is_eligible(lot, firm))
        and breaches_by(Ledger(tender, award), firm).is_empty() {
      found.push((set, contract(tender, award, firm).net()))
    }
  }

  found
}
