import ../notes/figures { priced_bids }
import ../rules/fixtures {
  ash, award_to, elm, north, oak, random_award, random_locks, realistic_tender, south, tender_of,
}
import ../rules/limits { breaches }
import ../rules/moves { moved }
import ./figure { Basis, figure_for }
import ./suggestion { best_keeping }

// The buyer has given both lots to Ash, and locked South. Each lot could go elsewhere for less.
fn dear() -> (Basis, Locks) {
  tender = tender_of([(north, ash, 100), (south, ash, 100), (north, elm, 90), (south, oak, 80)])
  (Basis { tender, award: award_to([ash, ash]) }, Map.of([south], lot => (lot, some(ash))))
}

test "a note's one move is offered where its figure's award would break a lock" {
  (basis, locks) = dear()
  figures = Map.of([north], lot => ((lot, elm), figure_for(basis, lot, elm)))
  expect figures[(north, elm)].best?.award == award_to([elm, oak])
  searched = Outcome { award: each(some(basis.award), none), is_finished: false }
  expect best_known(basis.tender, locks, searched, figures)
    == Outcome { award: award_to([elm, ash]), is_finished: false }
}

test "another search's award is taken just if it keeps the locks and is better" {
  (basis, locks) = dear()
  searched = Outcome { award: basis.award, is_finished: false }
  expect improved(basis.tender, locks, searched, award_to([elm, ash])).award == award_to([elm, ash])
  expect improved(basis.tender, locks, searched, award_to([each(some(elm), none), oak])) == searched
  expect improved(basis.tender, locks, searched, award_to([none, ash])) == searched
}

// A few steps cut a small tender's searches short, as a million do a large one's.
test "however early the searches stop, no award in a note beats the one that's offered" {
  set_time_limit(120s)
  var beaten = 0
  for seed in 0..150 {
    tender = realistic_tender(u32(seed), 7, 4)
    (start, steps) = (random_award(tender, u32(seed)), 1 + seed % 20)
    mine =
      best_keeping(tender, random_locks(tender, start, u32(seed)), max_steps: 1).award else continue
    locks = random_locks(tender, mine, u32(seed + 1))
    basis = Basis { tender, award: mine, kept_open: locks.keys().filter(lot => not mine.has(lot)) }
    figures = Map.of(priced_bids(basis), ((lot, firm)) => {
      ((lot, firm), figure_for(basis, lot, firm, max_steps: steps))
    })

    // A note gives its figure's award, and also the one that moves just that lot.
    searched = best_keeping(tender, locks, max_steps: steps)
    var found = figures.values().filter_map(figure => figure.best?.award)
    found.append(figures.keys().map(((lot, firm)) => moved(mine, lot, firm)))
    if searched.award is some(award) { found.push(award) }
    found.retain(award => {
      breaches(tender, award).is_empty() and locks.all((lot, holder) => award.get(lot) == holder)
    })

    known = best_known(tender, locks, searched, figures)
    expect (seed, known.award.map(award => rank(tender, award)))
      == (seed, found.map(award => rank(tender, award)).min())
    if known != searched {
      beaten += 1
      expect not known.is_finished and found.any(award => known.award == award)
    }
  }

  expect beaten > 10
}

fn rank(tender: Tender, award: Award) -> (Int, Int) { (-award.size, total(tender, award)) }
