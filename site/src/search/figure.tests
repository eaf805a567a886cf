import ../rules/fixtures {
  ash, award_to, capped_tender, elm, north, oak, random_award, random_locks, random_tender,
  rescued_tender, south, tender_of,
}
import ../rules/limits { breaches }
import ./suggestion { every_award }

test "the other lots are free to move" {
  basis = Basis { tender: capped_tender(), award: award_to([ash, elm]) }
  expect figure_for(basis, north, elm).best
    == Alternative { award: award_to([elm, oak]), total: 170_00, extra: 20_00, changed: [south] }
}

test "a lot that's kept open isn't, even if the bid needs its discount" {
  basis = Basis { tender: rescued_tender(), award: award_to([elm]) }
  expect figure_for(basis, north, ash).best
    == Alternative { award: award_to([ash, ash]), total: 90_00, extra: none, changed: [south] }
  expect figure_for(Basis { ..basis, kept_open: [south] }, north, ash)
    == Figure { best: none, is_finished: true }
}

test "in a tie, no other lot is moved for nothing" {
  tender = tender_of([(north, ash, 9), (north, elm, 9), (south, ash, 5), (south, oak, 5)])
  basis = Basis { tender, award: award_to([ash, each(ash, oak)]) }
  expect figure_for(basis, north, elm).best?.changed == []
}

test "each figure is the best of all the awards that give the bid its lot" {
  set_time_limit(120s)
  for seed in 0..1_000 {
    tender = random_tender(u32(seed))
    award = random_award(tender, u32(seed))
    kept_open = random_locks(tender, award, u32(seed)).keys().filter(lot => not award.has(lot))
    lawful = every_award(tender)
      .filter(it => not kept_open.any(lot => it.has(lot)) and breaches(tender, it).is_empty())
    for lot, _ in award {
      for firm, _ in tender.firms {
        expect_best(
          Basis { tender, award, kept_open },
          lot,
          firm,
          lawful.filter(it => it.get(lot) == firm),
        )
      }
    }
  }
}

fn expect_best(basis: Basis, lot: LotId, firm: FirmId, lawful: [Award]) {
  tender = basis.tender
  found = figure_for(basis, lot, firm)
  expect found.is_finished
  expect found.best.map(it => (-it.award.size, it.total))
    == lawful.map(it => (-it.size, total(tender, it))).min()

  // A search that's cut short still gives a lawful award, no worse than moving just that lot.
  (hasty, direct) = (figure_for(basis, lot, firm, max_steps: 2), moved(basis.award, lot, firm))
  best = hasty.best else {
    expect lawful.is_empty() or not (hasty.is_finished or lawful.has(direct))
    return
  }

  expect lawful.has(best.award)
  expect not lawful.has(direct)
    or (-best.award.size, best.total) <= (-direct.size, total(tender, direct))
}
