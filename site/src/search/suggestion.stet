// The award that the page suggests: as many lots as the rules allow, at the lowest total.
import ../rules/ledger { Ledger }
import ../rules/limits { all_keep_limits, breaches }
import ../rules/moves { moved, moves_of }
import ../rules/tender { Award, Tender }
import ./packages { Puzzle }
import ./solve { solve }

// In a browser, that's a second or two for a tender of 50 lots.
const usual_steps = 1_000_000

// `is_cheapest` is false if the search stopped before it had ruled out every other award.
pub data Suggestion { award: Award, is_cheapest: Bool }

// The search isn't proved, so its answer is checked against the rules on every call.
pub fn suggest(tender: Tender, max_steps: Int = usual_steps) -> Suggestion {
  claim every lot, firm in result.award { tender.is_eligible(lot, firm) }
  claim all_keep_limits(tender, result.award)

  found = search(tender, max_steps)
  if not found.award.all((lot, firm) => tender.is_eligible(lot, firm)) {
    panic("the search chose a bid that isn't valid")
  }

  if not breaches(tender, found.award).is_empty() { panic("the search broke a limit") }
  found
}

fn search(tender: Tender, max_steps: Int) -> Suggestion {
  solution = solve(Puzzle(tender), max_steps)
  lots = tender.lots.keys()
  var award = Award()
  for package in solution.packages {
    firm = package.firm else continue
    for at in package.lots { award[lots[at]] = firm }
  }

  // A search that was cut short may have missed a saving that anyone could see in the table.
  if not solution.is_finished {
    while one_move_better(tender, award) is some(better) { award = better }
  }

  Suggestion { award, is_cheapest: solution.is_finished }
}

fn one_move_better(tender: Tender, award: Award) -> Award? {
  ledger = Ledger(tender, award)
  for lot, _ in tender.lots {
    for firm, move in moves_of(ledger, lot) {
      if not tender.is_eligible(lot, firm) or not move.in_the_way.is_empty() { continue }
      if not award.has(lot) or move.effect.change < 0 { return moved(award, lot, firm) }
    }
  }

  none
}
