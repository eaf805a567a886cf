// The award that the page suggests: as many lots as the rules allow, at the lowest total.
import ../rules/limits { all_keep_limits, breaches }
import ../rules/tender { Award, Tender }
import ./packages { Puzzle }
import ./solve { solve }

// That's a few seconds' work for a large tender.
const usual_steps = 1_000_000

// `is_cheapest` is false if the search stopped before it had ruled out every other award.
pub data Suggestion { award: Award, is_cheapest: Bool }

// The search isn't proved, so its answer is checked against the rules on every call.
pub fn suggest(tender: Tender, max_steps: Int = usual_steps) -> Suggestion {
  claim every lot, firm in result.award { tender.is_eligible(lot, firm) }
  claim all_keep_limits(tender, result.award)

  found = search(tender, max_steps)
  if not found.award.all((lot, firm) => tender.is_eligible(lot, firm)) {
    panic("the search chose a bid that isn't valid")
  }

  if not breaches(tender, found.award).is_empty() { panic("the search broke a limit") }
  found
}

fn search(tender: Tender, max_steps: Int) -> Suggestion {
  solution = solve(Puzzle(tender), max_steps)
  lots = tender.lots.keys()
  var award = Award()
  for package in solution.packages {
    firm = package.firm else continue
    for at in package.lots { award[lots[at]] = firm }
  }

  Suggestion { award, is_cheapest: solution.is_finished }
}
