// The award that the page suggests: as many lots as the rules allow, at the lowest total.
import ../rules/ledger { Ledger }
import ../rules/limits { all_keep_limits, breaches }
import ../rules/locks { Locks, keeps_locks, left_open, with_locks }
import ../rules/moves { moved, moves_of }
import ../rules/tender { Award, LotId, Tender, is_valid }
import ./packages { Puzzle }
import ./solve { solve }

// In a browser, that's a second or two for a tender of 50 lots.
pub const usual_steps = 1_000_000

// A search's answer. If it's finished, no award is better, and with no award, none keeps the locks.
// Otherwise this is only the best that was found.
pub data Outcome { award: Award?, is_finished: Bool }

// The best award that leaves these lots open. There's always one, since it may leave them all.
pub fn suggest(tender: Tender, kept_open: [LotId] = [], max_steps: Int = usual_steps) -> Outcome {
  claim result.award is some(award)
    and (every lot, firm in award { tender.is_eligible(lot, firm) })
    and all_keep_limits(tender, award)
    and every lot in kept_open { not award.has(lot) }

  found = best_keeping(tender, left_open(kept_open), max_steps: max_steps)
  if found.award is none { panic("an empty award keeps every rule") }
  found
}

// The search isn't proved, so its answer is checked against the rules on every call.
pub fn best_keeping(tender: Tender, locks: Locks, max_steps: Int = usual_steps) -> Outcome {
  claim if result.award is some(award) {
    is_valid(tender, award)
      and all_keep_limits(tender, award)
      and every lot, holder in locks { award.get(lot) == holder }
  }

  found = search(tender, locks, max_steps)
  if found.award is some(award) and not is_allowed(tender, locks, award) {
    panic("the search broke a rule or a lock")
  }

  found
}

pub fn is_allowed(tender: Tender, locks: Locks, award: Award) -> Bool {
  claim result
    == (is_valid(tender, award) and keeps_locks(locks, award) and all_keep_limits(tender, award))

  award.all((lot, firm) => tender.is_eligible(lot, firm))
    and keeps_locks(locks, award)
    and breaches(tender, award).is_empty()
}

fn search(tender: Tender, locks: Locks, max_steps: Int) -> Outcome {
  // More lots can bring a firm back under the value cap, by a discount, but under no other limit.
  var award = with_locks(Award(), locks)
  if breaches(tender, award).any(load => load.limit != :value) {
    return Outcome { award: none, is_finished: true }
  }

  solution = solve(Puzzle(tender, locks), max_steps)
  if solution.packages.is_empty() and not is_allowed(tender, locks, award) {
    return Outcome { award: none, is_finished: solution.is_finished }
  }

  lots = tender.lots.keys()
  for package in solution.packages {
    firm = package.firm else continue
    for at in package.lots { award[lots[at]] = firm }
  }

  // A search that was cut short may have missed a saving that anyone could see in the table.
  if not solution.is_finished {
    while one_move_better(tender, locks, award) is some(better) { award = better }
  }

  Outcome { award, is_finished: solution.is_finished }
}

fn one_move_better(tender: Tender, locks: Locks, award: Award) -> Award? {
  ledger = Ledger(tender, award)
  for lot, _ in tender.lots {
    if locks.has(lot) { continue }
    for firm, move in moves_of(ledger, lot) {
      if not tender.is_eligible(lot, firm) or not move.in_the_way.is_empty() { continue }
      if not award.has(lot) or move.effect.change < 0 { return moved(award, lot, firm) }
    }
  }

  none
}
