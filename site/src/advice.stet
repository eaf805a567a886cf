// The searches for the tender on the desk, which are worked out off the page's own thread. Each
// answer is kept with its question, so an outdated one is never offered.
import worker
import ./desk
import ./rules/locks { Locks }
import ./rules/tender { LotId, Tender }
import ./search/suggestion { Outcome, Suggestion, best_keeping, suggest }

var latest_benchmark: (Tender, List<LotId>, Suggestion)? = none
var latest_locked: (Tender, Locks, Outcome)? = none

// The best award that leaves open what the buyer keeps open. The report compares hers with this.
pub live benchmark: Suggestion? = if @latest_benchmark is some((tender, kept_open, found))
    and tender == desk.tender
    and kept_open == desk.kept_open {
  found
} else {
  none
}

// The best award that keeps every lock. With none to a firm, that's the benchmark.
pub live suggestion: Outcome? = if not desk.has_firm_locks {
  @benchmark.map(it => Outcome { award: it.award, is_finished: it.is_cheapest })
} else if @latest_locked is some((tender, locks, found)) and tender == desk.tender and locks == desk.locks {
  found
} else {
  none
}

task keep_benchmark {
  restart on desk.tender, desk.kept_open

  (tender, kept_open) = (copy desk.tender, copy desk.kept_open)
  found = await worker.run(() => suggest(tender, kept_open)) else suggest(tender, kept_open)
  @latest_benchmark = (tender, kept_open, found)
}

task keep_locked {
  run while desk.has_firm_locks
  restart on desk.tender, desk.locks

  (tender, locks) = (copy desk.tender, copy desk.locks)
  found = await worker.run(() => best_keeping(tender, locks)) else best_keeping(tender, locks)
  @latest_locked = (tender, locks, found)
}
