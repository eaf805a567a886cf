// The searches for the tender on the desk, which are worked out off the page's own thread. Each
// answer is kept with its question, so an outdated one is never offered.
import worker
import ./desk
import ./rules/tender { LotId, Tender }
import ./search/suggestion { Suggestion, suggest }

var latest_benchmark: (Tender, List<LotId>, Suggestion)? = none

// The best award that leaves open what the buyer keeps open. The report compares hers with this.
pub live benchmark: Suggestion? = if @latest_benchmark is some((tender, kept_open, found))
    and tender == desk.tender
    and kept_open == desk.kept_open {
  found
} else {
  none
}

task keep_benchmark {
  restart on desk.tender, desk.kept_open

  (tender, kept_open) = (copy desk.tender, copy desk.kept_open)
  found = await worker.run(() => suggest(tender, kept_open)) else suggest(tender, kept_open)
  @latest_benchmark = (tender, kept_open, found)
}
