// The searches for the tender on the desk, which are worked out off the page's own thread. Each
// answer is kept with its question, so an outdated one is never offered.
//
// The free search leaves open what the buyer keeps open, and ignores her locks to firms. The locked
// search keeps those too, and only runs if she has any. Each figure is a search of its own.
import worker
import ./desk
import ./notes/figures { priced_bids }
import ./rules/locks { Locks, left_open }
import ./rules/tender { Tender }
import ./search/figure { Basis, Progress, figure_for }
import ./search/known { best_known, improved }
import ./search/suggestion { Outcome, best_keeping, suggest }

data Answer { tender: Tender, locks: Locks, outcome: Outcome }

// What the searches are asked.
live open_locks = left_open(desk.kept_open)
pub live basis = Basis { tender: desk.tender, award: desk.award, kept_open: desk.kept_open }

var latest_free: Answer? = none
var latest_locked: Answer? = none
var latest_progress = Progress { basis: @basis }

live free = if_current(@latest_free, desk.tender, @open_locks)

// Where both searches were cut short, the free one may have done better within the locks.
live locked = if_current(@latest_locked, desk.tender, desk.locks)
  .map(it => improved(desk.tender, desk.locks, it, @free?.award))

pub live progress = if @latest_progress.basis == @basis {
  @latest_progress
} else {
  Progress { basis: @basis }
}

// The report's summary compares the buyer's award with this: the best found, whatever her locks to
// firms.
pub live for_summary = @free.map(it => best_known(desk.tender, @open_locks, it, @progress.figures))

// The panel offers this: the best found that keeps every lock.
pub live for_panel = if desk.has_firm_locks {
  @locked.map(it => best_known(desk.tender, desk.locks, it, @progress.figures))
} else {
  @for_summary
}

// A search that hasn't answered yet may still find a better award than the panel's.
pub live is_looking = @free is none or not @progress.is_complete

fn if_current(latest: Answer?, tender: Tender, locks: Locks) -> Outcome? {
  answer = try latest
  if answer.tender == tender and answer.locks == locks { answer.outcome } else { none }
}

task search_free {
  restart on desk.tender, desk.kept_open

  (tender, kept_open) = (copy desk.tender, copy desk.kept_open)
  outcome = await worker.run(() => suggest(tender, kept_open)) else suggest(tender, kept_open)
  @latest_free = Answer { tender, locks: left_open(kept_open), outcome }
}

task search_locked {
  run while desk.has_firm_locks
  restart on desk.tender, desk.locks

  (tender, locks) = (copy desk.tender, copy desk.locks)
  outcome = await worker.run(() => best_keeping(tender, locks)) else best_keeping(tender, locks)
  @latest_locked = Answer { tender, locks, outcome }
}

// One at a time, so that a suggestion never has to queue behind them all.
task search_figures {
  restart on @basis

  asked = copy @basis
  if @latest_progress.basis != asked { @latest_progress = Progress { basis: asked } }
  bids = await worker.run(() => priced_bids(asked)) else priced_bids(asked)
  for (lot, firm) in bids {
    if @latest_progress.figures.has((lot, firm)) { continue }
    found = await worker.run(() => figure_for(asked, lot, firm)) else figure_for(asked, lot, firm)
    @latest_progress.figures[(lot, firm)] = found
  }

  @latest_progress.is_complete = true
}
