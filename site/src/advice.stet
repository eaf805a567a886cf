// The searches for the tender on the desk, which are worked out off the page's own thread. Each
// answer is kept with its question, so an outdated one is never offered.
import worker
import ./desk
import ./notes/figures { priced_bids }
import ./rules/locks { Locks, left_open }
import ./rules/tender { LotId, Tender }
import ./search/figure { Basis, Figures, figure_for }
import ./search/known { best_known, improved }
import ./search/suggestion { Outcome, best_keeping, suggest }

var latest_benchmark: (Tender, List<LotId>, Outcome)? = none
var latest_locked: (Tender, Locks, Outcome)? = none
var latest_basis: Basis? = none
var latest_figures = Figures()
var has_every_figure = false

live searched_free: Outcome? = if @latest_benchmark is some((tender, kept_open, found))
    and tender == desk.tender
    and kept_open == desk.kept_open {
  found
} else {
  none
}

// Where both searches were cut short, the one without the locks may have done better within them.
live searched_locked: Outcome? = if @latest_locked is some((tender, locks, found))
    and tender == desk.tender
    and locks == desk.locks {
  improved(tender, locks, found, @searched_free?.award)
} else {
  none
}

// The best award found that leaves open what the buyer keeps open. The report compares hers with
// this.
pub live benchmark: Outcome? =
  @searched_free.map(it => best_known(desk.tender, left_open(desk.kept_open), it, @figures_in))

// The best award found that keeps every lock. With none to a firm, that's the benchmark.
pub live suggestion: Outcome? = if desk.has_firm_locks {
  @searched_locked.map(it => best_known(desk.tender, desk.locks, it, @figures_in))
} else {
  @benchmark
}

pub live basis = Basis { tender: desk.tender, award: desk.award, kept_open: desk.kept_open }
live has_same_basis = @latest_basis == @basis

// The passed-over bids' figures that are in so far.
pub live figures_in: Figures = if @has_same_basis { @latest_figures } else { Figures() }

// A search that hasn't answered yet may still find a better award than the suggestion.
pub live is_looking = @searched_free is none or not (@has_same_basis and @has_every_figure)

task keep_benchmark {
  restart on desk.tender, desk.kept_open

  (tender, kept_open) = (copy desk.tender, copy desk.kept_open)
  found = await worker.run(() => suggest(tender, kept_open)) else suggest(tender, kept_open)
  @latest_benchmark = (tender, kept_open, found)
}

task keep_locked {
  run while desk.has_firm_locks
  restart on desk.tender, desk.locks

  (tender, locks) = (copy desk.tender, copy desk.locks)
  found = await worker.run(() => best_keeping(tender, locks)) else best_keeping(tender, locks)
  @latest_locked = (tender, locks, found)
}

// One at a time, so that a suggestion never has to queue behind them all.
task keep_figures {
  restart on @basis

  asked = copy @basis
  if not @has_same_basis {
    (@latest_basis, @latest_figures, @has_every_figure) = (asked, Figures(), false)
  }

  bids = await worker.run(() => priced_bids(asked)) else priced_bids(asked)
  for (lot, firm) in bids {
    if @latest_figures.has((lot, firm)) { continue }
    found = await worker.run(() => figure_for(asked, lot, firm)) else figure_for(asked, lot, firm)
    @latest_figures[(lot, firm)] = found
  }

  @has_every_figure = true
}
