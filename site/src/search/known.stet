// The best award that any search has found. One that was cut short can be beaten by a figure's.
import ../rules/locks { Locks, keeps_locks }
import ../rules/pricing { total }
import ../rules/tender { Award, Tender }
import ./figure { Alternative, Figures }
import ./suggestion { Outcome }
import ./verdict { compare }

pub fn best_known(tender: Tender, locks: Locks, searched: Outcome, figures: Figures) -> Outcome {
  // No award in a note is better, unless it breaks a lock.
  claim if are_priced(tender, figures) {
    every given: Alternative {
      if is_given(figures, given) and keeps_locks(locks, given.award) {
        result.award is some(best) and not is_better(tender, given.award, best)
      }
    }
  }

  // It's the search's own answer, or else a better one from a note, which is only the best found.
  claim identical(result, searched)
    or (not result.is_finished and any given: Alternative {
      is_given(figures, given)
        and is_gain(tender, locks, searched, given.award)
        and identical(result.award, some(given.award))
    })

  improved(tender, locks, searched, best_given(figures, locks)?.award)
}

// Takes the other award in place of the search's, as if the search had found it, if it's a gain.
pub fn improved(tender: Tender, locks: Locks, searched: Outcome, other: Award?) -> Outcome {
  if other is some(award) and is_gain(tender, locks, searched, award) {
    return Outcome { award, is_finished: false }
  }

  searched
}

fn is_gain(tender: Tender, locks: Locks, searched: Outcome, award: Award) -> Bool {
  if not keeps_locks(locks, award) { return false }
  own = searched.award else return true
  is_better(tender, award, own)
}

fn is_better(tender: Tender, a: Award, b: Award) -> Bool {
  a.size > b.size or (a.size == b.size and total(tender, a) < total(tender, b))
}

// This runs as each figure arrives, so it goes by the totals that they came with.
fn best_given(figures: Figures, locks: Locks) -> Alternative? {
  var best: Alternative? = none
  for _, figure in figures {
    invariant if best is some(it) { is_given(figures, it) and keeps_locks(locks, it.award) }
    invariant every bid, done in figures {
      _rest.has(bid) or not (outranks(done.best, best, locks) or outranks(done.direct, best, locks))
    }

    if outranks(figure.direct, best, locks) { best = figure.direct }
    if outranks(figure.best, best, locks) { best = figure.best }
  }

  best
}

fn outranks(given: Alternative?, best: Alternative?, locks: Locks) -> Bool {
  given is some(it)
    and (if best is some(other) { it.beats(other) } else { true })
    and keeps_locks(locks, it.award)
}

// The buyer is never told that nothing cheaper was found, or that there is nothing, while a note
// gives an award that has as many lots, keeps her locks and costs less.
pub proof fn denies_no_saving(
  tender: Tender,
  locks: Locks,
  searched: Outcome,
  figures: Figures,
  mine: Award,
  given: Alternative,
) {
  require are_priced(tender, figures) and is_given(figures, given)
  require keeps_locks(locks, given.award) and given.award.size == mine.size
  require total(tender, given.award) < total(tender, mine)

  spec known = best_known(tender, locks, searched, figures)
  claim known.award is not none
  claim compare(tender, mine, known) is not :unbeaten
  claim compare(tender, mine, known) is not :cheapest
}

pub spec fn is_given(figures: Figures, given: Alternative) -> Bool {
  any _, figure in figures { figure.gives(given) }
}

// `figure_for` proves this of each figure.
pub spec fn are_priced(tender: Tender, figures: Figures) -> Bool {
  every given: Alternative {
    if is_given(figures, given) { given.total == total(tender, given.award) }
  }
}
