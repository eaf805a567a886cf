// The best award that any search has found. One that was cut short can be beaten by a figure's.
import ../rules/locks { Locks, keeps_locks }
import ../rules/pricing { total }
import ../rules/tender { Award, Tender }
import ./figure { Alternative, Figures, is_better }
import ./suggestion { Outcome, Suggestion }
import ./verdict { compare }

pub fn best_known(tender: Tender, locks: Locks, searched: Outcome, figures: Figures) -> Outcome {
  // No award in a note is better, unless it breaks a lock.
  claim if are_priced(tender, figures) {
    every given: Alternative {
      if is_given(figures, given) and keeps_locks(locks, given.award) {
        result.award is some(best) and not is_better(tender, given.award, best)
      }
    }
  }

  searched
}

// The buyer is never told that nothing cheaper was found, or that there is nothing, while a note
// gives an award that has as many lots, keeps her locks and costs less.
pub proof fn denies_no_saving(
  tender: Tender,
  locks: Locks,
  searched: Outcome,
  figures: Figures,
  mine: Award,
  given: Alternative,
) {
  require are_priced(tender, figures) and is_given(figures, given)
  require keeps_locks(locks, given.award) and given.award.size == mine.size
  require total(tender, given.award) < total(tender, mine)

  spec known = best_known(tender, locks, searched, figures)
  claim known.award is some(award)
    and compare(tender, mine, Suggestion { award, is_cheapest: known.is_finished }) is :costs_more(
      _
    )
      | :leaves_lots_open
      | :breaks_rules
}

pub spec fn is_given(figures: Figures, given: Alternative) -> Bool {
  any _, figure in figures { figure.gives(given) }
}

// `figure_for` proves this of each figure.
pub spec fn are_priced(tender: Tender, figures: Figures) -> Bool {
  every given: Alternative {
    if is_given(figures, given) { given.total == total(tender, given.award) }
  }
}
