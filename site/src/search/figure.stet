// The best award in which a passed-over bid wins its lot, and how it differs from the buyer's.
import ../rules/limits { all_keep_limits }
import ../rules/locks { left_open }
import ../rules/moves { moved }
import ../rules/pricing { total }
import ../rules/tender { Award, FirmId, LotId, Tender, is_valid }
import ./suggestion { best_keeping, is_allowed, usual_steps }

// All that a figure depends on. Locks to firms aren't here, since the notes ignore them.
pub data Basis { tender: Tender, award: Award, kept_open: List<LotId> = [] }

// `extra` is what it costs above the buyer's award, if they have as many lots. `changed` has the
// other lots whose holders differ.
pub data Alternative { award: Award, total: Int, extra: Int?, changed: List<LotId> }

// With no alternative, there is none, or else none was found before the search was cut short.
// `direct` moves just this lot, if that's lawful. It may keep a lock that the best one breaks.
pub data Figure { best: Alternative?, direct: Alternative? = none, is_finished: Bool }

pub spec fn Figure.gives(self, given: Alternative) -> Bool {
  identical(@best, some(given)) or identical(@direct, some(given))
}

// A bid that's missing here is still being worked out.
pub type Figures = Map<(LotId, FirmId), Figure>

// The figures that are in so far, with the basis that they're for.
pub data Progress { basis: Basis, figures: Figures = Figures(), is_complete: Bool = false }

pub fn figure_for(basis: Basis, lot: LotId, firm: FirmId, max_steps: Int = usual_steps) -> Figure {
  require not basis.kept_open.has(lot)
  claim every it: Alternative {
    if result.gives(it) {
      it.award.get(lot) == firm
        and is_valid(basis.tender, it.award)
        and all_keep_limits(basis.tender, it.award)
        and (every open in basis.kept_open { not it.award.has(open) })
        and is_exact(basis, lot, it)
    }
  }

  var locks = left_open(basis.kept_open)
  locks[lot] = firm
  found = best_keeping(basis.tender, locks, max_steps: max_steps)
  var best = found.award.map(award => alternative(basis, lot, award))

  // The note prices this one move too, so even a search that was cut short mustn't do worse.
  one_move = moved(basis.award, lot, firm)
  if not is_allowed(basis.tender, locks, one_move) {
    return Figure { best, is_finished: found.is_finished }
  }

  direct = alternative(basis, lot, one_move)
  if not (best is some(other) and other.beats(direct)) { best = direct }
  Figure { best, direct, is_finished: found.is_finished }
}

pub fn Alternative.beats(self, other: Alternative) -> Bool {
  @award.size > other.award.size or (@award.size == other.award.size and @total < other.total)
}

fn alternative(basis: Basis, lot: LotId, award: Award) -> Alternative {
  claim identical(result.award, award) and is_exact(basis, lot, result)

  (tender, mine) = (basis.tender, basis.award)
  cost = total(tender, award)
  Alternative {
    award,
    total: cost,
    extra: if award.size == mine.size { cost - total(tender, mine) } else { none },
    changed: tender.lots.keys()
      .filter(other => other != lot and award.get(other) != mine.get(other)),
  }
}

pub spec fn is_exact(basis: Basis, lot: LotId, it: Alternative) -> Bool {
  it.total == total(basis.tender, it.award)
    and (it.extra is none) == (it.award.size != basis.award.size)
    and (if it.extra is some(extra) { total(basis.tender, basis.award) + extra == it.total })
    and every other: LotId {
      it.changed.has(other)
        == (basis.tender.lots.has(other)
          and other != lot
          and it.award.get(other) != basis.award.get(other))
    }
}
