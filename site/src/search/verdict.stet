// How the buyer's award compares with the suggested one.
import ../rules/limits { all_keep_limits, breaches }
import ../rules/pricing { total }
import ../rules/tender { Award, Tender }
import ./suggestion { Outcome }

pub type Verdict =
  | breaks_rules
  | leaves_lots_open
  | costs_more(Int)
  // The search found nothing better, but hasn't shown that there is nothing.
  | unbeaten
  | cheapest

pub fn compare(tender: Tender, award: Award, found: Outcome) -> Verdict {
  spec is_lawful = all_keep_limits(tender, award)
  spec is_comparable = is_lawful and found.award?.size == award.size
  claim (result is :breaks_rules) == not is_lawful
  claim (result is :leaves_lots_open)
    == (is_lawful and found.award is some(best) and award.size < best.size)
  claim (result is :costs_more(_))
    == (is_comparable and found.award is some(best) and total(tender, award) > total(tender, best))
  claim if result is :costs_more(more) {
    found.award is some(best) and total(tender, award) == total(tender, best) + more
  }

  claim (result is :cheapest)
    == (is_comparable
      and found.is_finished
      and found.award is some(best)
      and total(tender, award) == total(tender, best))

  if not breaches(tender, award).is_empty() { return :breaks_rules }
  best = found.award else return :unbeaten
  if award.size < best.size { return :leaves_lots_open }
  if award.size > best.size { return :unbeaten }
  extra = total(tender, award) - total(tender, best)
  if extra > 0 { return :costs_more(extra) }
  if extra == 0 and found.is_finished { :cheapest } else { :unbeaten }
}

// How much less another award is known to cost. While the search is running, that's nothing.
pub fn known_saving(tender: Tender, award: Award, suggestion: Outcome?) -> Int {
  claim if suggestion is some(found) and compare(tender, award, found) is :costs_more(extra) {
    result == extra and result > 0
  } else {
    result == 0
  }

  found = suggestion else return 0
  if compare(tender, award, found) is :costs_more(extra) { extra } else { 0 }
}

pub type LockCost = fewer_lots(Int) | more(Int) | nothing

// How the best award with the locks to firms falls short of the best without them.
pub fn cost_of_locks(tender: Tender, locked: Outcome, free: Outcome) -> LockCost? {
  claim (result is none)
    == (not (locked.is_finished and free.is_finished) or locked.award is none or free.award is none)
  claim if result is some(cost) and locked.award is some(kept) and free.award is some(best) {
    fewer = best.size - kept.size
    match cost {
      :fewer_lots(count) => count == fewer and count > 0
      :more(cents) =>
        fewer <= 0 and cents > 0 and total(tender, kept) == total(tender, best) + cents
      :nothing => fewer <= 0 and total(tender, kept) <= total(tender, best)
    }
  }

  if not locked.is_finished or not free.is_finished { return none }
  kept = try locked.award
  best = try free.award
  if kept.size < best.size { return :fewer_lots(best.size - kept.size) }
  extra = total(tender, kept) - total(tender, best)
  if extra > 0 { :more(extra) } else { :nothing }
}
