// How the buyer's award compares with the suggested one.
import ../rules/limits { all_keep_limits, breaches }
import ../rules/pricing { total }
import ../rules/tender { Award, Tender }
import ./suggestion { Suggestion }

pub type Verdict =
  | breaks_rules
  | leaves_lots_open
  | costs_more(Int)
  // The search found nothing better, but hasn't shown that there is nothing.
  | unbeaten
  | cheapest

pub fn compare(tender: Tender, award: Award, found: Suggestion) -> Verdict {
  spec is_lawful = all_keep_limits(tender, award)
  spec is_comparable = is_lawful and award.size == found.award.size
  claim (result is :breaks_rules) == not is_lawful
  claim (result is :leaves_lots_open) == (is_lawful and award.size < found.award.size)
  claim (result is :costs_more(_))
    == (is_comparable and total(tender, award) > total(tender, found.award))
  claim if result is :costs_more(more) { total(tender, award) == total(tender, found.award) + more }
  claim (result is :cheapest)
    == (is_comparable and found.is_cheapest and total(tender, award) == total(tender, found.award))

  if not breaches(tender, award).is_empty() { return :breaks_rules }
  if award.size < found.award.size { return :leaves_lots_open }
  if award.size > found.award.size { return :unbeaten }
  extra = total(tender, award) - total(tender, found.award)
  if extra > 0 { return :costs_more(extra) }
  if extra == 0 and found.is_cheapest { :cheapest } else { :unbeaten }
}

// How much less another award is known to cost. While the search is running, that's nothing.
pub fn known_saving(tender: Tender, award: Award, suggestion: Suggestion?) -> Int {
  claim if suggestion is some(found) and compare(tender, award, found) is :costs_more(extra) {
    result == extra and result > 0
  } else {
    result == 0
  }

  found = suggestion else return 0
  if compare(tender, award, found) is :costs_more(extra) { extra } else { 0 }
}

pub type LockCost = fewer_lots(Int) | more(Int) | nothing

// How the best award with the locks to firms falls short of the best without them.
pub fn cost_of_locks(tender: Tender, locked: Suggestion, free: Suggestion) -> LockCost? {
  spec fewer = free.award.size - locked.award.size
  claim (result is none) == not (locked.is_cheapest and free.is_cheapest)
  claim match result {
    some(:fewer_lots(count)) => count == fewer and count > 0
    some(:more(cents)) =>
      fewer <= 0 and cents > 0 and total(tender, locked.award) == total(tender, free.award) + cents
    some(:nothing) => fewer <= 0 and total(tender, locked.award) <= total(tender, free.award)
    none => true
  }

  if not locked.is_cheapest or not free.is_cheapest { return none }
  if locked.award.size < free.award.size { return :fewer_lots(free.award.size - locked.award.size) }
  extra = total(tender, locked.award) - total(tender, free.award)
  if extra > 0 { :more(extra) } else { :nothing }
}
