// How the buyer's award compares with the suggested one.
import ../rules/limits { breaches }
import ../rules/pricing { total }
import ../rules/tender { Award, Tender }

pub type Verdict = breaks_rules | leaves_lots_open | costs_more(Int) | as_good

pub fn compare(tender: Tender, award: Award, suggested: Award) -> Verdict {
  if not breaches(tender, award).is_empty() { return :breaks_rules }
  if award.size < suggested.size { return :leaves_lots_open }
  extra = total(tender, award) - total(tender, suggested)
  if award.size == suggested.size and extra > 0 { :costs_more(extra) } else { :as_good }
}
