// The limit on a firm's overlapping discounts, since choosing among them takes exponential time.
// It's no claim on a Dossier, or a tender that the browser already keeps might not be read.
import ../rules/tender { FirmId, LotId, Tender }

const most_overlap = 100

// How many lots the firm's overlapping discounts list between them. It goes by the lots alone, so
// that no change of a price, a disqualification or the award can raise it.
pub fn overlap(tender: Tender, firm: FirmId) -> Int {
  offered = tender.bundles.values().filter(bundle => bundle.firm == firm)
  var uses = Map<LotId, Int>()
  for lot in offered.flat_map(bundle => bundle.lots) { uses.get_or_insert(lot, 0) += 1 }
  offered.filter(bundle => bundle.lots.any(lot => uses[lot] > 1)).sum(bundle => bundle.lots.size)
}

// What to tell the buyer, if the firm is beyond the limit.
pub fn excess_of(tender: Tender, firm: FirmId) -> Text? {
  listed = overlap(tender, firm)
  if listed <= most_overlap { return none }
  "{tender.firms[firm].name}'s overlapping discounts list {listed.with_commas()} lots, "
    + "counting a lot once for each discount that it's in. The limit for one firm is {most_overlap}."
}

pub fn first_excess(tender: Tender) -> Text? {
  tender.firms.keys().filter_map(firm => excess_of(tender, firm)).first()
}
