// How near a bundle is to being applied.
import ./pricing { contract }
import ./tender { Award, BundleId, LotId, Tender }

pub type Standing =
  | applied
  // It's earned, but it shares a lot with a discount that's applied.
  | overlapped
  | needs(List<LotId>)
  | no_valid_bid(List<LotId>)

pub fn standing(tender: Tender, award: Award, id: BundleId) -> Standing {
  require tender.bundles.has(id)

  bundle = tender.bundles[id]
  barred = bundle.lots.filter(lot => not tender.is_eligible(lot, bundle.firm))
  if not barred.is_empty() { return :no_valid_bid(barred) }
  missing = bundle.lots.filter(lot => award.get(lot) != bundle.firm)
  if not missing.is_empty() { return :needs(missing) }
  used = contract(tender, award, bundle.firm).discounts
  if used.any(discount => discount.bundle == id) { :applied } else { :overlapped }
}
