// How near a bundle is to being applied.
import ./ledger { Ledger }
import ./money { Cents, Price }
import ./pricing { applied, held_bundle_is_discounted, is_set_aside, list_price, offered_by, worth }
import ./tender { Award, Bundle, BundleId, LotId, Tender, is_valid }

pub type Standing =
  | applied
  // It's earned, but it shares a lot with a discount that's applied.
  | overlapped
  | needs(List<LotId>)
  | no_valid_bid(List<LotId>)
  | set_aside(discount: Price, bids: Cents)

pub fn standing(ledger: Ledger, id: BundleId) -> Standing {
  require ledger.tender().bundles.has(id)
  claim stands(ledger.tender(), ledger.award, id, result)

  // A discount that's in the total is never shown as anything but applied.
  claim if is_valid(ledger.tender(), ledger.award)
      and (any it in applied(ledger.tender(), ledger.award) { it.bundle == id }) {
    result is :applied
  }

  tender = ledger.tender()
  award = ledger.award
  bundle = tender.bundles[id]
  if obstacle(tender, bundle) is some(found) { return found }
  missing = bundle.lots.filter(lot => award.get(lot) != bundle.firm)
  if not missing.is_empty() { return :needs(missing) }
  used = ledger.won(bundle.firm).discounts
  prove tender.is_eligible(bundle.lots[0], bundle.firm)
  prove used == offered_by(tender, bundle.firm, applied(tender, award))
  prove every it in used { applied(tender, award).has(it) }
  proof held_bundle_is_discounted(tender, award, id, bundle)
  if used.any(discount => discount.bundle == id) { :applied } else { :overlapped }
}

// Why no award could earn this bundle, if none could.
pub fn obstacle(tender: Tender, bundle: Bundle) -> Standing? {
  spec is_bid = every lot in bundle.lots { tender.is_eligible(lot, bundle.firm) }
  claim (result is none) == (is_bid and not is_set_aside(tender, bundle))
  claim (result is some(:set_aside(_, _))) == (is_bid and is_set_aside(tender, bundle))

  barred = bundle.lots.filter(lot => not tender.is_eligible(lot, bundle.firm))
  if not barred.is_empty() { return :no_valid_bid(barred) }
  :amount(cents) = bundle.offer else return none
  if worth(tender, bundle) is none { :set_aside(cents, list_price(tender, bundle)) } else { none }
}

pub spec fn stands(tender: Tender, award: Award, id: BundleId, found: Standing) -> Bool {
  bundle = tender.bundles.get(id) else return false
  used = applied(tender, award)
  match found {
    :applied => any it in used { it.bundle == id and worth(tender, bundle) == it.amount }
    :overlapped => not is_set_aside(tender, bundle)
      and (every lot in bundle.lots { award.get(lot) == bundle.firm })
      and any it in used {
        it.bundle != id and any lot in it.lots { bundle.lots.has(lot) }
      }
    :needs(lots) => lots.size > 0
      and not is_set_aside(tender, bundle)
      and lots == bundle.lots.filter(lot => award.get(lot) != bundle.firm)
      and every lot in bundle.lots { tender.is_eligible(lot, bundle.firm) }
    :no_valid_bid(lots) =>
      lots.size > 0 and lots == bundle.lots.filter(lot => not tender.is_eligible(lot, bundle.firm))
    :set_aside(discount, bids) => bundle.offer == :amount(discount)
      and bids == list_price(tender, bundle)
      and discount > bids
      and every lot in bundle.lots { tender.is_eligible(lot, bundle.firm) }
  }
}
