// What's on the buyer's desk: the dossier, which is saved in the browser at every change.
import storage
import ./example { example }
import ./rules/dossier { Dossier }
import ./rules/pricing
import ./rules/tender { FirmId, LotId }

live store = storage.slot("dossier", example())

pub live dossier = @store.value
pub live tender = @dossier.tender
pub live award = @dossier.award
pub live currency = @tender.currency
pub live total = pricing.total(@tender, @award)
pub live discounts = pricing.applied(@tender, @award)

// Awards a lot to a firm, or opens it again if that firm already holds it.
pub fn toggle(lot: LotId, firm: FirmId) {
  change(it => if it.award.get(lot) == firm { it.reopen(lot) } else { it.give(lot, firm) })
}

fn change(make_change: fn(edit Dossier)) {
  var next = copy @store.value
  make_change(edit next)
  @store.set(next)
}
