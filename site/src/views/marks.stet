// How a firm, a lot and a bundle are known at a glance, wherever they appear.
import ../desk
import ../rules/phrases { letter, offer_phrase }
import ../rules/tender { BundleId, FirmId, LotId }

// style.css has this many classes, from firm-0 up.
const color_count = 8

pub fn firm_color(firm: FirmId) -> Int { (Int(firm) % color_count - 1).floor_mod(color_count) }

pub view FirmName(firm: FirmId) {
  bidder = desk.tender.firms.get(firm) else return

  <span class="firm-name firm-{firm_color(firm)}" class.struck={bidder.disqualified is not none}>
    {bidder.name}
  </span>
}

pub view LotName(lot: LotId) {
  found = desk.tender.lots.get(lot) else return

  <span class="lot-name">
    <b>{found.name}</b><small>{found.units.with_noun("unit", "units")}</small>
  </span>
}

// A bundle's letter, which is filled in while its discount is applied.
pub view BundleTag(id: BundleId) {
  position = desk.tender.bundles.keys().find(id) else return

  <span
    class="tag"
    class.applied={desk.discounts.any(it => it.bundle == id)}
    data-tip={offer_phrase(desk.tender, desk.tender.bundles[id])}
  >
    {letter(position)}
  </span>
}
