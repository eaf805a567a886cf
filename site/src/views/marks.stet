// How a firm and a lot are known at a glance, wherever they appear.
import ../desk
import ../rules/tender { FirmId, LotId }

// style.css has this many classes, from firm-0 up.
const color_count = 8

pub fn firm_color(firm: FirmId) -> Int { (Int(firm) - 1).floor_mod(color_count) }

pub view FirmName(firm: FirmId) {
  bidder = desk.tender.firms.get(firm) else return

  <span class="firm-name firm-{firm_color(firm)}" class.struck={bidder.disqualified is not none}>
    {bidder.name}
  </span>
}

pub view LotName(lot: LotId) {
  found = desk.tender.lots.get(lot) else return

  <span class="lot-name">
    <b>{found.name}</b><small>{found.units.with_noun("unit", "units")}</small>
  </span>
}
