// The award table, where a click on a bid awards its lot.
import icons { Icon }
import ../desk
import ../rules/moves { moves_of }
import ../rules/tender { FirmId, LotId }
import ./marks { BundleTag, FirmName, LotName, firm_color }
import ./matrix { Matrix }

live moves = Map.of(desk.tender.lots.keys(), lot => (lot, moves_of(desk.ledger, lot)))

pub view AwardTable() {
  <Matrix label="Award table">
    view lot_cell(lot) { <LotCell lot={lot}/> }
    view firm_header(firm) {
      if desk.breaches.any(load => load.firm == firm) {
        <span class="over" role="img" aria-label="Over a limit">
          <Icon name={icons.triangle_alert}/>
        </span>
      }
      <FirmName firm={firm}/>
    }
    view bid_cell(lot, firm) { <BidButton lot={lot} firm={firm}/> }
  </Matrix>
}

view LotCell(lot: LotId) {
  live is_locked = desk.locks.has(lot)
  name = desk.tender.lots.get(lot)?.name else return

  <div class="lot" class.locked={@is_locked}>
    <LotName lot={lot}/>
    <button
      class="plain lock"
      aria-label="Lock {name}"
      aria-describedby="holder-{Int(lot)}"
      aria-pressed={@is_locked}
      on.click={desk.toggle_lock(lot)}
    >
      <Icon name={if @is_locked { icons.lock } else { icons.lock_open }}/>
    </button>
    // The winning bid may be scrolled out of sight.
    <span class="holder" id="holder-{Int(lot)}">
      if desk.award.get(lot) is some(firm) {
        if @is_locked { "Locked to " }
        <FirmName firm={firm}/>
      } else if @is_locked {
        "Locked open"
      } else {
        "Not awarded"
      }
    </span>
  </div>
}

view BidButton(lot: LotId, firm: FirmId) {
  live is_locked = desk.locks.has(lot)
  live is_won = desk.award.get(lot) == firm
  live disqualification = desk.tender.disqualification(lot, firm)
  live id: HtmlName = "bid-{Int(lot)}-{Int(firm)}"

  if desk.tender.bid(lot, firm) is some(bid) {
    <button
      class="plain bid firm-{firm_color(firm)}"
      class.disqualified={@disqualification is not none}
      aria-label="Award {desk.tender.lots[lot].name} to {desk.tender.firms[firm].name}"
      aria-describedby="{@id}-price {@id}-outlook"
      aria-pressed={@is_won}
      aria-disabled={@is_locked or @disqualification is not none}
      data-tip={@disqualification}
      on.click={desk.toggle(lot, firm)}
    >
      <span class="price" id="{@id}-price">{desk.currency.show(bid.price)}</span>
      <span class="tags">
        for bundle_id, bundle in desk.tender.bundles {
          if bundle.firm == firm and bundle.lots.has(lot) { <BundleTag id={bundle_id}/> }
        }
      </span>
      <span class="outlook" id="{@id}-outlook">
        if @is_won {
          <Icon name={if @is_locked { icons.lock } else { icons.check }}/>
          "Awarded"
        } else if @disqualification is not none {
          "Disqualified"
        } else if @is_locked {
          "Lot is locked"
        } else {
          <Outlook lot={lot} firm={firm}/>
        }
      </span>
    </button>
  } else {
    <span class="no-bid">"No bid"</span>
  }
}

// What a click would do: break a limit, or else change the total, counting every discount.
view Outlook(lot: LotId, firm: FirmId) {
  move = @moves.get(lot)?.get(firm) else return

  if move.in_the_way.first() is some(load) {
    <span class="blocked">"Over {load.limit.label}"</span>
  } else {
    <span class.saves={move.effect.change < 0}>
      {desk.currency.show_change(move.effect.change)}
    </span>
  }
}
