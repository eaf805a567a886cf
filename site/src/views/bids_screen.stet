// Where the lots, the bidders and their prices are entered.
import icons { Icon }
import router
import widgets/toasts
import ../desk
import ../entry/bids
import ../rules/money { digits }
import ../rules/tender { FirmId, LotId }
import ./bid_dialogs { DisqualifyDialog, FirmDialog, LotDialog, PasteDialog }
import ./form_dialog { attempt }
import ./marks { FirmName, LotName }
import ./matrix { Matrix }

type Dialog = lot(LotId?) | firm(FirmId?) | disqualify(LotId, FirmId) | paste

pub view BidsScreen() {
  var open: Dialog? = none

  <div class="bids-screen">
    <div class="row">
      <p class="hint">
        "Type each price before any discount, and leave it blank for no bid. Enter moves down."
      </p>
      <button on.click={@open = :lot(none)}><Icon name={icons.plus}/>"Add lot"</button>
      <button on.click={@open = :firm(none)}><Icon name={icons.plus}/>"Add bidder"</button>
      <button on.click={@open = :paste}><Icon name={icons.clipboard_paste}/>"Paste bids"</button>
    </div>
    <Matrix label="Bids">
      view lot_cell(lot) {
        name = desk.tender.lots.get(lot)?.name else return
        <button class="plain heading" aria-label="Edit {name}" on.click={@open = :lot(lot)}>
          <LotName lot={lot}/>
          <Icon name={icons.pencil}/>
        </button>
      }
      view firm_header(firm) {
        bidder = desk.tender.firms.get(firm) else return
        <button
          class="plain heading"
          aria-label="Edit {bidder.name}"
          on.click={@open = :firm(firm)}
        >
          <span>
            <FirmName firm={firm}/>
            <small>
              if bidder.capacity is some(most) {
                "Up to {most.with_noun("unit", "units")}"
              } else {
                "No capacity limit"
              }
            </small>
          </span>
          <Icon name={icons.pencil}/>
        </button>
      }
      view bid_cell(lot, firm) {
        <PriceField lot={lot} firm={firm} on.disqualify={@open = :disqualify(lot, firm)}/>
      }
    </Matrix>
    match @open {
      some(:lot(id)) => <LotDialog id={id} on.close={@open = none}/>
      some(:firm(id)) => <FirmDialog id={id} on.close={@open = none}/>
      some(:disqualify(lot, firm)) => <DisqualifyDialog
        lot={lot}
        firm={firm}
        on.close={@open = none}
      />
      some(:paste) => <PasteDialog on.close={@open = none}/>
      none => {}
    }
  </div>
}

view PriceField(lot: LotId, firm: FirmId, on.disqualify) {
  live bid = desk.tender.bid(lot, firm)
  live disqualification = desk.tender.disqualification(lot, firm)
  live saved = @bid.map(it => digits(it.price)) else ""
  var unsaved: Text? = none

  // Half a price mustn't reach the total, so it's only saved on Enter or when the field is left.
  task guard_typing {
    run while @unsaved is not none

    await router.ask_before_leaving("Leave without saving this price?")
  }

  fn enter(text: Str) {
    @unsaved = none
    problem = attempt(it => bids.set_price(edit it, lot, firm, text)) else return
    toasts.show("The bid wasn't changed. {problem}", kind: :error, duration: 10s)
  }

  fn move_down() {
    lots = desk.tender.lots.keys()
    position = lots.find(lot) else return
    if lots.get(position + 1) is some(next) { Window.focus("price-{Int(next)}-{Int(firm)}") }
  }

  bidder = desk.tender.firms.get(firm) else return
  region = desk.tender.lots.get(lot) else return

  <div class="price-field" class.disqualified={@disqualification is not none}>
    <input
      id="price-{Int(lot)}-{Int(firm)}"
      aria-label="{bidder.name}'s bid for {region.name}"
      inputmode="decimal"
      autocomplete="off"
      placeholder="No bid"
      value={@unsaved else @saved}
      on.input={@unsaved = if value == @saved { none } else { value }}
      on.change={enter(value)}
      on.blur={@unsaved = none}
      on.keydown.enter={move_down()}
    />
    <button
      class="ghost icon small"
      aria-label="Disqualify {bidder.name}'s bid for {region.name}"
      data-tip={@disqualification.map(it => "Disqualified: {it}") else "Disqualify this bid"}
      disabled={@bid is none}
      on.click={on.disqualify()}
    >
      <Icon name={icons.ban}/>
    </button>
  </div>
}
