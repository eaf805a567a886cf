// The dialogs for a lot, a bidder, a bid and a pasted sheet. An id that's none adds a new one.
import ../desk
import ../entry/bids
import ../entry/sheet { add_sheet }
import ../entry/typed
import ../rules/tender { FirmId, LotId }
import ./form_dialog { FormDialog, editor }

pub view LotDialog(id: LotId?, on.close) {
  live saved = if id is some(lot) { desk.tender.lots.get(lot) } else { none }
  live editing = editor(on.done: on.close())
  var name: Text = @saved?.name else ""
  var units: Text = @saved?.units.with_commas() else ""

  <FormDialog
    title={if id is none { "Add a lot" } else { "Edit lot" }}
    editing={@editing}
    on.save={@editing.apply(it => { bids.save_lot(edit it, id, @name, @units) })}
  >
    <label>"Name" <input value={edit @name} autofocus/></label>
    <label>
      "Units"
      <input aria-label="Units" inputmode="numeric" value={edit @units}/>
      <small>
        "The lot's size, such as its number of desks. Capacity and shares are counted in units."
      </small>
    </label>
    view other_button() {
      if id is none { return }
      <button
        type="button"
        class="danger"
        on.click={@editing.apply(it => it.lots.retain((lot, _) => id != lot))}
      >
        "Remove lot"
      </button>
    }
  </FormDialog>
}

pub view FirmDialog(id: FirmId?, on.close) {
  live saved = if id is some(firm) { desk.tender.firms.get(firm) } else { none }
  live editing = editor(on.done: on.close())
  var name: Text = @saved?.name else ""
  var capacity: Text = @saved?.capacity?.with_commas() else ""
  var grounds: Text = @saved?.disqualified else ""

  <FormDialog
    title={if id is none { "Add a bidder" } else { "Edit bidder" }}
    editing={@editing}
    on.save={@editing.apply(it => {
      bids.save_firm(edit it, id, @name, capacity: @capacity, disqualified: @grounds)
    })}
  >
    <label>"Name" <input value={edit @name} autofocus/></label>
    <label>
      "Capacity"
      <input
        aria-label="Capacity"
        inputmode="numeric"
        placeholder="No limit"
        value={edit @capacity}
      />
      <small>"The most units that this firm can supply."</small>
    </label>
    <label>
      "Disqualified because"
      <input
        aria-label="Disqualified because"
        placeholder="Not disqualified"
        value={edit @grounds}
      />
      <small>"A reason here rules out every one of this firm's bids."</small>
    </label>
    view other_button() {
      if id is none { return }
      <button
        type="button"
        class="danger"
        on.click={@editing.apply(it => it.firms.retain((firm, _) => id != firm))}
      >
        "Remove bidder"
      </button>
    }
  </FormDialog>
}

pub view DisqualifyDialog(lot: LotId, firm: FirmId, on.close) {
  live saved = desk.tender.bid(lot, firm)?.disqualified
  live editing = editor(on.done: on.close())
  var grounds: Text = @saved else ""

  fn save() {
    @editing.apply(it => {
      words = typed.words(@grounds, "Give a reason, for the lot's note to cite.")
      bids.disqualify(edit it, lot, firm, words)
    })
  }

  <FormDialog title="Disqualify a bid" accept="Disqualify" editing={@editing} on.save={save()}>
    if desk.tender.bid(lot, firm) is some(bid) {
      <p>
        "{desk.tender.firms[firm].name} bid {desk.currency.show(bid.price)} for {desk.tender.lots[lot].name}."
      </p>
    }
    if desk.tender.firms.get(firm)?.disqualified is some(grounds) {
      <p class="alert warning">
        "The whole firm is disqualified ({grounds}). Edit the bidder to lift that."
      </p>
    }
    <label>"Reason" <input value={edit @grounds} autofocus/></label>
    view other_button() {
      if @saved is none { return }
      <button
        type="button"
        on.click={@editing.apply(it => bids.disqualify(edit it, lot, firm, none))}
      >
        "Reinstate"
      </button>
    }
  </FormDialog>
}

pub view PasteDialog(on.close) {
  live editing = editor(on.done: on.close())
  var pasted = ""

  <FormDialog
    title="Paste from a spreadsheet"
    accept="Add these bids"
    editing={@editing}
    on.save={@editing.apply(it => add_sheet(edit it, @pasted))}
  >
    <p>
      "Copy a block with the headings Lot, Units and then each bidder's name. A name that's already here is updated, and a blank cell changes nothing."
    </p>
    <textarea
      aria-label="Copied cells"
      wrap="off"
      placeholder="Lot\tUnits\tOak Ltd\tElm & Co\nNorth\t120\t74,400.00\t71,950.50\nSouth\t80\t49,200.00"
      value={edit @pasted}
    ></textarea>
  </FormDialog>
}
