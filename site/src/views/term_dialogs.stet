// The dialogs for a discount, and for the tender's caps.
import widgets/combobox { MultiSelect, Option }
import ../desk
import ../entry/names { has_part, lot_named }
import ../entry/terms { BundleForm, CapsForm, save_bundle, save_caps }
import ../rules/tender { BundleId, LotId }
import ./form_dialog { FormDialog, editor }

pub view BundleDialog(id: BundleId?, on.close) {
  live saved = if id is some(bundle) { desk.tender.bundles.get(bundle) } else { none }
  live editing = editor(on.done: on.close())
  var entered = if @saved is some(bundle) { BundleForm(bundle) } else { BundleForm {} }

  <FormDialog
    title={if id is none { "Add a discount" } else { "Edit discount" }}
    editing={@editing}
    on.save={@editing.apply(it => save_bundle(edit it, id, @entered))}
  >
    <label>
      "Bidder"
      <select value={edit @entered.firm}>
        <option value="">"Choose…"</option>
        for firm, bidder in desk.tender.firms { <option value="{Int(firm)}">{bidder.name}</option> }
      </select>
    </label>
    <LotPicker lots={edit @entered.lots} search={edit @entered.unpicked}/>
    <label>
      "Kind of discount"
      <select value={edit @entered.kind}>
        <option value="percent">"A percentage of those lots"</option>
        <option value="amount">"A fixed amount"</option>
      </select>
    </label>
    <label>
      if @entered.kind == :percent { "Percent off" } else { "Amount off" }
      <input inputmode="decimal" value={edit @entered.size}/>
    </label>
    view other_button() {
      if id is none { return }
      <button
        type="button"
        class="danger"
        on.click={@editing.apply(it => it.bundles.retain((other, _) => id != other))}
      >
        "Remove discount"
      </button>
    }
  </FormDialog>
}

view LotPicker(edit lots: List<LotId>, edit search: Text) {
  live named = lot_named(desk.tender, @search)
  live others = desk.tender.lots.keys()
    .filter(id => @named != id and has_part(desk.tender.lots[id].name, @search))

  // Enter takes the first option, so a lot whose whole name is typed goes first. The list would
  // leave out one that's already picked, so an option that adds nothing takes its place.
  live first: List<Option> = match @named {
    some(lot) if @lots.has(lot) => [already_picked(lot)]
    some(lot) => [lot].filter_map(it => option_for(it))
    none => []
  }

  <div class="stack picker">
    <label for="bundle-lots">"If it wins all of"</label>
    <MultiSelect
      id="bundle-lots"
      chosen={@lots.filter_map(lot => option_for(lot))}
      options={@first + @others.filter_map(lot => option_for(lot))}
      on.search={@search = value}
      on.change={@lots = value.filter_map(option => lot_of(option))}
    />
  </div>
}

fn option_for(lot: LotId) -> Option? {
  Option { value: "{Int(lot)}", label: try desk.tender.lots.get(lot)?.name }
}

// The value of the option that adds nothing.
const no_lot = "none"

fn already_picked(lot: LotId) -> Option {
  Option { value: no_lot, label: "{desk.tender.lots[lot].name} (already picked)" }
}

fn lot_of(option: Option) -> LotId? {
  if option.value == no_lot { return none }
  LotId(option.value.to_int() else panic("every other option's value is a lot's id"))
}

pub view CapsDialog(on.close) {
  live editing = editor(on.done: on.close())
  var entered = CapsForm(desk.tender.caps)

  <FormDialog
    title="Caps on any one firm"
    editing={@editing}
    on.save={@editing.apply(it => save_caps(edit it, @entered))}
  >
    <label>
      "Most lots" <input inputmode="numeric" placeholder="No cap" value={edit @entered.lots}/>
    </label>
    <label>
      "Largest share of all units, in percent"
      <input inputmode="decimal" placeholder="No cap" value={edit @entered.share}/>
    </label>
    <label>
      "Highest value, after discounts"
      <input inputmode="decimal" placeholder="No cap" value={edit @entered.value}/>
    </label>
  </FormDialog>
}
