// The discounts that bidders offer, and the caps that the tender sets.
import icons { Icon }
import ../desk
import ../rules/money { percent_digits }
import ../rules/phrases { offer_phrase, standing_phrase }
import ../rules/pricing { list_price, worth }
import ../rules/standing { obstacle }
import ../rules/tender { Bundle, BundleId }
import ./marks { BundleTag, FirmName, firm_color }
import ./term_dialogs { BundleDialog, CapsDialog }

pub view TermsScreen() {
  <div class="columns terms-screen"><Discounts/><Caps/></div>
}

view Discounts() {
  var is_adding = false
  var editing: BundleId? = none

  <section class="panel wide discounts">
    <header>
      <h2>"Bundle discounts"</h2>
      <button on.click={@is_adding = true}><Icon name={icons.plus}/>"Add discount"</button>
    </header>
    <p class="hint">
      "A discount applies only when its bidder holds every lot in it. No lot is discounted twice: where offers overlap, the combination that saves most is used."
    </p>
    if desk.tender.bundles.is_empty() { <p>"No discounts have been entered."</p> }
    for id, bundle in desk.tender.bundles {
      <Offer id={id} bundle={bundle} on.open={@editing = id}/>
    }
    if @is_adding { <BundleDialog id={none} on.close={@is_adding = false}/> }
    if @editing is some(id) { <BundleDialog id={id} on.close={@editing = none}/> }
  </section>
}

view Offer(id: BundleId, bundle: Bundle, on.open) {
  <div class="line firm-{firm_color(bundle.firm)}">
    <BundleTag id={id}/>
    <div>
      <p><FirmName firm={bundle.firm}/> ": {offer_phrase(desk.tender, bundle)}"</p>
      <p class="hint">{arithmetic(bundle)}</p>
    </div>
    <button
      class="ghost"
      aria-label="Edit {offer_phrase(desk.tender, bundle)}"
      on.click={on.open()}
    >
      <Icon name={icons.pencil}/>"Edit"
    </button>
  </div>
}

fn arithmetic(bundle: Bundle) -> Text {
  if obstacle(desk.tender, bundle) is some(found) { return standing_phrase(desk.tender, found) }
  price = list_price(desk.tender, bundle)
  saving = worth(desk.tender, bundle) else panic("being set aside is an obstacle")
  currency = desk.currency
  "{currency.show(price)} − {currency.show(saving)} = {currency.show(price - saving)}"
}

view Caps() {
  var is_editing = false
  live caps = desk.tender.caps

  <section class="panel caps">
    <header>
      <h2>"Caps on any one firm"</h2>
      <button on.click={@is_editing = true}><Icon name={icons.pencil}/>"Edit caps"</button>
    </header>
    <p class="hint">"These bind every bidder. A firm's own capacity is set with its bids."</p>
    <Cap name="Lot cap" detail="The most lots" most={@caps.lots?.with_commas()}/>
    <Cap
      name="Share cap"
      detail="Of {desk.tender.units().with_noun("unit", "units")} in all"
      most={@caps.share.map(it => "{percent_digits(it)}%")}
    />
    <Cap
      name="Value cap"
      detail="After discounts"
      most={@caps.value.map(it => desk.currency.show(it))}
    />
    if @is_editing { <CapsDialog on.close={@is_editing = false}/> }
  </section>
}

view Cap(name: Str, detail: Str, most: Text?) {
  <div class="line">
    <div><p>{name}</p><p class="hint">{detail}</p></div>
    <b>{most else "None"}</b>
  </div>
}
