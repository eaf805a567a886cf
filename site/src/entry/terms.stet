// Entering discounts and caps. Each form holds what's been typed, until it's saved.
import ../rules/money { Percent, digits, percent_digits, read_percent }
import ../rules/phrases { lot_names }
import ../rules/pricing { list_price, worth }
import ../rules/tender { Bundle, BundleId, Caps, FirmId, LotId, Offer, Tender, has_repeats }
import ./bids { next_number }
import ./overlap { excess_of, overlap }
import ./typed { refusal }

pub type OfferKind = percent | amount

// `unpicked` is the text that's still in the field of lots.
pub data BundleForm {
  firm: FirmId? = none,
  lots: List<LotId> = [],
  unpicked: Text = "",
  kind: OfferKind = :percent,
  size: Text = "",
}

pub fn BundleForm.new(bundle: Bundle) -> BundleForm {
  (firm, lots) = (bundle.firm, bundle.lots)
  match bundle.offer {
    :percent(percent) => BundleForm { firm, lots, kind: :percent, size: percent_digits(percent) }
    :amount(cents) => BundleForm { firm, lots, kind: :amount, size: digits(cents) }
  }
}

pub fn save_bundle(edit tender: Tender, id: BundleId?, entered: BundleForm) {
  if typed.optional_words(entered.unpicked) is some(text) {
    fail refusal("The field of lots still holds “{text}”. Pick it from the list, or erase it.")
  }

  firm = entered.firm else fail refusal("Choose the bidder that offers this discount.")
  if entered.lots.size < 2 { fail refusal("Choose at least two lots.") }
  if has_repeats(entered.lots) { fail refusal("Choose each lot only once.") }
  bundle = Bundle { firm, lots: entered.lots, offer: read_offer(tender, entered) }
  if not tender.has_parts_of(bundle) {
    fail refusal("That bidder or one of those lots has been removed.")
  }

  unbid = bundle.lots.filter(lot => tender.bid(lot, firm) is none)
  if not unbid.is_empty() {
    fail refusal("{tender.firms[firm].name} has no bid for {lot_names(tender, unbid)}.")
  }

  if worth(tender, bundle) is none {
    price = list_price(tender, bundle)
    fail refusal("That's more than the {tender.currency.show(price)} that these lots cost.")
  }

  place = id else BundleId(next_number(tender.bundles.keys().map(it => Int(it))))
  var edited = copy tender
  edited.bundles[place] = bundle

  // An older tender may already be beyond the limit, and its discounts can still be corrected.
  if excess_of(edited, firm) is some(excess) and overlap(edited, firm) > overlap(tender, firm) {
    fail refusal("With this one, {excess}")
  }

  tender = edited
}

fn read_offer(tender: Tender, entered: BundleForm) -> Offer {
  match entered.kind {
    :percent => :percent(percentage(entered.size))
    :amount => :amount(typed.price(entered.size, tender.currency))
  }
}

pub data CapsForm { lots: Text, share: Text, value: Text }

pub fn CapsForm.new(caps: Caps) -> CapsForm {
  CapsForm {
    lots: caps.lots?.with_commas() else "",
    share: caps.share.map(percent_digits) else "",
    value: caps.value.map(it => digits(it)) else "",
  }
}

pub fn save_caps(edit tender: Tender, entered: CapsForm) {
  tender.caps = Caps {
    lots: if entered.lots.is_blank() { none } else { typed.count(entered.lots, "The lot cap") },
    share: if entered.share.is_blank() { none } else { percentage(entered.share) },
    value: if entered.value.is_blank() {
      none
    } else {
      typed.price(entered.value, tender.currency)
    },
  }
}

fn percentage(text: Str) -> Percent {
  read_percent(text)
    else fail refusal("Give a percentage from 0.01 to 100, with at most two decimals.")
}
