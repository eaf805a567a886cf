// The words for a tender's parts, which the screens and the notes share.
import ./limits { Load }
import ./money { percent_digits }
import ./standing { Standing }
import ./tender { Bundle, LotId, Tender }

// As in "North, South and East".
pub fn listed(names: [Text]) -> Text {
  last = names.last() else return ""
  if names.size == 1 { last } else { "{names[..names.size - 1].join(", ")} and {last}" }
}

// In the tender's order, whatever order they're given in.
pub fn lot_names(tender: Tender, lots: [LotId]) -> Text {
  listed(tender.lots.keys().filter(lot => lots.has(lot)).map(lot => tender.lots[lot].name))
}

// As in "5% off North and South".
pub fn offer_phrase(tender: Tender, bundle: Bundle) -> Text {
  size = match bundle.offer {
    :percent(percent) => "{percent_digits(percent)}%"
    :amount(cents) => tender.currency.show(cents)
  }

  "{size} off {lot_names(tender, bundle.lots)}"
}

pub fn standing_phrase(tender: Tender, standing: Standing) -> Text {
  match standing {
    :applied => "Applied"
    :overlapped => "Not used, since no lot is discounted twice"
    :needs(lots) => "Needs {lot_names(tender, lots)}"
    :no_valid_bid(lots) => "No valid bid for {lot_names(tender, lots)}"
    :set_aside(discount, bids) => "Set aside, since {tender.currency.show(discount)} is more than the {tender.currency.show(bids)} bid for these lots"
  }
}

// What a firm holds that's too much, as in "4 lots, above the cap of 3 for one firm".
pub fn breach_phrase(tender: Tender, load: Load) -> Text {
  (units, most) = (load.used.with_noun("unit", "units"), load.most.with_commas())
  match load.limit {
    :capacity => "{units}, above its capacity of {most}"
    :lots => "{load.used} lots, above the cap of {most} for one firm"
    :share => {
      share = tender.caps.share else panic("a limit that's broken is set")
      "{units}, above the {most} that the {percent_digits(share)}% share cap allows"
    }
    :value => {
      (value, cap) = (tender.currency.show(load.used), tender.currency.show(load.most))
      "{value} of work, above the cap of {cap} for one firm"
    }
  }
}

pub fn breach_sentence(tender: Tender, load: Load) -> Text {
  "{tender.firms[load.firm].name} holds {breach_phrase(tender, load)}."
}

// Bundles are lettered as a spreadsheet's columns are.
pub fn letter(position: Size) -> Text {
  last = Char(u8(65 + position % 26))
  if position < 26 { "{last}" } else { "{letter(position / 26 - 1)}{last}" }
}

expect [0, 25, 26, 27].map(letter) == ["A", "Z", "AA", "AB"]
expect listed([]) == "" and listed(["A"]) == "A" and listed(["A", "B", "C"]) == "A, B and C"
