import unicode
import ../notes/plain_text { early_text }
import ../rules/dossier { is_a_remark }
import ../rules/fixtures {
  ash, elm, north, oak, offer, random_award, random_tender, small_tender, south,
}
import ../rules/tender { FirmId, LotId, Tender }
import ./bids { disqualify, save_firm, save_lot, set_price }
import ./terms { BundleForm, CapsForm, save_bundle, save_caps }
import ./typed

fn random_file(seed: u32) -> Text {
  var dossier = Dossier(random_tender(seed))
  dossier.replace_award(random_award(dossier.tender, seed))
  for lot in dossier.award.keys() { dossier.set_remark(lot, "Good desks") }
  dossier.set_award_remark("Depots", 7_00)
  for lot in [north, south] { dossier.toggle_lock(lot) }
  json.encode(dossier)
}

// It has one of everything that a file can hold.
fn full_file() -> Text {
  var tender = small_tender()
  offer(edit tender, oak, [north, south], :percent(10_00))
  offer(edit tender, elm, [south, north], :amount(5_00))
  tender.firms[oak].capacity = 40
  tender.firms[oak].disqualified = "Debarred"
  tender.firms[elm].bids[north].disqualified = "Late"
  (tender.caps.lots, tender.caps.share, tender.caps.value) = (2, 75_00, 500_00)
  var dossier = Dossier(tender)
  dossier.give(north, ash)
  dossier.set_remark(north, "Good desks")
  dossier.set_award_remark("Depots", 7_00)
  for lot in [north, south] { dossier.toggle_lock(lot) }
  json.encode(dossier)
}

table Flaw            | sound: Str         | flawed: Str {
  free_bid            | `:9500`            | `:0`
  part_of_a_cent      | `:9500`            | `:9500.5`
  price_in_quotes     | `:9500`            | `:"9500"`
  two_prices          | `:9500`            | `:9500,"price":1`
  over_100_percent    | `"percent":1000`   | `"percent":10001`
  unknown_currency    | `"dollar"`         | `"yen"`
  bundle_of_one_lot   | `"lots":[1,2]`     | `"lots":[1]`
  lot_twice_in_bundle | `"lots":[1,2]`     | `"lots":[1,1]`
  bundle_of_no_lot    | `"lots":[1,2]`     | `"lots":[1,4]`
  bundle_of_no_firm   | `"firm":1`         | `"firm":4`
  bid_for_no_lot      | `3,{"price":31000` | `4,{"price":31000`
  two_bids_for_a_lot  | `3,{"price":31000` | `1,{"price":31000`
  two_holders         | `"award":[[1,3]]`  | `"award":[[3,2],[3,3]]`
  holder_without_bid  | `"award":[[1,3]]`  | `"award":[[2,3]]`
  disqualified_holder | `"award":[[1,3]]`  | `"award":[[1,2]]`
  remark_on_no_bid    | `[[1,3],"Good`     | `[[2,3],"Good`
  cover_of_no_bid     | `[[1,3],[]]`       | `[[1,3],[{"firm":4,"saving":1}]]`
  cover_of_no_remark  | `[[1,3],[]]`       | `[[3,3],[]]`
  cover_of_no_holder  | `3]],"saving"`     | `4]],"saving"`
  lock_of_no_lot      | `[2,null]`         | `[4,null]`
  lock_to_no_holder   | `[2,null]`         | `[2,1]`
  lock_to_a_rival     | `"locks":[[1,3]`   | `"locks":[[1,1]`
  held_but_kept_open  | `"locks":[[1,3]`   | `"locks":[[1,null]`
  same_firm_name      | `"Elm"`            | `"OAK"`
  same_lot_name       | `"South"`          | `"north"`
  blank_name          | `"Elm"`            | `" "`
  blank_bid_grounds   | `"Late"`           | `""`
  blank_firm_grounds  | `"Debarred"`       | `" "`
}

test "a file with any one flaw is refused" {
  (file, flaw) = (full_file(), each(Flaw.all))
  expect read_dossier(file) is not none
  expect read_dossier(file.replace(flaw.sound, flaw.flawed)) is none
}

test "a file that's cut short, or has a misspelled name, is refused" (seed: u32) {
  file = random_file(seed)
  expect read_dossier(file).map(it => json.encode(it)) == file
  for at in 0..file.size {
    (before, after) = (file.bytes[..at], file.bytes[at..])
    expect read_dossier(before.utf8_lossy()) is none
    if after.starts_with(`":`) {
      expect read_dossier(concat([before, "x", after]).utf8_lossy()) is none
    }
  }
}

const odd_numbers: List<Text> = [
  "-1", "0", "1", "2", "6", "10001", "1000000001", "1000000000000", "9223372036854775807",
  "-9223372036854775808",
]

test "with any one number changed, a file is either refused or sound" (seed: u32) {
  set_time_limit(120s)
  digits = ascii_set("0123456789")
  file = random_file(seed).into_bytes()
  for at in 1..file.size {
    if not file[at].is_digit() or file[at - 1].is_digit() { continue }
    number = odd_numbers[(Int(seed) + at) % odd_numbers.size]
    text = concat([file[..at], number, file[file.skip(at, digits)..]]).utf8_lossy()
    dossier = read_dossier(text) else continue
    expect json.encode(dossier) == text
    expect_sound(dossier)
  }
}

fn expect_sound(dossier: Dossier) {
  var tender = copy dossier.tender
  expect early_text(dossier, none).starts_with("Draft award notes")
  for lot, firm in dossier.award {
    expect tender.firms[firm].disqualified is none
      and tender.firms[firm].bids[lot].disqualified is none
  }

  for _, bundle in tender.bundles {
    expect tender.firms.has(bundle.firm)
    expect 2 <= bundle.lots.size
      and bundle.lots.size == tender.lots.count((lot, _) => bundle.lots.has(lot))
  }

  // Work can go on, and what's added inherits nothing.
  lot = save_lot(edit tender, none, "New", "1")
  expect not dossier.tender.lots.has(lot)
  expect not dossier.tender.firms.has(save_firm(edit tender, none, "New"))
  for _, firm in tender.firms {
    expect not firm.bids.has(lot)
      and firm.bids.all((_, bid) => 0 < Int(bid.price) < 1_000_000_000_000)
  }
}

type Few = Int where 1 <= it <= 3

table Word  | typed: Str {
  plain     | "Oak"
  shouted   | " OAK"
  padded    | "\u{A0}oak\u{3000}"
  other     | "Yew"
  invisible | "\u{A0}"
  blank     | " "
}

type Step =
  | name_lot(Few?, Word)
  | name_firm(Few?, Word, Word)
  | bid(Few, Few, Few?)
  | bar(Few, Few, Word)
  | bundle(Few, Few, Few)
  | cap(Few)
  | remove_lot(Few)
  | remove_firm(Few)
  | give(Few, Few, Word)
  | lock(Few)

test "whatever the buyer enters, the file that she saves opens again" (steps: List<Step>) {
  var dossier = Dossier(small_tender())
  for step in steps {
    take_step(edit dossier, step) catch typed.Refusal(_) { continue }
    expect read_dossier(json.encode(dossier)) == dossier
  }
}

fn take_step(edit dossier: Dossier, step: Step) {
  var tender = dossier.tender
  match step {
    :name_lot(id, name) => save_lot(edit tender, id.map(it => LotId(it)), name.typed, "5")
    :name_firm(id, name, why) =>
      save_firm(edit tender, id.map(it => FirmId(it)), name.typed, disqualified: why.typed)
    :bid(lot, firm, price) => if tender.firms.has(FirmId(firm)) {
      set_price(edit tender, LotId(lot), FirmId(firm), price.map(it => "{it}") else "")
    }
    :bar(lot, firm, why) =>
      disqualify(edit tender, LotId(lot), FirmId(firm), typed.words(why.typed, ""))
    :bundle(firm, a, b) => save_bundle(edit tender, none, BundleForm {
      firm: FirmId(firm),
      lots: [LotId(a), LotId(b)],
      size: "5",
    })
    :cap(most) => save_caps(edit tender, CapsForm { lots: "{most}", share: "50", value: "" })
    :remove_lot(lot) => tender.lots.retain((id, _) => id != LotId(lot))
    :remove_firm(firm) => tender.firms.retain((id, _) => id != FirmId(firm))
    :give(lot, firm, remark) => {
      dossier.give(LotId(lot), FirmId(firm))
      dossier.set_remark(LotId(lot), remark.typed)
    }
    :lock(lot) => dossier.toggle_lock(LotId(lot))
  }

  dossier.revise(tender)
}

test "a file opens again after a zero-width space was pasted as a firm's grounds" {
  var tender = small_tender()
  save_firm(edit tender, oak, "Oak", disqualified: "\u{200B}")
  expect read_dossier(json.encode(Dossier(tender))) is not none
  expect tender.is_eligible(north, oak)
}

test "any one character is a name or a reason just if it shows, and its file opens again" {
  set_time_limit(120s)
  for code in 0..=0xFFFF {
    character = Char.of(u32(code)) else continue
    text = "{character}"
    shows = not (text.is_blank()
      or unicode.is_default_ignorable(character)
      or code is 0..=0x1F | 0x7F..=0x9F)

    var tender = Tender {}
    firm = save_firm(edit tender, none, "Oak", disqualified: text)
    _ = save_firm(edit tender, none, text) catch _ {}
    _ = save_lot(edit tender, none, text, "1") catch _ {}
    taken = [
      tender.firms[firm].disqualified is not none,
      tender.firms.size == 2,
      tender.lots.size == 1,
      is_a_remark(text),
    ]
    expect (code, taken) == (code, [shows; 4])
    expect read_dossier(json.encode(Dossier(tender))) is not none
  }
}
