// Takes in a block of bids that's been copied from a spreadsheet.
import ../rules/tender { FirmId, LotId, Tender }
import ./bids { keeps_disqualifications, save_firm, save_lot, set_price }
import ./cells { read_cells }
import ./names { firm_named, lot_named }
import ./typed { refusal }

// Lots and bidders are matched by name, and added if they're new. A blank cell changes nothing.
pub fn add_sheet(edit tender: Tender, pasted: Str) {
  claim keeps_disqualifications(old tender, tender)

  rows = read_cells(tender, pasted)
  firms = add_bidders(edit tender, rows.first() else [])
  var lots = List<LotId>()
  for index, row in rows {
    invariant keeps_disqualifications(old tender, tender)

    if index == 0 or row.all(cell => cell.is_blank()) { continue }
    lot = add_row(edit tender, firms, row) catch refused {
      fail refusal("Row {index + 1}: {refused.message}")
    }

    if lots.has(lot) { fail refusal("{tender.lots[lot].name} has two rows.") }
    lots.push(lot)
  }
}

// Returns the bidder for each column of prices.
fn add_bidders(edit tender: Tender, headings: [Text]) -> List<FirmId?> {
  claim keeps_disqualifications(old tender, tender)

  // Without this test, a sheet with no units would have its first prices taken for them.
  if not (headings.get(1) is some(second) and second.trim().equals_no_case_ascii("units")) {
    fail refusal("The first row must have the headings Lot and Units, and then each bidder's name.")
  }

  var firms = List<FirmId?>()
  for name in headings[2..] {
    if name.is_blank() {
      firms.push(none)
      continue
    }

    firm = firm_named(tender, name) else save_firm(edit tender, none, name)
    if firms.has(firm) { fail refusal("{tender.firms[firm].name} has two columns.") }
    firms.push(firm)
  }

  firms
}

fn add_row(edit tender: Tender, firms: [FirmId?], row: [Text]) -> LotId {
  claim keeps_disqualifications(old tender, tender)

  [name, units, ..] = row else fail refusal("Give the lot's name and its units.")
  lot = save_lot(edit tender, lot_named(tender, name), name, units)
  for column, price in row[2..] {
    if price.is_blank() { continue }
    some(some(firm)) =
      firms.get(column) else fail refusal("There's a price under no bidder's name.")
    set_price(edit tender, lot, firm, price)
  }

  lot
}
