import test_tabs { BrowserTab, css, open_tab }
import ../rules/fixtures { north, oak, offer, small_tender, south }
import ./helpers { open_with }

with test_tabs

fn two_tabs(screen: Str) -> (BrowserTab, BrowserTab) {
  var tender = small_tender()
  offer(edit tender, oak, [north, south], :percent(10_00))
  (first, second) = (open_with(tender), open_tab("/"))
  first.click(css("[role=tab]", text: screen))
  second.click(css("[role=tab]", text: screen))
  (first, second)
}

test "a dialog that was left open doesn't lift another tab's disqualification" {
  (first, second) = two_tabs("Bids")
  first.click("Edit Ash")
  second.click("Edit Ash")
  second.type("Disqualified because", "Debarred")
  second.click("Save")
  first.type("Capacity", "50")
  first.click("Save")
  expect second.texts(css(".struck")) == ["Ash"]
}

table Form     | screen: Str          | opener: Str                      | button: Str {
  lot          | "Bids"               | "Edit North"                     | "Save"
  lot_removal  | "Bids"               | "Edit North"                     | "Remove lot"
  firm         | "Bids"               | "Edit Ash"                       | "Save"
  firm_removal | "Bids"               | "Edit Ash"                       | "Remove bidder"
  bid          | "Bids"               | "Disqualify Ash's bid for North" | "Disqualify"
  discount     | "Discounts and caps" | "Edit 10% off North and South"   | "Save"
  caps         | "Discounts and caps" | "Edit caps"                      | "Save"
  title        | "Bids"               | "Tender"                         | "Save"
}

// The example has other lots, bidders and discounts under the same ids.
test "no dialog changes a tender other than the one that it opened on" {
  set_time_limit(120s)
  form = each(Form.all)
  (first, second) = two_tabs(form.screen)
  first.click(form.opener)
  if form == :title { first.click("Title and currency…") }
  if form == :bid { first.type("Reason", "Late") }
  for label in ["Tender", "Load the example", "Replace"] { second.click(label) }
  saved = second.stored(:local, "dossier")
  first.click(form.button)
  expect second.stored(:local, "dossier") == saved
  expect first.has_text(css("dialog .alert"), "changed in another tab")
}

test "a dialog still saves after a price typed just before it, or another tab's award" {
  (first, second) = two_tabs("Bids")
  first.type("Ash's bid for North", "90")
  first.click("Edit Ash")
  second.click("Award")
  second.click("Award North to Ash")
  first.type("Name", "Ash Ltd")
  first.click("Save")
  expect second.texts(css("#total, .holder"))[..2] == ["$90.00", "Ash Ltd"]
}
