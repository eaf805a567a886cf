import json
import test_tabs { BrowserTab, css }
import ../rules/dossier { Dossier }
import ../rules/fixtures { ash, every_pair, paired_tender, row_pairs, small_tender }
import ./opening { open, open_with, pick }

with test_tabs

fn too_many(lots: Int) -> Text {
  "Oak's overlapping discounts list {lots} lots, counting a lot once for each discount that it's in. "
    + "The limit for one firm is 100."
}

fn add_discount(tab: BrowserTab, firm: Str, lots: [Int]) {
  tab.click("Add discount")
  tab.type("Bidder", firm)
  for lot in lots { pick(tab, "Lot {lot}") }
  tab.type("Percent off", "5")
  tab.click("Save")
}

test "a file with every pair of 24 lots is refused, and the open tender stays" {
  tab = open_with(small_tender(), [ash])
  saved = tab.stored(:local, "dossier")
  open(tab, json.encode(Dossier(paired_tender(24, every_pair(24)))))
  expect tab.is_visible("That file wasn't opened. {too_many(552)}")
  expect tab.count(css("dialog")) == 0 and tab.stored(:local, "dossier") == saved
  expect tab.texts(css("h1, #total")) == ["Desks", "$95.00"]
}

test "the dialog takes a discount that reaches the limit, and refuses the next" {
  set_time_limit(120s)
  tab = open_with(paired_tender(50, row_pairs(50)))
  tab.click("Discounts and caps")
  add_discount(tab, "Oak", [20, 30])
  add_discount(tab, "Oak", [21, 31])
  expect tab.texts(css("dialog .alert")) == ["With this one, {too_many(102)}"]
  tab.click("Cancel")
  expect tab.count(css(".discounts .line")) == 50
}
