// Names that differ only in their apostrophes or quotation marks.
import json
import test_tabs { BrowserTab, css, open_tab }
import ../rules/dossier { Dossier }
import ../rules/fixtures { elm, north, oak, tender_of }
import ../rules/tender { Tender }
import ./helpers { open, open_with, take_steps }

with test_tabs

// For St John's, O'Neil bids $100 and is disqualified, and Elm bids $120.
fn st_johns() -> Tender {
  var tender = tender_of([(north, oak, 100), (north, elm, 120)])
  tender.lots[north].name = "St John's"
  tender.firms[oak].name = "O'Neil"
  tender.firms[oak].disqualified = "Debarred"
  tender
}

fn saved(tab: BrowserTab) -> Tender {
  json.decode<Dossier>(tab.stored(:local, "dossier") else "").tender
}

fn add_bidder(tab: BrowserTab, name: Str) {
  tab.click("Add bidder")
  tab.type("Name", name)
  tab.click("Save")
}

test "a disqualified firm that's pasted with a curly apostrophe is still disqualified" {
  tab = open_with(st_johns())
  for label in ["Bids", "Paste bids"] { tab.click(label) }
  tab.paste("Copied cells", "Lot\tUnits\tO’Neil\nSt John’s\t10\t95")
  tab.click("Add these bids")
  expect (saved(tab).lots.size, saved(tab).firms.size) == (1, 2)
  expect tab.value("O'Neil's bid for St John’s") == "95.00"
  expect tab.texts(css(".struck")) == ["O'Neil"]
  take_steps(tab, ["Award"])
  expect tab.texts(css(".suggested :is(b, li)")) == ["$120.00", "St John’s → Elm"]
}

test "a bidder can't be added under another apostrophe, but can under none" {
  tab = open_with(st_johns())
  tab.click("Bids")
  add_bidder(tab, "O‘Neil")
  expect tab.texts(css("dialog .alert")) == ["There's already a bidder called O'Neil."]
  tab.click("Cancel")
  add_bidder(tab, "ONeil")
  expect saved(tab).firms.values().map(firm => firm.name) == ["O'Neil", "Elm", "ONeil"]
}

test "a discount's lot is found under another apostrophe, by all of its name or by part" {
  tab = open_with(st_johns())
  for label in ["Discounts and caps", "Add discount"] { tab.click(label) }
  tab.type("If it wins all of", each("St John’s", "John‘"))
  tab.press("enter")
  expect tab.is_visible("Remove: St John's")
}

test "a tender with both spellings opens, from the browser or a file, and both can be edited" {
  var tender = st_johns()
  tender.firms[elm].name = "O’Neil"
  is_file = each(true, false)
  tab = if is_file { open_tab("/") } else { open_with(tender) }
  if is_file { open(tab, json.encode(Dossier(tender))) }
  tab.click("Bids")
  for (name, capacity) in [("O'Neil", "30"), ("O’Neil", "40")] {
    tab.click("Edit {name}")
    tab.type("Capacity", capacity)
    tab.click("Save")
  }

  expect saved(tab).firms.values().map(firm => "{firm.name} {firm.capacity else 0}")
    == ["O'Neil 30", "O’Neil 40"]
}
