import json
import test_tabs { BrowserTab, css, open_blank_tab, role, wait }
import ../rules/dossier { Dossier }
import ../rules/fixtures { award_to }
import ../rules/tender { FirmId, Tender }

// Opens the page on a saved tender, and waits for its searches. Each takes 10 ms of a test's clock.
pub fn open_with(tender: Tender, holders: [FirmId?] = [], waiting: Duration = 1s) -> BrowserTab {
  var dossier = Dossier(tender)
  dossier.replace_award(award_to(holders))
  tab = open_blank_tab()
  tab.store(:local, "dossier", json.encode(dossier))
  tab.visit("/")
  wait(waiting)
  tab
}

// Corrects a price, waits for the new suggestion, and goes to the notes.
pub fn correct(tab: BrowserTab, bid: Str, price: Str) {
  tab.click("Bids")
  tab.type(bid, price)
  tab.click("Notes")
  wait(1s)
}

// Clicks each of these in turn, and then waits for the searches.
pub fn take_steps(tab: BrowserTab, labels: [Str]) {
  for label in labels { tab.click(label) }
  wait(1s)
}

pub fn choose(tab: BrowserTab, item: Str) {
  tab.click("Tender")
  tab.click(item)
}

pub fn open(tab: BrowserTab, contents: [u8]) {
  tab.add_file("tender.json", "application/json", contents)
  tab.click("Open")
  tab.type(css("input[type=file]"), "tender.json")
}

// Adds a lot to the discount whose dialog is open.
pub fn pick(tab: BrowserTab, lot: Str) {
  tab.type("If it wins all of", lot)
  tab.click(role(:option, lot))
  tab.focus("Kind of discount")
}
