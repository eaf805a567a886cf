// The steps and readings that the page tests share.
import json
import test_tabs { BrowserTab, css, open_blank_tab, open_tab, role, wait }
import ../rules/dossier { Dossier }
import ../rules/fixtures { award_to }
import ../rules/tender { FirmId, Tender }

// Opens the page on a saved tender, and waits for its searches. Each takes 10 ms of a test's clock.
pub fn open_with(tender: Tender, holders: [FirmId?] = [], waiting: Duration = 1s) -> BrowserTab {
  var dossier = Dossier(tender)
  dossier.replace_award(award_to(holders))
  tab = open_blank_tab()
  tab.store(:local, "dossier", json.encode(dossier))
  tab.visit("/")
  wait(waiting)
  tab
}

// Corrects a price, waits for the new suggestion, and goes to the notes.
pub fn correct(tab: BrowserTab, bid: Str, price: Str) {
  tab.click("Bids")
  tab.type(bid, price)
  tab.click("Notes")
  wait(1s)
}

// Clicks each of these in turn, and then waits for the searches.
pub fn take_steps(tab: BrowserTab, labels: [Str]) {
  for label in labels { tab.click(label) }
  wait(1s)
}

pub fn choose(tab: BrowserTab, item: Str) {
  tab.click("Tender")
  tab.click(item)
}

pub fn open(tab: BrowserTab, contents: [u8]) {
  tab.add_file("tender.json", "application/json", contents)
  tab.click("Open")
  tab.type(css("input[type=file]"), "tender.json")
}

// Saves the tender to a file, and opens that in another browser.
pub fn open_elsewhere(tab: BrowserTab) -> BrowserTab {
  choose(tab, "Save to a file")
  other = open_tab("/", browser: "other")
  open(other, tab.downloads()[0].body)
  other
}

// Opens the dialog for a new discount, and fills in all but its lots.
pub fn start_discount(tab: BrowserTab, firm: Str, percent: Str) {
  tab.click("Discounts and caps")
  tab.click("Add discount")
  tab.type("Bidder", firm)
  tab.type("Percent off", percent)
}

pub fn add_discount(tab: BrowserTab, firm: Str, percent: Str, lots: [Text]) {
  start_discount(tab, firm, percent)
  for lot in lots { pick(tab, lot) }
  tab.click("Save")
}

// Adds a lot to the discount whose dialog is open.
pub fn pick(tab: BrowserTab, lot: Str) {
  tab.type("If it wins all of", lot)
  tab.click(role(:option, lot))
  tab.focus("Kind of discount")
}

// Downloads the report, and returns its text.
pub fn download(tab: BrowserTab) -> Text {
  tab.click("Download")
  tab.downloads().last()?.text() else panic("nothing was downloaded")
}

// The flags on the award as a whole.
pub fn flags(tab: BrowserTab) -> List<Text> { tab.texts(css(".whole .badge")) }

// All that the panel of the suggested award shows: its sentences, its moves and its button.
pub fn panel(tab: BrowserTab) -> List<Text> { tab.texts(css(".suggested :is(p, li, button)")) }
