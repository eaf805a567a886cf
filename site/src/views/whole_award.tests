import test_tabs { BrowserTab, css, wait }
import ../rules/fixtures { ash, elm, north, south, tender_of }
import ./helpers { correct, download, flags, open_elsewhere, open_with }

with test_tabs

const field = "Your reason for the award as a whole"
const confirm = "Confirm your reason for the award as a whole"
const depots = "Each firm has its depot there"

fn paying_double() -> BrowserTab {
  var tender =
    tender_of([(north, ash, 200), (north, elm, 100), (south, ash, 100), (south, elm, 200)])
  tender.caps.lots = 1
  tab = open_with(tender, [ash, elm])
  tab.click("Notes")
  tab
}

test "an award that a swap would halve needs a reason, though each lot is explained" {
  tab = paying_double()
  summary = "This award covers 2 of 2 lots. It costs $400.00, after $0.00 in discounts. "
    + "Another award would keep the rules and cost $200.00 less."
  expect tab.texts(css(".summary, .note .badge")) == [summary, "Explained", "Explained"]
  expect flags(tab) == ["Needs a reason"]
  tab.click("Copy")
  text = download(tab)
  expect text.contains("\n{summary} [Needs a reason]\n") and tab.copied() == text
  tab.set_printing(true)
  expect tab.is_visible("Needs a reason")
}

test "a report that's taken during the search says that a better award may exist" {
  tab = paying_double()
  tab.click("Bids")
  tab.type("Elm's bid for North", "90")
  tab.click("Notes")
  warning = "The search for the cheapest award is still running, so a better award may exist."
  expect download(tab).contains(" in discounts. {warning}\n")
  expect tab.has_text(css(".summary"), warning)
}

test "the reason lifts the flag until the saving grows, and doesn't pass to the suggested award" {
  tab = paying_double()
  tab.type(field, depots)
  expect flags(tab) == [] and not download(tab).contains("[")
  expect download(tab).contains(" for South\nBuyer's reason: {depots}\n\nWhat each lot costs\n")
  tab.set_printing(true)
  expect tab.is_visible("Buyer's reason: {depots}")
  tab.set_printing(false)

  correct(tab, "Elm's bid for North", "90")
  expect flags(tab) == ["Confirm your reason"]
  expect download(tab).contains(" cost $210.00 less. [Confirm your reason]\n")

  for label in ["Award", "Use this award", "Notes"] { tab.click(label) }
  expect tab.has_text(css(".summary"), "It costs $190.00") and flags(tab) == []
  expect tab.value(field) == depots and not download(tab).contains(depots)
  tab.set_printing(true)
  expect not tab.is_visible("Buyer's reason: {depots}")
}

test "the reason is undone, confirmed and saved as a lot's is" {
  set_time_limit(120s)
  tab = paying_double()
  tab.type(field, "Each")
  tab.type(field, depots)
  tab.click("Undo")
  expect tab.value(field) == "" and flags(tab) == ["Needs a reason"]
  tab.click("Redo")
  correct(tab, "Elm's bid for North", "90")
  tab.click(confirm)
  expect flags(tab) == []
  tab.click("Undo")
  expect flags(tab) == ["Confirm your reason"]
  tab.click(confirm)
  tab.reload()
  other = open_elsewhere(tab)
  wait(1s)
  for page in [tab, other] {
    page.click("Notes")
    expect page.has_text(css(".summary"), "$210.00 less")
    expect flags(page) == [] and page.value(field) == depots
  }
}

test "a reason that's edited during the search covers no saving that it goes on to find" {
  tab = paying_double()
  tab.type(field, "Each")
  tab.click("Bids")
  tab.type("Elm's bid for North", "90")
  tab.click("Notes")
  tab.type(field, depots)
  expect flags(tab) == []
  wait(1s)
  expect flags(tab) == ["Confirm your reason"]
}
