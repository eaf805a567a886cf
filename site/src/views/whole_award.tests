import test_tabs { BrowserTab, css }
import ../rules/fixtures { ash, elm, north, south, tender_of }
import ./opening { open_with }

with test_tabs

fn paying_double() -> BrowserTab {
  var tender =
    tender_of([(north, ash, 200), (north, elm, 100), (south, ash, 100), (south, elm, 200)])
  tender.caps.lots = 1
  tab = open_with(tender, [ash, elm])
  tab.click("Notes")
  tab
}

fn download(tab: BrowserTab) -> Text {
  tab.click("Download")
  tab.downloads().last()?.text() else ""
}

fn flags(tab: BrowserTab) -> List<Text> { tab.texts(css(".whole .badge")) }

test "an award that a swap would halve needs a reason, though each lot is explained" {
  tab = paying_double()
  summary = "This award covers 2 of 2 lots. It costs $400.00, after $0.00 in discounts. "
    + "Another award would keep the rules and cost $200.00 less."
  expect tab.texts(css(".summary, .note .badge")) == [summary, "Explained", "Explained"]
  expect flags(tab) == ["Needs a reason"]
  tab.click("Copy")
  text = download(tab)
  expect text.contains("\n{summary} [Needs a reason]\n") and tab.copied() == text
  tab.set_printing(true)
  expect tab.is_visible("Needs a reason")
}

test "a report that's taken during the search says that a better award may exist" {
  tab = paying_double()
  tab.click("Bids")
  tab.type("Elm's bid for North", "90")
  tab.click("Notes")
  warning = "The search for the cheapest award is still running, so a better award may exist."
  expect download(tab).contains(" in discounts. {warning}\n")
  expect tab.has_text(css(".summary"), warning)
}
