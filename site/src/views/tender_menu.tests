import test_tabs { css, open_blank_tab, open_tab }
import ../rules/fixtures { ash, elm, small_tender }
import ./helpers { choose, open, open_elsewhere, open_with }

with test_tabs

test "a tender that's saved to a file opens in another browser" {
  tab = open_with(small_tender(), [ash, elm])
  choose(tab, "Title and currency…")
  tab.type("Title", "Chairs")
  tab.type("Currency", "Euros")
  tab.click("Save")
  expect open_elsewhere(tab).texts(css("h1, #total")) == ["Chairs", "€285.00"]
}

test "a file that isn't a tender changes nothing" {
  tab = open_with(small_tender())
  open(tab, each(`{}`, `{"tender":{"cpas":{"lots":1}},"award":[]}`))
  expect tab.is_visible("That file isn't a tender that this page can read.")
  expect tab.texts(css("h1")) == ["Desks"]
}

test "starting a new tender asks first, and its empty screens lead to the bids" {
  tab = open_with(small_tender())
  choose(tab, "Start a new tender")
  tab.click("Cancel")
  expect tab.texts(css("h1")) == ["Desks"]
  choose(tab, "Start a new tender")
  tab.click("Replace")
  tab.click(each("Award", "Notes"))
  tab.click("Enter the bids")
  expect tab.is_visible("There are no lots yet.")
}

test "the page says when what was saved can't be read" {
  tab = open_blank_tab()
  tab.store(:local, "dossier", "damaged")
  tab.visit("/")
  expect tab.has_text(css(".alert"), "couldn't be read")
}

test "a file may number its bidders as it likes" {
  tab = open_tab("/")
  bidder = `[-9223372036854775808,{"name":"Oak","bids":[[1,{"price":500}]]}]`
  open(
    tab,
    `{"tender":{"lots":[[1,{"name":"North","units":1}]],"firms":[` + bidder + `]},"award":[]}`,
  )
  tab.click("Award North to Oak")
  expect tab.texts(css("#total")) == ["$5.00"]
}

test "a file opens over the buyer's own tender, once she agrees" {
  tab = open_with(small_tender(), [ash])
  choose(tab, "Save to a file")
  tab.click("Award South to Elm")
  for (answer, total) in [("Cancel", "$285.00"), ("Replace", "$95.00")] {
    open(tab, tab.downloads()[0].body)
    tab.click(answer)
    expect tab.texts(css("#total")) == [total]
  }
}
