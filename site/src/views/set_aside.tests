import test_tabs { BrowserTab, css }
import ../rules/fixtures { ash, elm, north, offer, south, tender_of }
import ./opening { correct, open_with }

with test_tabs

fn outgrown_discount() -> BrowserTab {
  var tender =
    tender_of([(north, ash, 10_000), (south, ash, 100), (north, elm, 90), (south, elm, 90)])
  offer(edit tender, ash, [north, south], :amount(500_00))
  tab = open_with(tender, [ash, ash])
  correct(tab, "Ash's bid for North", "100")
  tab.click("Award")
  tab
}

test "correcting a price doesn't make lots free" {
  expect outgrown_discount().texts(css("#total")) == ["$200.00"]
}
