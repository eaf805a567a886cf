import test_tabs { BrowserTab, css }
import ../rules/fixtures { ash, elm, north, offer, south, tender_of }
import ./helpers { add_discount, correct, open_with }

with test_tabs

fn outgrown_discount() -> BrowserTab {
  var tender =
    tender_of([(north, ash, 10_000), (south, ash, 100), (north, elm, 90), (south, elm, 90)])
  offer(edit tender, ash, [north, south], :amount(500_00))
  tab = open_with(tender, [ash, ash])
  correct(tab, "Ash's bid for North", "100")
  tab.click("Award")
  tab
}

test "correcting a price doesn't make lots free" {
  expect outgrown_discount().texts(css("#total")) == ["$200.00"]
}

test "a discount that's set aside says so everywhere, and is in no preview, note or suggestion" {
  set_time_limit(120s)
  tab = outgrown_discount()
  aside = "Set aside, since $500.00 is more than the $200.00 bid for these lots"
  expect tab.texts(css(".standing")) == [aside] and tab.count(css(".tag.applied")) == 0
  expect tab.texts(css(".outlook .saves")) == ["−$10.00", "−$10.00"]
  expect tab.texts(css(".suggested :is(p, li)")) == [
    "You could pay $20.00 less and keep every rule, for a total of $180.00.",
    "North → Elm",
    "South → Elm",
  ]
  tab.click("Discounts and caps")
  expect tab.texts(css(".discounts .line .hint")) == [aside]
  tab.click("Notes")
  expect tab.texts(css(".note .badge")) == ["Needs a reason", "Needs a reason"]
  expect tab.has_text(
    css(".summary"),
    "Ash's offer of $500.00 off North and South is set aside, since it bid only $200.00 for those lots.",
  )
  tab.click("Award")
  tab.click("Award North to Elm")
  expect tab.texts(css(".standing")) == [aside]
    and tab.is_visible("No discount was gained or lost.")
}

test "it blocks no other discount, and counts again as soon as the bids equal it" {
  set_time_limit(120s)
  tab = outgrown_discount()
  add_discount(tab, "Ash", "5", ["North", "South"])
  tab.click("Award")
  expect tab.texts(css("#total")) == ["$190.00"]
  for (price, total) in [("399.99", "$474.99"), ("400", "$0.00")] {
    correct(tab, "Ash's bid for North", price)
    tab.click("Award")
    expect tab.texts(css("#total")) == [total]
  }

  expect tab.texts(css(".standing"))[0] == "Applied, saving $500.00"
}

test "a bundle that lacks a valid bid says that, and not that it's set aside" {
  tab = outgrown_discount()
  correct(tab, "Ash's bid for North", "")
  expect not tab.has_text(css(".summary"), "set aside")
  tab.click("Award")
  expect tab.texts(css(".standing")) == ["No valid bid for North"]
}
