import test_tabs { css, wait }
import ../rules/fixtures { ash, elm, north, oak, offer, realistic_tender, small_tender, south }
import ./helpers { download, open_with, take_steps }

with test_tabs

test "the suggestion says what it saves and what would move, and can be used" {
  var tender = small_tender()
  offer(edit tender, oak, [north, south], :percent(10_00))
  tab = open_with(tender, [ash, elm, elm])
  expect tab.texts(css(".suggested :is(p, li)")) == [
    "You could pay $15.00 less and keep every rule, for a total of $550.00.",
    "North → Oak",
    "South → Oak",
  ]
  tab.click("Use this award")
  expect tab.texts(css("#total, .news b")) == ["$550.00", "Gained $30.00"]
  expect tab.is_visible("Yours is the cheapest award that the rules allow.")
  tab.click("Clear the award")
  expect tab.is_visible("3 lots can be awarded within the rules, for $550.00.")
}

test "an award that's cheap by breaking a cap isn't praised" {
  var tender = small_tender()
  tender.caps.lots = 1
  tab = open_with(tender, [ash, elm, elm])
  expect tab.texts(css(".suggested :is(p, li)"))
    == ["3 lots can be awarded within the rules, for $575.00.", "South → Oak"]
}

test "it says when the limits leave a lot with no taker" {
  var tender = small_tender()
  tender.caps.value = 250_00
  expect open_with(tender)
    .is_visible("With these bids and limits, at least 1 lot has to stay open.")
}

test "the old suggestion goes as soon as its bid is disqualified" {
  tab = open_with(small_tender(), [none, elm, elm])
  expect tab.texts(css(".suggested li")) == ["North → Ash"]
  tab.click("Bids")
  tab.click("Disqualify Ash's bid for North")
  tab.type("Reason", "Late")
  tab.click("Disqualify")
  tab.click("Award")
  expect tab.texts(css(".suggested :is(p, li)")) == ["Searching for the cheapest award…"]
  wait(1s)
  expect tab.texts(css(".suggested li")) == ["North → Oak"]
}

test "an award isn't called the cheapest if the search didn't finish" {
  set_time_limit(240s)
  var tender = realistic_tender(2, 16, 6)
  tender.caps.share = 12_00
  tab = open_with(tender)
  tab.click("Use this award")
  warning = "This tender is too large to search to the end, so a better award may exist."
  expect tab.texts(css(".suggested p"))
    == ["The page is still looking for a cheaper award…", warning]
  wait(1s)
  expect tab.texts(css(".suggested p")) == ["No cheaper award was found.", warning]
  tab.click("Notes")
  summary = copy download(tab).lines()[2]
  expect summary.ends_with(
    " in discounts. The search for the cheapest award was cut short, so a better award may exist."
  )
  expect tab.texts(css(".whole :is(.summary, .badge)")) == [summary]

  take_steps(tab, ["Award", "Lock Lot 1"])
  expect tab.texts(css(".suggested p"))
    == ["No cheaper award that keeps your locks was found.", warning]
}
