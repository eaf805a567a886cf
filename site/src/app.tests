import test_tabs { css, open_tab }

with test_tabs

test "the example's total is its winning bids, less Alder's 4.5%" {
  tab = open_tab("/")
  expect tab.texts(css(".total dd")) == ["$1,065,660.40", "$14,352.30"]
  expect tab.texts(css("#total")) == ["$1,051,308.10"]
}

test "each bid says what a click would do, and the click does that" {
  tab = open_tab("/")
  expect tab.texts(css("[id^=bid-7-].outlook"))
    == ["Over capacity", "Awarded", "−$4,691.71", "+$6,600.00"]
  tab.click("Award South Bay to Cedarline")
  expect tab.texts(css("#total")) == ["$1,046,616.39"]
  tab.reload()
  expect tab.attribute("Award South Bay to Cedarline", "aria-pressed") == "true"
  expect tab.attribute("Award South Bay to Birch & Co", "aria-pressed") == "false"
}

test "a second click opens the lot again" {
  tab = open_tab("/")
  tab.click("Award Plains to Elmstead")
  expect tab.is_visible("Total for 7 of 8 lots")
  expect tab.texts(css("#total")) == ["$938,358.10"]
}

test "a disqualified bid can't be awarded" {
  tab = open_tab("/")
  expect tab.is_disabled("Award Capital to Elmstead")
  tab.press_in("Award Capital to Elmstead", "enter")
  expect tab.texts(css("#total")) == ["$1,051,308.10"]
}
