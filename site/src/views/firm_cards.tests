import test_tabs { css, open_tab }

with test_tabs

test "a firm's card has its contract, its loads and its discounts" {
  tab = open_tab("/")
  expect tab.texts(css(".firm-card.firm-0 :is(.net, .held, .reading, .standing)")) == [
    "$304,587.70",
    "North Coast, Highlands and Lakes",
    "500 of 600 units",
    "3 of 3 lots",
    "500 of 774 units",
    "$145,412.30 left",
    "Applied, saving $14,352.30",
    "Not used, since no lot is discounted twice",
  ]
  expect tab.attribute(css(".firm-0 header + .gauge .fill"), "style") == "width: 83%;"
  expect tab.texts(css(".firm-2 .standing")) == ["Needs South Bay. Worth $8,141.71"]
}

test "a bundle's letter is filled in on each of its lots once it's applied" {
  tab = open_tab("/")
  tab.click("Award South Bay to Cedarline")
  expect tab.texts(css(".bid .tag.applied")) == ["A", "A", "A", "D", "D"]
}

test "an award over a limit is flagged until it's mended" {
  tab = open_tab("/")
  tab.click("Award Plains to Birch & Co")
  expect tab.texts(css(".breaches p")) == [
    "Birch & Co holds 900 units, above the 774 that the 45% share cap allows.",
    "Birch & Co holds $543,810.00 of work, above the cap of $450,000.00 for one firm.",
  ]
  expect tab.texts(css(".over .reading")) == ["900 of 774 units", "$93,810.00 over"]
  tab.click("Award South Bay to Cedarline")
  expect tab.count(css(".breaches, .over")) == 0
}
