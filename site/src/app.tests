import test_tabs { css, open_tab }

with test_tabs

test "the example's total is its winning bids, less Alder's 4.5%" {
  tab = open_tab("/")
  expect tab.texts(css(".total dd")) == ["$1,065,660.40", "$14,352.30"]
  expect tab.texts(css("#total")) == ["$1,051,308.10"]
}

test "each bid says what a click would do, and the click does that" {
  tab = open_tab("/")
  expect tab.texts(css("[id^=bid-7-].outlook"))
    == ["Over capacity", "Awarded", "−$4,691.71", "+$6,600.00"]
  expect tab.texts(css(".outlook .saves")) == ["−$4,691.71"]
  tab.click("Award South Bay to Cedarline")
  expect tab.texts(css("#total")) == ["$1,046,616.39"]
  tab.reload()
  expect tab.attribute("Award South Bay to Cedarline", "aria-pressed") == "true"
  expect tab.attribute("Award South Bay to Birch & Co", "aria-pressed") == "false"
}

test "a second click opens the lot again" {
  tab = open_tab("/")
  tab.click("Award Plains to Elmstead")
  expect tab.is_visible("Total for 7 of 8 lots")
  expect tab.texts(css(".holder"))[4..7] == ["Dovetail", "Not awarded", "Birch & Co"]
  expect tab.texts(css("#total")) == ["$938,358.10"]
}

test "a disqualified bid can't be awarded" {
  tab = open_tab("/")
  expect tab.is_disabled("Award Capital to Elmstead")
  tab.press_in("Award Capital to Elmstead", "enter")
  expect tab.texts(css("#total")) == ["$1,051,308.10"]
}

test "moving one lot shows the discount that's lost, and the smaller one that takes its place" {
  tab = open_tab("/")
  tab.click("Award North Coast to Elmstead")
  expect tab.texts(css(".headline > *")) == ["North Coast went to Elmstead", "+$11,992.30"]
  expect tab.texts(css(".news :is(b, span)")) == [
    "Lost $14,352.30",
    "Alder Works: 4.5% off North Coast, Highlands and Lakes",
    "Gained $5,000.00",
    "Alder Works: $5,000.00 off Highlands and Lakes",
  ]
  tab.click("Award Plains to Cedarline")
  expect tab.is_visible("No discount was gained or lost.")
}

test "undo and redo go through the moves, and report each one" {
  tab = open_tab("/")
  expect tab.is_disabled("Undo")
  tab.click("Award South Bay to Cedarline")
  tab.press("control+z")
  expect tab.texts(css("#total, .news b")) == ["$1,051,308.10", "Lost $8,141.71"]
  tab.click("Redo")
  expect tab.texts(css("#total, .news b")) == ["$1,046,616.39", "Gained $8,141.71"]
}

test "two tabs share one award, and neither can undo the other's move" {
  (first, second) = (open_tab("/"), open_tab("/"))
  first.click("Award South Bay to Cedarline")
  second.click("Award Plains to Birch & Co")
  expect first.texts(css("#total")) == ["$1,044,276.39"]
  expect first.is_disabled("Undo") and not second.is_disabled("Undo")
}

test "every screen fits a phone, and no price is cut off" {
  tab = open_tab("/")
  tab.resize(390, 800)
  expect not tab.overflows_horizontally(css("td:has(#bid-1-1-price)"))
  for screen in ["Bids", "Discounts and caps", "Award", "Notes"] {
    tab.click(screen)
    expect not tab.overflows_horizontally(css("html"))
  }
}

test "no run of random clicks and typing makes the page panic" {
  set_time_limit(120s)
  tab = open_tab("/")
  tab.click(each("Bids", "Discounts and caps", "Award", "Notes"))
  tab.run_random_steps(60)
}

test "the bid that has the focus is never hidden behind the lots' names" {
  set_time_limit(120s)
  (screen, start) = each(("Award", "Award Lakes to Dovetail"), ("Bids", "Elmstead's bid for Lakes"))
  tab = open_tab("/")
  tab.resize(each(390, 640), 800)
  tab.click(css("[role=tab]", text: screen))
  tab.focus(start)
  for _ in 0..8 {
    tab.press("shift+tab")

    // A lot's lock is among the names, and isn't a bid.
    if tab.count(css(".lock:focus")) == 1 { tab.press("shift+tab") }
    (bid, names) = (tab.bounding_box(css(":focus")), tab.bounding_box(css("th:first-child")))
    expect bid.x + bid.width > names.x + names.width
  }
}
