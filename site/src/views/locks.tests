import test_tabs { BrowserTab, css, open_tab, wait }
import ../rules/fixtures { ash, capped_tender, elm, oak, realistic_tender, rescued_tender, south }
import ./helpers { download, open_elsewhere, open_with, panel, take_steps }

with test_tabs

const use = "Use this award"
const no_award = "No award keeps your locks within the rules."

fn locks_cost(words: Str) -> Text {
  "Your locks cost {words}, against the best award with no lot locked to a firm."
}

fn two_lots_for(total: Str) -> Text {
  "2 lots can be awarded within the rules and your locks, for {total}."
}

fn holders(tab: BrowserTab) -> List<Text> { tab.texts(css(".holder")) }

test "a locked lot is left alone by its bids and by Clear, though its price can be corrected" {
  tab = open_with(capped_tender(), [oak, elm])
  tab.press_in("Lock North", "enter")
  expect tab.attribute("Lock North", "aria-pressed") == "true" and tab.is_focused("Lock North")
  expect tab.texts(css("[id^=bid-1-].outlook")) == ["Lot is locked", "Lot is locked", "Awarded"]
  for bid in ["Award North to Ash", "Award North to Oak"] {
    expect tab.is_disabled(bid)
    tab.press_in(bid, "enter")
    expect holders(tab) == ["Locked to Oak", "Elm"]
  }

  tab.click("Clear the award")
  expect tab.texts(css("#total, .holder")) == ["$130.00", "Locked to Oak", "Not awarded"]
  tab.press_in("Lock South", "space")
  tab.press_in("Award South to Elm", "enter")
  tab.click("Bids")
  tab.type("Oak's bid for North", "125")
  tab.click("Award")
  expect tab.texts(css("#total, .holder")) == ["$125.00", "Locked to Oak", "Locked open"]
}

test "locks outlast a reload and a saved file, and can be undone" {
  set_time_limit(120s)
  tab = open_with(capped_tender(), [oak])
  take_steps(tab, ["Lock North", "Lock South"])
  tab.reload()
  other = open_elsewhere(tab)
  for page in [tab, other] {
    expect holders(page) == ["Locked to Oak", "Locked open"]
    page.click("Lock North")
    expect holders(page) == ["Oak", "Locked open"]
    page.click("Undo")
    expect holders(page) == ["Locked to Oak", "Locked open"]
  }
}

test "a lock made in one tab holds in another" {
  (first, second) = (open_with(capped_tender(), [oak]), open_tab("/"))
  first.click("Lock North")
  second.press_in("Award North to Ash", "enter")
  expect holders(first)[0] == "Locked to Oak" and holders(second) == holders(first)
}

test "withdrawing a locked lot's bid ends the lock, and the page says so" {
  tab = open_with(capped_tender(), [ash, elm])
  take_steps(tab, ["Lock North", "Lock South", "Bids"])
  tab.type("Ash's bid for North", "")
  tab.click("Award")
  expect tab.is_visible("North is now open and unlocked.")
  expect holders(tab) == ["Not awarded", "Locked to Elm"]
}

test "on a phone, a lot's lock stays in sight, and locking it moves no bid" {
  tab = open_tab("/")
  tab.resize(390, 800)
  rows = tab.bounding_boxes(css("tbody tr")).map(box => box.height)
  tab.click("Lock North Coast")
  expect tab.bounding_boxes(css("tbody tr")).map(box => box.height) == rows
  tab.focus("Award North Coast to Elmstead")
  lock = tab.bounding_box("Lock North Coast")
  expect lock.x > 0.0 and lock.x + lock.width < 170.0 and lock.height >= 24.0
}

test "a lot that's locked open stays open in the award that the summary compares with" {
  var tender = capped_tender()
  if each(false, true) { (tender.caps.lots, tender.caps.share) = (none, 50_00) }
  tab = open_with(tender, [ash])
  take_steps(tab, ["Lock South", "Notes"])
  kept = "The buyer keeps South open, and every comparison with another award leaves it open."
  expect tab.texts(css(".summary, .badge")) == [
    "Needs a reason",
    "This award covers 1 of 2 lots. It costs $100.00, after $0.00 in discounts. {kept} "
      + "Another award would keep the rules and cost $10.00 less.",
    "Needs a reason",
    "Open",
  ]

  tab.click("Award")
  expect panel(tab) == [
    "You could pay $10.00 less and keep every rule and lock, for a total of $90.00.",
    "North → Elm",
    use,
  ]
  take_steps(tab, ["Use this award", "Notes"])
  expect tab.texts(css(".summary, .badge")) == [
    "This award covers 1 of 2 lots. It costs $90.00, after $0.00 in discounts. {kept} "
      + "With South left open, no award of as many lots keeps the rules and costs less.",
    "Explained",
    "Open",
  ]
  text = download(tab)
  expect text.contains("\n{tab.texts(css(".summary"))[0]}\n")
  expect text.contains("\nSouth, 10 units [Open]\nNot awarded. The buyer keeps this lot open.\n")
}

test "the old comparison goes as soon as a lot is locked open" {
  tab = open_with(capped_tender(), [ash])
  for label in ["Notes", "Award", "Lock South", "Notes"] { tab.click(label) }
  expect tab.has_text(
    css(".summary"),
    "leaves it open. The search for the cheapest award is still running",
  )
}

test "the suggestion keeps a lock, and says what it costs" {
  tab = open_with(capped_tender(), [oak])
  tab.click("Lock North")
  expect panel(tab) == ["Searching for the cheapest award…"]
  take_steps(tab, [])
  expect panel(tab) == [two_lots_for("$180.00"), "South → Elm", use, locks_cost("$30.00")]
  tab.click(use)
  cheapest: List<Text> = [
    "Yours is the cheapest award that keeps your locks.",
    locks_cost("$30.00"),
  ]
  expect panel(tab) == cheapest
  tab.click("Lock North")
  expect panel(tab) == [
    "You could pay $30.00 less and keep every rule, for a total of $150.00.",
    "North → Ash",
    use,
  ]
  take_steps(tab, ["Undo"])
  expect panel(tab) == cheapest
}

test "a lock that leaves a lot with no taker costs that lot, and isn't blamed on the bids alone" {
  var tender = capped_tender()
  for firm in [ash, oak] { tender.firms[firm].bids.retain((lot, _) => lot != south) }
  tab = open_with(tender, [elm, elm])
  take_steps(tab, ["Lock North"])
  expect panel(tab) == [
    "1 lot can be awarded within the rules and your locks, for $90.00.",
    "South → left open",
    use,
    locks_cost("1 lot"),
    "With these bids, limits and locks, at least 1 lot has to stay open.",
  ]
}

test "no award keeps locks that break a cap, until a disqualification ends one" {
  set_time_limit(120s)
  tab = open_with(capped_tender(), [elm, elm])
  take_steps(tab, ["Lock North", "Lock South"])
  expect tab.is_visible("Elm holds 2 lots, above the cap of 1 for one firm.")
  expect panel(tab) == [no_award]

  take_steps(tab, ["Bids", "Disqualify Elm's bid for North"])
  tab.type("Reason", "Late")
  take_steps(tab, ["Disqualify", "Award"])
  expect tab.is_visible("North is now open and unlocked.")
  expect panel(tab) == [two_lots_for("$150.00"), "North → Ash", use, locks_cost("nothing")]

  take_steps(tab, ["Bids", "Disqualify Elm's bid for North", "Reinstate", "Award"])
  expect holders(tab) == ["Not awarded", "Locked to Elm"]
  take_steps(tab, ["Undo", "Undo"])
  expect holders(tab) == ["Locked to Elm", "Locked to Elm"] and panel(tab) == [no_award]
}

test "a lock that's over the value cap is kept by another lot's discount, unless that's kept open" {
  tab = open_with(rescued_tender(), [ash])
  take_steps(tab, ["Lock North"])
  expect tab.is_visible("Ash holds $120.00 of work, above the cap of $100.00 for one firm.")
  expect panel(tab) == [two_lots_for("$90.00"), "South → Ash", use, locks_cost("$30.00")]
  take_steps(tab, ["Lock South"])
  expect panel(tab) == [no_award]
}

test "a search that's cut short gives only the best found, and no cost of the locks" {
  set_time_limit(120s)
  var tender = realistic_tender(2, 16, 6)
  tender.caps.share = 12_00
  tab = open_with(tender)
  expect tab.is_visible("That's only the best found.")
  tab.click(use)
  held = holders(tab).find_where(it => it != "Not awarded") else panic("some lot is awarded")
  tab.click("Lock Lot {held + 1}")
  wait(25ms)  // That's time for the suggestion, but not for every figure's long search.
  expect not tab.is_visible("Searching for the cheapest award…")
  expect not tab.has_text(css(".suggested"), "Your locks cost")
}
