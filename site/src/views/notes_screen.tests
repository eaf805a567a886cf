import test_tabs { BrowserTab, css, open_tab }
import ../rules/fixtures { ash, east, elm, north, oak, offer, small_tender, south, tender_of }
import ./helpers { correct, download, open, open_elsewhere, open_with }

with test_tabs

const north_remark = "Your reason for North, 10 units"

test "what's shown, copied and downloaded is the same report" {
  var tender = small_tender()
  offer(edit tender, elm, [south, east], :amount(20_00))
  tab = open_with(tender, [oak, elm, elm])
  tab.click("Notes")
  tab.click("Copy")
  tab.click("Download")
  discount = "Its offer of $20.00 off South and East applies, and saves $20.00 across those lots."
  figure = "The best award that gives it this lot costs $545.00, which is $5.00 less than this award, with no other lot changing."
  expected = """
    Draft award notes: Desks

    This award covers 3 of 3 lots. It costs $550.00, after $20.00 in discounts. Another award would keep the rules and cost $5.00 less. [Needs a reason]
    - Oak: $100.00 for North
    - Elm: $450.00 for South and East

    What each lot costs
    - North: Oak, $100.00 less $0.00, $100.00 to pay
    - South: Elm, $190.00 less $8.09, $181.91 to pay
    - East: Elm, $280.00 less $11.91, $268.09 to pay
    - Total: $570.00 less $20.00, $550.00 to pay

    North, 10 units [Needs a reason]
    Awarded to Oak, which bid $100.00.
    - Ash bid $95.00, which is $5.00 less. Giving it this lot would lower the total by $5.00. No limit stands in its way. {figure}

    South, 20 units
    Awarded to Elm, which bid $190.00. {discount}
    - This was the lowest bid.

    East, 30 units
    Awarded to Elm, which bid $280.00. {discount}
    - This was the lowest bid.

    """
  expect tab.copied() == expected
  expect tab.downloads().map(file => file.text()) == [expected]
  shown = tab.texts(css(".report :is(p, li, h3)"))
  expect shown.size == 13 and shown.all(text => expected.contains(text))
}

test "the buyer's reason stays with the winner that it was written for" {
  tab = open_with(small_tender(), [oak, elm])
  tab.click("Notes")
  expect tab.texts(css(".badge")) == ["Needs a reason", "Explained", "Open"]
  tab.type(north_remark, "Quicker delivery.")
  expect tab.is_visible("Lots explained: 2 of 3")

  tab.reload()
  tab.click("Award North to Elm")
  tab.click("Notes")
  expect tab.value(north_remark) == ""
  tab.click("Undo")
  tab.click("Copy")
  expect (tab.copied() else "").contains("\nBuyer's reason: Quicker delivery.\n")
}

test "a burst of typing is undone as one step" {
  tab = open_with(small_tender(), [ash])
  tab.click("Notes")
  tab.click("Add your own reason for North, 10 units")
  expect tab.is_focused(north_remark)
  tab.type(north_remark, "Good")
  tab.type(north_remark, "Good desks")
  tab.click("Undo")
  expect tab.value(north_remark) == "" and tab.is_disabled("Undo")
}

test "no reason excuses a broken limit" {
  var tender = small_tender()
  tender.caps.lots = 1
  tab = open_with(tender, [oak, oak, elm])
  tab.click("Notes")
  tab.type(north_remark, "We like them.")
  expect tab.texts(css(".badge")) == ["Breaks a limit", "Breaks a limit", "Explained"]
  expect tab.has_text(css(".summary"), "Oak holds 2 lots, above the cap of 1 for one firm.")
}

test "Undo brings back a reason that was later typed over" {
  tab = open_with(small_tender(), [oak])
  tab.click("Notes")
  tab.type(north_remark, "Quicker delivery.")
  tab.click("Award")
  tab.click("Notes")
  tab.type(north_remark, "x")
  tab.click("Undo")
  expect tab.value(north_remark) == "Quicker delivery."
}

test "Undo and Redo reach each reason that the buyer left in the field" {
  set_time_limit(120s)
  (way_out, first_key_changes_nothing) = (each("Copy", "Award"), each(false, true))
  remarks: List<Text> = ["", "Quicker.", "Quicker. Nearer.", "", "Sturdier."]
  tab = open_with(small_tender(), [oak])
  tab.click("Notes")
  for at in 1..remarks.size {
    if first_key_changes_nothing and at > 1 { tab.type(north_remark, remarks[at - 1]) }
    tab.type(north_remark, "Half wri")
    tab.type(north_remark, remarks[at])
    tab.click(way_out)
    tab.click("Notes")
  }

  for (button, expected) in [("Undo", remarks.reversed()), ("Redo", remarks)] {
    for remark in expected[1..] {
      tab.click(button)
      expect tab.value(north_remark) == remark
    }
  }
}

const confirm_north = "Confirm your reason for North, 10 units"
const draw = "A tie, settled by a draw"

fn statuses(tab: BrowserTab) -> List<Text> { tab.texts(css(".note .badge")) }

fn tie_then_cheaper_bid() -> BrowserTab {
  tab = open_with(tender_of([(north, ash, 100), (north, elm, 100), (north, oak, 120)]), [ash])
  tab.click("Notes")
  tab.type(north_remark, draw)
  expect statuses(tab) == ["Explained"]
  correct(tab, "Oak's bid for North", "50")
  tab
}

test "a reason written for a tie doesn't explain a bid that has since become cheaper" {
  tab = tie_then_cheaper_bid()
  expect statuses(tab) == ["Confirm your reason"]
  expect tab.value(north_remark) == draw and tab.is_visible("Lots explained: 0 of 1")
  tab.click("Copy")
  text = download(tab)
  expect text.contains("\nNorth, 10 units [Confirm your reason]\n") and tab.copied() == text
  tab.set_printing(true)
  expect tab.is_visible("Confirm your reason") and tab.is_visible("Buyer's reason: {draw}")
}

test "a confirmation can be undone, and outlasts a reload and a saved file" {
  set_time_limit(120s)
  tab = tie_then_cheaper_bid()
  tab.click(confirm_north)
  expect statuses(tab) == ["Explained"] and tab.is_focused(north_remark)
  tab.click("Undo")
  expect statuses(tab) == ["Confirm your reason"]
  tab.click(confirm_north)
  tab.reload()
  other = open_elsewhere(tab)
  for page in [tab, other] {
    page.click("Notes")
    expect statuses(page) == ["Explained"] and page.value(north_remark) == draw
  }
}

test "a reason covers each bid up to what it would have saved, as of its last edit" {
  set_time_limit(120s)
  tab = tie_then_cheaper_bid()
  tab.click(confirm_north)
  for (firm, price, status) in [
    ("Oak", "60", "Explained"),
    ("Oak", "49.99", "Confirm your reason"),
    ("Oak", "50", "Explained"),
    ("Elm", "99.99", "Confirm your reason"),
    ("Oak", "60", "Confirm your reason"),
  ] {
    correct(tab, "{firm}'s bid for North", price)
    expect statuses(tab) == [status]
  }

  tab.type(north_remark, "Sturdier desks")
  expect statuses(tab) == ["Explained"]
  correct(tab, "Oak's bid for North", "50")
  expect statuses(tab) == ["Confirm your reason"]
}

test "a reason doesn't cover a bid that a cap answered when it was written" {
  var tender = tender_of([(north, ash, 100), (north, elm, 90), (south, elm, 50), (south, oak, 80)])
  tender.caps.lots = 1
  tab = open_with(tender, [ash, elm])
  tab.click("Notes")
  tab.click("Add your own reason for North, 10 units")
  tab.type(north_remark, "Elm is at its cap")
  expect statuses(tab)[0] == "Explained"
  for label in ["Award", "Award South to Oak", "Notes"] { tab.click(label) }
  expect statuses(tab)[0] == "Confirm your reason"
}

// As the page wrote it before a remark had a cover.
const older_tender = `{"tender":{"title":"Desks","currency":"dollar",`
  + `"lots":[[1,{"name":"North","units":10}]],"firms":[[1,{"name":"Ash","bids":[[1,{"price":10000}]]}],`
  + `[2,{"name":"Elm","bids":[[1,{"price":ELM}]]}]],"bundles":[],"caps":{}},`
  + `"award":[[1,1]],"remarks":[[[1,1],"A draw"]]}`

test "an older tender opens with its reasons, which cover nothing" {
  set_time_limit(120s)
  (price, status) = each(("10000", "Confirm your reason"), ("11000", "Explained"))
  (tab, saved) = (open_tab("/"), older_tender.replace("ELM", price))
  if each(true, false) {
    open(tab, saved)
  } else {
    tab.store(:local, "dossier", saved, is_heard: false)
    tab.reload()
  }

  expect tab.attribute("Lock North", "aria-pressed") == "false"
  tab.click("Notes")
  expect statuses(tab) == [status] and tab.value(north_remark) == "A draw"
}
