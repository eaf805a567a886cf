import test_tabs { BrowserTab, css, wait }
import ../rules/fixtures {
  ash, capped_tender, crowded_tender, elm, north, oak, offer, south, tender_of,
}
import ./helpers { correct, download, open_with, take_steps }

with test_tabs

const best_award = "The best award that gives it this lot"
const pending = "{best_award} is being worked out."

fn figures(tab: BrowserTab) -> List<Text> { tab.texts(css(".figure")) }

test "a lock to a firm explains nothing, and changes nothing in the report, even for a moment" {
  tab = open_with(capped_tender(), [oak, elm])
  take_steps(tab, ["Lock North", "Notes"])
  expect tab.texts(css(".badge")) == ["Needs a reason", "Needs a reason", "Explained"]
  expect tab.has_text(css(".summary"), "cost $30.00 less.")
  expect figures(tab) == [
    "{best_award} costs $170.00, which is $10.00 less than this award, with South going to Oak.",
    "{best_award} costs $150.00, which is $30.00 less than this award, with no other lot changing.",
  ]

  locked = download(tab)
  expect figures(tab).all(words => locked.contains(" {words}\n"))
  for _ in 0..2 {
    for label in ["Award", "Lock North", "Notes"] { tab.click(label) }
    expect download(tab) == locked
  }

  tab.set_printing(true)
  expect figures(tab).all(words => tab.is_visible(words))
}

test "a bid that the cap answers gets a figure, which follows the bids and changes no status" {
  set_time_limit(120s)
  tab = open_with(capped_tender(), [ash, elm])
  tab.click("Notes")
  expect tab.texts(css(".badge")) == ["Explained", "Explained"]
  expect tab.texts(css(".note li"))[0]
    == "Elm bid $90.00, which is $10.00 less. It has won South. With this lot it would hold 2 lots, "
      + "above the cap of 1 for one firm. {best_award} costs $170.00, which is $20.00 more than "
      + "this award, with South going to Oak."
  for firm in ["Ash", "Oak"] { correct(tab, "{firm}'s bid for South", "") }
  expect figures(tab) == ["{best_award} covers 1 lot to this award's 2, with South left open."]

  take_steps(tab, ["Bids", "Edit North"])
  tab.type("Units", "20")
  take_steps(tab, ["Save", "Edit Elm"])
  tab.type("Capacity", "10")
  take_steps(tab, ["Save", "Notes"])
  expect figures(tab) == ["No award within the rules gives it this lot."]
}

test "a figure is being worked out from the moment that it's outdated" {
  set_time_limit(120s)
  var tender = tender_of([(north, ash, 100), (south, ash, 100), (north, elm, 80), (south, oak, 80)])
  offer(edit tender, ash, [north, south], :amount(30_00))
  tab = open_with(tender, [ash, ash])
  tab.click("Notes")
  expect tab.texts(css(".note .badge")) == ["Explained", "Explained"]
  expect download(tab).contains(
    "raise the total by $10.00. {best_award} costs $160.00, which is $10.00 less than this award, with South going to Oak.\n"
  )
  correct(tab, "Oak's bid for South", "90")
  expect figures(tab)[0].contains("costs $170.00, which is the same as this award")

  tab.click("Bids")
  tab.type("Oak's bid for South", "95")
  tab.click("Notes")
  expect figures(tab) == [pending, pending]
  expect download(tab).contains("raise the total by $10.00. {pending}\n")
  wait(1s)
  expect figures(tab)[0].contains("costs $175.00, which is $5.00 more than this award")
}

test "so it is after a lot is reopened or kept open, and then it leaves that lot alone" {
  tab = open_with(capped_tender(), [ash, elm])
  for (label, words) in [
    ("Award South to Elm", "covers 2 lots to this award's 1, with South going to Oak"),
    (
      "Lock South",
      "costs $90.00, which is $10.00 less than this award, with no other lot changing",
    ),
  ] {
    for step in ["Award", label, "Notes"] { tab.click(step) }
    expect figures(tab) == [pending]
    wait(1s)
    expect figures(tab) == ["{best_award} {words}."]
  }
}

test "a tender of 20 lots and 8 firms gets all 33 figures, and a lock agrees with its bid's" {
  set_time_limit(120s)
  tab = open_with(crowded_tender())
  take_steps(tab, ["Use this award"])
  expect tab.texts(css("#total")) == ["$21,799.00"]
  tab.click("Notes")
  expect figures(tab).size == 33
    and figures(tab).all(words => words.starts_with("{best_award} costs"))
  expect point(tab, "Lot 4", "Firm 3")
    .ends_with("$21,819.00, which is $20.00 more than this award, with Lot 7 going to Firm 5.")
  expect point(tab, "Lot 1", "Firm 1").ends_with(
    "$21,836.00, which is $37.00 more than this award, with Lot 3 going to Firm 2, "
      + "Lot 4 going to Firm 7, Lot 17 going to Firm 3 and Lot 20 going to Firm 5."
  )

  take_steps(tab, ["Award", "Award Lot 1 to Firm 1", "Lock Lot 1"])
  expect tab.texts(css(".suggested :is(b, li)")) == [
    "$21,836.00", "Lot 3 → Firm 2", "Lot 4 → Firm 7", "Lot 17 → Firm 3", "Lot 20 → Firm 5",
    "$37.00",
  ]
}

// What the note under this lot's heading says of the firm's bid.
fn point(tab: BrowserTab, lot: Str, firm: Str) -> Text {
  points = tab.texts(css(".note li", showing: "{firm} bid"))
  note = tab.texts(css(".note")).first_where(it => it.starts_with("{lot},"))
    else panic("{lot} has no note")
  points.first_where(it => note.contains(it)) else panic("{lot}'s note doesn't answer {firm}")
}

test "figures that arrive while she types don't take her focus, her words or her place" {
  set_time_limit(120s)
  tab = open_with(crowded_tender())
  tab.resize(each(390, 1280), 800)
  for label in ["Use this award", "Notes", "Add your own reason for Lot 12, 10 units"] {
    tab.click(label)
  }

  field = "Your reason for Lot 12, 10 units"
  (place, waiting) = (tab.bounding_box(field).y, tab.count(css(".figure.muted")))
  expect waiting == 33
  for length in 1..=8 {
    wait(50ms)
    tab.type(field, "x".repeat(length))
    expect tab.is_focused(field) and (tab.bounding_box(field).y - place).abs() < 2.0
  }

  expect tab.count(css(".figure.muted")) == 0 and tab.value(field) == "xxxxxxxx"
}
