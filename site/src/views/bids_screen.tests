import test_tabs { BrowserTab, css, wait }
import ../rules/fixtures { ash, elm, north, oak, offer, small_tender, south }
import ./helpers { open_with }

with test_tabs

fn open_bids() -> BrowserTab {
  var tender = small_tender()
  offer(edit tender, oak, [north, south], :percent(1_00))
  tab = open_with(tender, [ash, elm, elm])
  tab.click(css("[role=tab]", text: "Bids"))
  tab
}

fn total(tab: BrowserTab) -> List<Text> {
  tab.click("Award")
  tab.texts(css("#total"))
}

test "a new price reaches the total, whether it's left by Enter or by a click" {
  tab = open_bids()
  tab.type("Elm's bid for South", "$1,190.5")
  tab.press("enter")
  expect tab.value("Elm's bid for South") == "1,190.50" and tab.is_focused("Elm's bid for East")
  tab.type("Elm's bid for East", "280.01")
  expect total(tab) == ["$1,565.51"]
}

test "a price that can't be read is refused, and a blank one withdraws the bid" {
  tab = open_bids()
  tab.type("Elm's bid for South", "12,50")
  tab.press("enter")
  expect tab.has_text(css(".toast"), "The bid wasn't changed. Write “12,50” as an amount")
  expect tab.value("Elm's bid for South") == "190.00"
  tab.type("Elm's bid for South", "")
  expect total(tab) == ["$375.00"]
}

test "a disqualified bid loses its lot, and isn't suggested until it's reinstated" {
  tab = open_bids()
  tab.click("Disqualify Ash's bid for North")
  tab.click("Disqualify")
  expect tab.is_visible("Give a reason, for the lot's note to cite.")
  tab.type("Reason", "Late")
  tab.click("Disqualify")
  expect tab.is_visible("1 lot is no longer awarded.")
  tab.type("Ash's bid for North", "1")
  expect total(tab) == ["$470.00"]
  wait(1s)
  expect tab.texts(css(".suggested li")) == ["North → Oak"]

  tab.click("Bids")
  tab.click("Disqualify Ash's bid for North")
  tab.click("Reinstate")
  tab.click("Award")
  wait(1s)
  expect tab.texts(css(".suggested li")) == ["North → Ash"]
}

test "a lot needs a name of its own and a size" {
  tab = open_bids()
  tab.click("Add lot")
  tab.click("Save")
  expect tab.is_visible("Give the lot a name.")
  tab.type("Name", " north")
  tab.click("Save")
  expect tab.is_visible("Units must be a whole number, from 1 to a billion.")
  tab.type("Units", "1,200")
  tab.click("Save")
  expect tab.is_visible("There's already a lot called North.")
  tab.type("Name", "West")
  tab.click("Save")
  expect tab.texts(css(".lot-name > *"))[6..] == ["West", "1,200 units"]
}

test "a bidder keeps its bids when it's edited, and a canceled edit changes nothing" {
  tab = open_bids()
  tab.click("Edit Elm")
  tab.type("Disqualified because", "A slip")
  tab.press("escape")
  tab.click("Edit Elm")
  tab.type("Name", "Elm Ltd")
  tab.type("Capacity", "49")
  tab.click("Save")
  expect total(tab) == ["$565.00"]
  expect tab.is_visible("Elm Ltd holds 50 units, above its capacity of 49.")
}

test "removing a lot says what went with it, and Undo brings it all back" {
  tab = open_bids()
  tab.click("Edit South")
  tab.click("Remove lot")
  expect tab.is_visible("1 discount was removed.")
  expect total(tab) == ["$375.00"]
  tab.click("Undo")
  expect total(tab) == ["$565.00"] and tab.is_visible("1% off North and South")
}

test "a new bidder inherits nothing from one that was removed" {
  tab = open_bids()
  tab.click("Edit Ash")
  tab.click("Remove bidder")
  tab.click("Add bidder")
  tab.type("Name", "Yew")
  tab.press("enter")
  expect tab.value("Yew's bid for North") == ""
  expect total(tab) == ["$470.00"]
}

test "a pasted sheet goes in whole, or not at all" {
  tab = open_bids()
  tab.click("Paste bids")
  tab.type("Copied cells", "Lot\tUnits\tYew\nNorth\t10\t90\nWest\t5\tn/a")
  tab.click("Add these bids")
  expect tab.has_text(css("dialog .alert"), "Row 3: Write “n/a” as an amount")
  expect tab.count(css(".price-field")) == 9
  tab.type("Copied cells", "Lot\tUnits\tYew\nNorth\t10\t90\nWest\t5\t45")
  tab.click("Add these bids")
  expect tab.count(css(".price-field")) == 16 and tab.value("Yew's bid for West") == "45.00"
}

test "disqualifying a firm reopens its lots, and each of its bids says why" {
  tab = open_bids()
  tab.click("Edit Elm")
  tab.type("Disqualified because", "Debarred")
  tab.click("Save")
  tab.click("Disqualify Elm's bid for North")
  expect tab.has_text(css("dialog .alert"), "The whole firm is disqualified (Debarred).")
  tab.click("Cancel")
  expect total(tab) == ["$95.00"]
}

test "clearing a price and typing it again doesn't lift a disqualification" {
  tab = open_bids()
  tab.click("Disqualify Ash's bid for North")
  tab.type("Reason", "Late")
  tab.click("Disqualify")
  for price in ["", "94"] {
    tab.type("Ash's bid for North", price)
    tab.press("enter")
  }

  tab.click("Award")
  wait(1s)
  expect tab.texts(css(".suggested li")) == ["North → Oak"]
}

test "clearing a price says that the buyer's reason for that bid went with it" {
  tab = open_with(small_tender(), [oak])
  tab.click("Notes")
  tab.type("Your reason for North, 10 units", "Quicker delivery.")
  tab.click("Bids")
  tab.type("Oak's bid for North", "")
  tab.press("enter")
  expect tab.is_visible("1 reason that you wrote was removed.")
}

test "the browser asks before a reload just if a price is still being typed" {
  set_time_limit(120s)
  tab = open_bids()
  (typed, key) = (each("185", "190.00", "oops"), each("", "enter", "tab"))
  tab.type("Elm's bid for South", typed)
  if key != "" { tab.press(key) }
  tab.reload()
  expect tab.browser_messages().has("Leave site?") == (key == "" and typed != "190.00")
}

test "a price typed key by key is one step, and its field follows Undo" {
  tab = open_bids()
  tab.type("Elm's bid for South", "")
  for key in ["1", "8", "5"] { tab.press(key) }
  tab.press("enter")
  expect tab.value("Elm's bid for South") == "185.00"
  tab.click("Undo")
  expect tab.value("Elm's bid for South") == "190.00" and tab.is_disabled("Undo")
}
