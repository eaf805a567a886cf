// Whole jobs, done as a buyer would do them. The first is the example in README.md.
import test_tabs { BrowserTab, css, open_tab, wait }
import ../rules/fixtures { east, north, oak, offer, south, tender_of }
import ./helpers { add_discount, choose, flags, open_with, panel, take_steps }

with test_tabs

const use = "Use this award"

const sheet = """
  Lot\tUnits\tOak\tElm
  North\t10\t1000\t950
  South\t20\t2000\t2050
  East\t30\t3000\t2900
  """

fn paste(tab: BrowserTab, cells: Str) {
  for label in ["Bids", "Paste bids"] { tab.click(label) }
  tab.paste("Copied cells", cells)
  tab.click("Add these bids")
}

fn total(tab: BrowserTab) -> Text { tab.texts(css("#total"))[0] }

fn last_change(tab: BrowserTab) -> List<Text> { tab.texts(css(".headline > *, .news b")) }

fn to_pay(tab: BrowserTab) -> List<Text> { tab.texts(css(".costs td:last-child")) }

// Oak has North and South, at 5% off, and Elm has East.
fn first_award() -> BrowserTab {
  tab = open_tab("/")
  choose(tab, "Start a new tender")
  paste(tab, sheet)
  add_discount(tab, "Oak", "5", ["North", "South"])
  tab.click("Edit caps")
  tab.type("Most lots", "2")
  take_steps(tab, ["Save", "Award"])
  expect panel(tab)[0] == "3 lots can be awarded within the rules, for $5,750.00."
  take_steps(tab, [use])
  tab
}

test "a pasted sheet, a discount and a cap lead to an award whose every lot is explained" {
  set_time_limit(120s)
  tab = first_award()
  expect tab.texts(css(".holder")) == ["Oak", "Oak", "Elm"]
  expect last_change(tab) == ["3 lots changed", "+$5,750.00", "Gained $150.00"]
  tab.click("Notes")
  expect to_pay(tab) == ["$950.00", "$1,900.00", "$2,900.00", "$5,750.00"]
  expect tab.texts(css(".badge")) == ["Explained", "Explained", "Explained"]
  expect tab.texts(css(".note li"))[0]
    == "Elm bid $950.00, which is $50.00 less. Giving it this lot would lose a discount of $150.00 "
      + "from Oak (on North and South), and so raise the total by $100.00. The best award that "
      + "gives it this lot costs $5,850.00, which is $100.00 more than this award, with no other "
      + "lot changing."
}

test "reopening a lot loses its discount, and the keys undo and redo that" {
  set_time_limit(120s)
  tab = first_award()
  tab.click("Award South to Oak")
  expect total(tab) == "$3,900.00"
  expect last_change(tab) == ["South is open again", "−$1,850.00", "Lost $150.00"]
  tab.press("control+z")
  expect total(tab) == "$5,750.00"
  tab.press("control+shift+z")
  expect total(tab) == "$3,900.00"
}

test "disqualifying a firm opens and unlocks its lots, and the rest are suggested afresh" {
  set_time_limit(120s)
  tab = first_award()
  take_steps(tab, ["Lock North", "Lock South", "Bids", "Edit Oak"])
  tab.type("Disqualified because", "Debarred")
  take_steps(tab, ["Save", "Award"])
  expect tab.is_visible("2 lots are no longer awarded.")
  expect tab.is_visible("North and South are now open and unlocked.")
  expect total(tab) == "$2,900.00"
  expect panel(tab)[..5] == [
    "2 lots can be awarded within the rules, for $3,000.00.",
    "North → Elm",
    "South → Elm",
    "East → left open",
    use,
  ]
}

test "a reason for a dearer award is left out, once the suggested one is used" {
  set_time_limit(120s)
  tab = first_award()
  take_steps(tab, ["Award North to Elm"])
  expect total(tab) == "$5,850.00"
  tab.click("Notes")
  tab.type("Your reason for the award as a whole", "Depots")
  take_steps(tab, ["Award", use, "Notes"])
  expect flags(tab) == []
  expect tab.is_visible("You wrote this for another award, so the report leaves it out.")
}

test "the lots that have to stay open are counted apart from one that's locked open" {
  var tender = tender_of([(north, oak, 100), (south, oak, 200), (east, oak, 300)])
  tender.caps.lots = 1
  tab = open_with(tender)
  take_steps(tab, ["Lock North"])
  expect panel(tab) == [
    "1 lot can be awarded within the rules and your locks, for $200.00.",
    "South → Oak",
    use,
    "With these bids, limits and locks, at least 1 more lot has to stay open.",
  ]
}

test "nothing is suggested when the only bidder is disqualified" {
  var tender = tender_of([(north, oak, 100)])
  tender.firms[oak].disqualified = "Debarred"
  expect panel(open_with(tender)) == [
    "There's nothing to suggest yet.",
    "With these bids and limits, at least 1 lot has to stay open.",
  ]
}

test "of two equal discounts that overlap, the one entered first counts" {
  set_time_limit(120s)
  var tender = tender_of([(north, oak, 100), (south, oak, 100), (east, oak, 100)])
  offer(edit tender, oak, [south, east], :amount(20_00))
  offer(edit tender, oak, [north, south], :amount(20_00))
  tab = open_with(tender, [oak, oak, oak])
  expect total(tab) == "$280.00"
  tab.click("Notes")
  expect to_pay(tab) == ["$100.00", "$90.00", "$90.00", "$280.00"]
}

test "a paste respells a lot but no firm, and one with a wrap and a stray quote is refused" {
  set_time_limit(120s)
  tab = first_award()
  paste(tab, "Lot\tUnits\tOAK\nNORTH\t10\t990")
  expect tab.value("Oak's bid for NORTH") == "990.00"
  tab.click("Award")
  expect total(tab) == "$5,740.50"

  saved = tab.stored(:local, "dossier")
  paste(tab, "Lot\tUnits\t\"Yew\nLtd\"\tElm\nDesks 60\" wide\t10\t95\t80")
  expect tab.texts(css("dialog .alert"))
    == ["Row 2: Units must be a whole number, from 1 to a billion."]
  expect tab.stored(:local, "dossier") == saved
}
