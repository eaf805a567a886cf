import test_tabs { BrowserTab, css }
import ../rules/fixtures { north, oak, offer, small_tender, south }
import ./helpers { open_with, pick }

with test_tabs

fn refusal(tab: BrowserTab) -> Text {
  tab.click("Save")
  tab.texts(css("dialog .alert")).join("")
}

test "a discount is checked as it's entered, and then reaches the total" {
  tab = open_with(small_tender(), [oak, oak, oak])
  tab.click("Discounts and caps")
  tab.click("Add discount")
  expect refusal(tab) == "Choose the bidder that offers this discount."
  tab.type("Bidder", "Ash")
  pick(tab, "South")
  expect refusal(tab) == "Choose at least two lots."
  pick(tab, "North")
  tab.type("Percent off", "101")
  expect refusal(tab) == "Give a percentage from 0.01 to 100, with at most two decimals."
  tab.type("Percent off", "2.5%")
  expect refusal(tab) == "Ash has no bid for South."
  tab.type("Bidder", "Oak")
  tab.click("Save")
  expect tab.texts(css(".discounts .line p"))
    == ["Oak: 2.5% off North and South", "$300.00 − $7.50 = $292.50"]
  tab.click("Award")
  expect tab.texts(css("#total")) == ["$592.50"]
}

test "a discount can be changed to a fixed amount, and removed" {
  var tender = small_tender()
  offer(edit tender, oak, [north, south], :percent(10_00))
  tab = open_with(tender)
  tab.click("Discounts and caps")
  tab.click("Edit 10% off North and South")
  expect tab.value("Percent off") == "10"
  tab.type("Kind of discount", "A fixed amount")
  tab.type("Amount off", "300.01")
  expect refusal(tab) == "That's more than the $300.00 that these lots cost."
  tab.type("Amount off", "12")
  tab.click("Save")
  tab.click("Edit $12.00 off North and South")
  expect tab.value("Amount off") == "12.00"
  tab.click("Remove discount")
  expect tab.is_visible("No discounts have been entered.")
}

test "caps are set, lifted, and held against the award that's already made" {
  tab = open_with(small_tender(), [oak, oak, oak])
  tab.click("Discounts and caps")
  tab.click("Edit caps")
  tab.type("Most lots", "0")
  expect refusal(tab) == "The lot cap must be a whole number, from 1 to a billion."
  tab.type("Most lots", "2")
  tab.type("Largest share of all units, in percent", "33.3")
  tab.type("Highest value, after discounts", "1,000")
  tab.click("Save")
  expect tab.texts(css(".caps b")) == ["2", "33.3%", "$1,000.00"]
  tab.click("Edit caps")
  tab.type("Largest share of all units, in percent", "")
  tab.click("Save")
  expect tab.texts(css(".caps b")) == ["2", "None", "$1,000.00"]
  tab.click("Award")
  expect tab.texts(css(".breaches p")) == ["Oak holds 3 lots, above the cap of 2 for one firm."]
}

test "a discount that rests on a disqualified bid shows no price" {
  var tender = small_tender()
  offer(edit tender, oak, [north, south], :percent(10_00))
  tender.firms[oak].bids[south].disqualified = "Late"
  tab = open_with(tender)
  expect tab.texts(css(".standing")) == ["No valid bid for South"]
  tab.click("Discounts and caps")
  expect tab.texts(css(".discounts .line .hint")) == ["No valid bid for South"]
}
