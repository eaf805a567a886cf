import test_tabs { BrowserTab, css, open_tab }
import ../rules/fixtures { north, oak, offer, small_tender, south }
import ./opening { open_with }

with test_tabs

fn two_tabs(screen: Str) -> (BrowserTab, BrowserTab) {
  var tender = small_tender()
  offer(edit tender, oak, [north, south], :percent(10_00))
  (first, second) = (open_with(tender), open_tab("/"))
  first.click(css("[role=tab]", text: screen))
  second.click(css("[role=tab]", text: screen))
  (first, second)
}

test "a dialog that was left open doesn't lift another tab's disqualification" {
  (first, second) = two_tabs("Bids")
  first.click("Edit Ash")
  second.click("Edit Ash")
  second.type("Disqualified because", "Debarred")
  second.click("Save")
  first.type("Capacity", "50")
  first.click("Save")
  expect second.texts(css(".struck")) == ["Ash"]
}
