// A tender whose search is cut short, and whose figures find awards that it missed.
import test_tabs { BrowserTab, css, wait }
import ../entry/sheet { add_sheet }
import ../rules/tender { FirmId, Tender }
import ./helpers { download, flags, open_with, panel, take_steps }

with test_tabs

const pasted = """
  Lot Units F1 F2 F3 F4 F5 F6
  L1 30 15900 16500 17400 18300 18600 19800
  L2 35 18900 18900 22050 22400 23450 24150
  L3 31 17670 18290 18910 17980 20150 19220
  L4 44 25520 25080 25080 25960 27280 30360
  L5 29 15660 16530 16240 17980 17690 18560
  L6 46 24840 27600 26220 29900 30820 30360
  L7 27 15120 14850 15120 17550 16740 16740
  L8 12 6360 7080 7080 7440 7800 8280
  L9 38 20900 21660 21660 24700 23180 25080
  L10 43 22790 24940 25800 25800 27090 27520
  L11 23 12650 12650 13110 14260 14720 15180
  L12 23 12420 12650 13570 13800 14260 14720
  L13 48 24960 28320 30240 29760 31680 32160
  L14 26 15080 15080 16120 15600 16900 17160
  """

const looking = "The page is still looking for a cheaper award…"
const offer = "You could pay $1,350.00 less and keep every rule, for a total of $234,740.00."
const saving = "Another award would keep the rules and cost $1,350.00 less."

// L6 is open, and the total is $236,090.00.
fn overpaying(waiting: Duration) -> BrowserTab {
  var tender = Tender {}
  add_sheet(edit tender, pasted.replace(" ", "\t"))
  tender.caps.share = 17_00
  holders = [2, 2, 6, 3, 1, 0, 6, 2, 5, 4, 3, 5, 1, 4]
  open_with(
    tender,
    holders.map(it => if it == 0 { none } else { some(FirmId(it)) }),
    waiting: waiting,
  )
}

fn expect_flagged(tab: BrowserTab) {
  tab.click("Notes")
  expect tab.has_text(css(".summary"), saving) and flags(tab) == ["Needs a reason"]
  expect tab.is_visible("Lots explained: 13 of 14")
}

test "a figure's cheaper award is offered, is never denied, and calls for a reason" {
  set_time_limit(240s)
  tab = overpaying(0ms)
  tab.reload()
  expect tab.texts(css("#total")) == ["$236,090.00"]
  var said = List<Text>()
  for _ in 0..100 {
    said.push(panel(tab)[0])
    wait(10ms)
  }

  expect not said.any(words => words.contains("No cheaper")) and said.has(looking)
  expect panel(tab)[..2] == [offer, "That's only the best found."]

  expect_flagged(tab)
  summary = tab.texts(css(".summary"))[0]
  expect download(tab).contains("\n{summary} [Needs a reason]\n")
  tab.type("Your reason for the award as a whole", "Depots")
  expect flags(tab) == [] and tab.is_visible("Lots explained: 13 of 14")
}

test "using that award lifts the flag, and Undo brings back the offer and the flag" {
  set_time_limit(600s)  // It waits for all the figures three times.
  tab = overpaying(1s)
  take_steps(tab, ["Use this award"])
  expect tab.is_visible("Total for 13 of 14 lots") and tab.texts(css("#total")) == ["$234,740.00"]
  expect tab.count(css(".breaches")) == 0 and panel(tab)[0] == "No cheaper award was found."
  tab.click("Notes")
  expect flags(tab) == []

  take_steps(tab, ["Undo", "Award"])
  expect panel(tab)[0] == offer
  expect_flagged(tab)
}

test "the panel offers only what keeps the locks, and the summary ignores them" {
  set_time_limit(240s)
  tab = overpaying(1s)
  take_steps(tab, ["Lock L13"])
  expect panel(tab) == [
    "Yours is the cheapest award that keeps your locks.",
    "With these bids, limits and locks, at least 1 lot has to stay open.",
  ]
  expect not tab.is_visible("Use this award")
  expect_flagged(tab)

  take_steps(tab, ["Award", "Lock L13", "Lock L1"])
  expect panel(tab)[0]
    == "You could pay $870.00 less and keep every rule and lock, for a total of $235,220.00."
  expect_flagged(tab)
}
