import test_tabs { BrowserTab, css, open_tab, wait }
import ../rules/fixtures {
  ash, bundled_tender, east, elm, north, oak, offer, paired_tender, row_pairs, south, tender_of,
}
import ../rules/tender { Tender }
import ./helpers { choose, correct, download, open_with, take_steps }

with test_tabs

fn column(tab: BrowserTab, number: Int) -> List<Text> {
  tab.texts(css(".costs td:nth-child({number})"))
}

fn rows(tab: BrowserTab) -> List<Text> {
  cells = tab.texts(css(".costs td"))
  List.filled_by(cells.size / 5, at => cells[at * 5..at * 5 + 5].join("|"))
}

fn notes_of(tender: Tender) -> BrowserTab {
  tab = open_with(tender, [ash, ash, elm])
  tab.click("Notes")
  tab
}

const first_rows: List<Text> = [
  "North|Ash|$100.00|$20.00|$80.00",
  "South|Ash|$50.00|$10.00|$40.00",
  "East|Elm|$70.00|$0.00|$70.00",
  "Total||$220.00|$30.00|$190.00",
]

test "the table is between the summary and the notes, even when the award breaks a limit" {
  var tender = bundled_tender()
  is_capped = each(false, true)
  if is_capped { tender.caps.lots = 1 }
  tab = notes_of(tender)
  expect tab.texts(css(".report :is(h2, h3)"))[..3]
    == ["Draft award notes", "What each lot costs", "North, 10 units"]
  expect tab.texts(css(".costs th")) == ["Lot", "Firm", "Bid", "Discount", "To pay"]
  expect rows(tab) == first_rows
  expect tab.has_text(css(".summary"), "Ash holds 2 lots, above the cap of 1") == is_capped
}

test "it follows a move and its undoing, without waiting for a search" {
  tab = open_with(bundled_tender(), [ash, ash, elm], waiting: 0s)
  tab.click("Award South to Elm")
  tab.click("Notes")
  expect rows(tab) == [
    "North|Ash|$100.00|$0.00|$100.00",
    "South|Elm|$45.00|$0.00|$45.00",
    "East|Elm|$70.00|$0.00|$70.00",
    "Total||$215.00|$0.00|$215.00",
  ]
  tab.click("Undo")
  expect rows(tab) == first_rows and tab.has_text(css(".summary"), "is still running")
}

test "an open lot has no amounts, whether or not it's locked" {
  set_time_limit(120s)
  tab = open_with(bundled_tender(), [ash, ash, elm])
  expected = first_rows[..2] + ["East|Not awarded|||", "Total||$150.00|$30.00|$120.00"]
  lines = """
    What each lot costs
    - North: Ash, $100.00 less $20.00, $80.00 to pay
    - South: Ash, $50.00 less $10.00, $40.00 to pay
    - East: Not awarded
    - Total: $150.00 less $30.00, $120.00 to pay
    """
  for step in ["Award East to Elm", "Lock East"] {
    take_steps(tab, [step, "Notes"])
    expect rows(tab) == expected
    text = download(tab)
    take_steps(tab, ["Copy", "Award"])
    expect text.contains("\n\n{lines}\n\n") and tab.copied() == text
  }

  take_steps(tab, ["Clear the award", "Notes"])
  expect rows(tab) == [
    "North|Not awarded|||",
    "South|Not awarded|||",
    "East|Not awarded|||",
    "Total||$0.00|$0.00|$0.00",
  ]
}

test "it follows a corrected bid, and the currency" {
  set_time_limit(120s)
  tab = notes_of(bundled_tender())
  correct(tab, "Ash's bid for South", "40")
  expected: List<Text> = [
    "North|Ash|$100.00|$21.43|$78.57",
    "South|Ash|$40.00|$8.57|$31.43",
    "East|Elm|$70.00|$0.00|$70.00",
    "Total||$210.00|$30.00|$180.00",
  ]
  expect rows(tab) == expected
  choose(tab, "Title and currency…")
  tab.type("Currency", "Euros")
  tab.click("Save")
  expect rows(tab) == expected.map(row => row.replace("$", "€"))
}

test "it shares just the discount that's applied, and none that's set aside" {
  (fixed, discounts, to_pay) = each(
    (25_00, "$0.00 $15.00 $10.00 $25.00", "$100.00 $45.00 $30.00 $175.00"),
    (100_00, "$0.00 $60.00 $40.00 $100.00", "$100.00 $0.00 $0.00 $100.00"),
    (100_01, "$10.00 $6.00 $0.00 $16.00", "$90.00 $54.00 $40.00 $184.00"),
  )

  var tender = tender_of([(north, ash, 100), (south, ash, 60), (east, ash, 40)])
  offer(edit tender, ash, [north, south], :percent(10_00))
  offer(edit tender, ash, [south, east], :amount(fixed))
  tab = open_with(tender, [ash, ash, ash])
  tab.click("Notes")
  expect column(tab, 4).join(" ") == discounts and column(tab, 5).join(" ") == to_pay
}

test "billions are exact, and no amount is cut off on a phone or on paper" {
  set_time_limit(120s)
  var tender = tender_of([(north, ash, 6_000_000_000), (south, ash, 3_000_000_000)])
  offer(edit tender, ash, [north, south], :amount(900_000_000_00))
  if each(false, true) {
    tender.lots[north].name = "North".repeat(20)
    tender.firms[ash].name = "Ash Office Furniture and Interiors International Limited"
  }

  tab = open_with(tender, [ash, ash])
  tab.click("Notes")
  for (width, is_printing) in [(390, false), (680, true)] {
    tab.resize(width, 800)
    tab.set_printing(is_printing)
    expect column(tab, 5) == ["$5,400,000,000.00", "$2,700,000,000.00", "$8,100,000,000.00"]
    expect not tab.overflows_horizontally(css("html"))
    section = tab.bounding_box(css(".costs"))
    for at in 0..15 {
      if at == 11 { continue }  // A phone leaves out the total's blank firm.
      cell = css(".costs tr:nth-child({at / 5 + 1}) td:nth-child({at % 5 + 1})")
      box = tab.bounding_box(cell)
      expect box.x + box.width <= section.x + section.width + 1
      expect not tab.overflows_horizontally(cell)
    }
  }
}

test "the example's suggested award has the buyer's own figures" {
  tab = open_tab("/")
  wait(1s)
  take_steps(tab, ["Use this award", "Notes"])
  expect column(tab, 5)[..8] == [
    "$144,396.00", "$69,227.95", "$90,963.75", "$244,902.00", "$155,173.20", "$109,980.75",
    "$180,213.75", "$44,264.94",
  ]
  expect rows(tab)[8] == "Total||$1,069,781.15|$30,658.81|$1,039,122.34"
}

test "every row of a long table is shown, printed, copied and downloaded alike" {
  set_time_limit(120s)
  var tender = paired_tender(60, row_pairs(20))
  tender.lots[north].name = "Total"
  tab = open_with(tender, List.filled(60, some(oak)))
  take_steps(tab, ["Notes", "Copy"])
  shown = rows(tab)
  expect shown.size == 61 and shown[60] == "Total||$6,000.00|$40.00|$5,960.00"
  lines = shown.map(row => {
    cells = row.split('|').list()
    firm = if cells[1].is_empty() { "" } else { "{cells[1]}, " }
    "- {cells[0]}: {firm}{cells[2]} less {cells[3]}, {cells[4]} to pay\n"
  })

  text = download(tab)
  expect text.contains("\nWhat each lot costs\n{lines.join("")}\n") and tab.copied() == text
  tab.set_printing(true)
  expect rows(tab) == shown and tab.is_visible("$5,960.00")
}

test "a tender with no lots has no table" {
  tab = notes_of(Tender {})
  expect tab.is_visible("There's nothing to award yet") and tab.count(css(".costs")) == 0
}
