import ../rules/fixtures { elm, north, oak, small_tender, south }
import ../rules/tender { Bid, Firm, Lot }
import ../search/suggestion { suggest }

fn problem_with(pasted: Str) -> Text? {
  var tender = Tender {}
  add_sheet(edit tender, pasted) catch refused { return refused.message }
  none
}

test "a sheet updates what it names, adds what's new and leaves the rest" {
  var tender = small_tender()
  tender.firms[elm].bids[north].disqualified = "Late"
  add_sheet(
    edit tender,
    "Lot\tUnits\telm\tOak\tYew\r\nNorth\t12\t$1,000.50\t\t7\r\n\r\nWest\t5\t\t3\r\n",
  )
  expect tender.lots.values().map(lot => "{lot.name} {lot.units}")
    == ["North 12", "South 20", "East 30", "West 5"]
  expect tender.firms.values().map(firm => "{firm.name} {firm.bids.size}")
    == ["Oak 4", "Elm 3", "Ash 2", "Yew 1"]
  expect tender.bid(north, elm) == Bid { price: 1_000_50, disqualified: "Late" }
  expect tender.bid(north, oak) == Bid { price: 100_00 }
}

test "a row of totals is taken for a lot" {
  var tender = Tender {}
  add_sheet(edit tender, "Lot\tUnits\tOak\nNorth\t1\t100\nSouth\t1\t200\nTotal\t2\t300")
  expect tender.lots.values().map(lot => lot.name) == ["North", "South", "Total"]
}

test "a sheet that could be misread is refused" {
  expect (problem_with(each("", "Lot\tOak\tElm\nNorth\t100\t110")) else "").starts_with(
    "The first row must"
  )
  expect problem_with("Lot\tUnits\tOak\toak") == "Oak has two columns."
  expect problem_with("Lot\tUnits\nNorth\t1\nNorth\t2") == "North has two rows."
  expect problem_with("Lot\tUnits\nNorth") == "Row 2: Give the lot's name and its units."
  expect problem_with("Lot\tUnits\tOak\nNorth\t1\t2\t3")
    == "Row 2: There's a price under no bidder's name."
}

test "a heading that wraps in its cell still names the same bidder" {
  var tender = small_tender()
  save_firm(edit tender, oak, "Oak Ltd", disqualified: "Debarred")
  add_sheet(edit tender, "Lot\tUnits\t\"Oak\nLtd\"\nNorth\t10\t1")
  expect tender.firms.values().map(firm => firm.name) == ["Oak Ltd", "Elm", "Ash"]
  expect tender.bid(north, oak) == Bid { price: 1_00 }
}

table Gap      | text: Str {
  space        | " "
  line_break   | "\n"
  tab          | "\t"
  non_breaking | "\u{A0}"
  narrow       | "\u{202F}"
  wide         | "\u{3000}"
}

table Hidden  | text: Str {
  zero_width  | "\u{200B}"
  soft_hyphen | "\u{AD}"
  direction   | "\u{200E}"
  byte_order  | "\u{FEFF}"
}

test "names that read the same are one lot or bidder, and others aren't" (
  first: Gap,
  more: List<Gap>,
  hidden: List<Hidden>,
) {
  gap = first.text + more.map(it => it.text).join("")
  unseen = hidden.map(it => it.text).join("")
  odd = "{unseen}Red{gap}{unseen}{gap}Ce{unseen}dar{gap}"
  names: List<Text> = each([odd, "red cedar"], ["red cedar", odd])

  var tender = Tender {}
  for name in names + ["Redcedar"] {
    add_sheet(edit tender, "Lot\tUnits\t\"{name}\"\n\"{name}\"\t1\t5")
  }

  expect (tender.lots.size, tender.firms.size) == (2, 2)
  expect save_firm(edit tender, none, odd) fails _
  expect save_lot(edit tender, none, odd, "1") fails _

  // A dialog's field would drop a line break, and so run the words together.
  expect not tender.firms.any((_, firm) => firm.name.has('\n'))
}

table Mark     | text: Str | family: Int {
  single       | "'"       | 1
  left_single  | "‘"       | 1
  right_single | "’"       | 1
  double       | `"`       | 2
  left_double  | "“"       | 2
  right_double | "”"       | 2
  backtick     | "`"       | 3
  modifier     | "ʼ"       | 4
  low_double   | "„"       | 5
  nothing      | ""        | 6
}

// A sheet gives a meaning to some of these marks at the start of a cell, and before a sign.
table Shape | before: Str | between: Str | after: Str {
  inside    | "O"         | "Neil"       | "s"
  leading   | ""          | "Acme"       | " Ltd"
  around    | ""          | "Acme"       | ""
  sign      | ""          | "@Home"      | ""
}

fn Shape.marked(self, first: Mark, second: Mark) -> Text {
  "{@before}{first.text}{@between}{second.text}{@after}"
}

test "a pasted name is the same lot, and the same disqualified firm, just if its marks are of a kind" {
  for shape in Shape.all {
    for own in Mark.all {
      for first in Mark.all {
        for second in Mark.all {
          is_same = first.family == own.family and second.family == own.family
          (name, pasted) = (shape.marked(own, own), shape.marked(first, second))

          // These two are how a spreadsheet itself may write the bare name.
          is_escaped = own == :nothing and (pasted == "\"{name}\"" or pasted == "'@Home")
          expect_pasted(name, pasted, is_same or is_escaped)
        }
      }
    }
  }
}

fn expect_pasted(name: Str, pasted: Str, is_same: Bool) {
  var tender = Tender {}
  save_lot(edit tender, none, name, "1")
  save_firm(edit tender, none, name, disqualified: "Debarred")
  add_sheet(edit tender, "Lot\tUnits\t{pasted}\n{pasted}\t1\t5")
  count = if is_same { 1 } else { 2 }
  expect "{name} {pasted} {tender.lots.size} {tender.firms.size}"
    == "{name} {pasted} {count} {count}"
  expect suggest(tender).award?.is_empty() == is_same
}

test "where a tender has two spellings, a paste goes to the same one, or else to the first" {
  var tender = Tender {}
  for (lot, firm, name) in [(north, oak, "O'Neil"), (south, elm, "O’Neil")] {
    tender.lots[lot] = Lot { name, units: 1 }
    tender.firms[firm] = Firm { name }
  }

  (pasted, lot, firm) = each(
    ("O'Neil", north, oak),
    ("O’Neil", south, elm),
    (" o’neil", south, elm),
    ("O‘Neil", north, oak),
  )

  add_sheet(edit tender, "Lot\tUnits\t{pasted}\n{pasted}\t7\t5")
  expect (tender.lots.size, tender.firms.size) == (2, 2)
  expect tender.bid(lot, firm) == Bid { price: 5_00 } and tender.lots[lot].units == 7

  // Neither can take the other's spelling, or the file wouldn't open again.
  expect save_firm(edit tender, elm, "O'Neil") fails _
  expect save_lot(edit tender, north, "O’Neil", "1") fails _
}

test "the quotes that a spreadsheet puts around a cell are still no part of a name" {
  var tender = small_tender()
  save_firm(edit tender, elm, "“Elm”")
  add_sheet(edit tender, ["Lot\tUnits", `"Oak"`, `"""Elm"""`].join("\t") + "\n\"North\"\t10\t1\t2")
  expect (tender.lots.size, tender.firms.size) == (3, 3)
  expect [oak, elm].map(firm => tender.firms[firm].bids[north].price) == [1_00, 2_00]
}
