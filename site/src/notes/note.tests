import ../rules/fixtures { ash, award_to, east, elm, north, oak, offer, small_tender, south }

fn words(note: Note) -> List<Text> { note.points.map(point => point.words) }

test "the lowest bid needs no more than saying so" {
  var tender = small_tender()
  expect draft(Ledger(tender, award_to([ash])), north) == Note {
    decision: "Awarded to Ash, which bid $95.00.",
    points: [Point { words: "This was the lowest bid." }],
  }

  _ = tender.firms[elm].bids.swap_remove(south)
  expect words(draft(Ledger(tender, award_to([none, oak])), south)) == ["This was the only bid."]
}

test "a discount is cited with its amount, and with what switching would cost" {
  var tender = small_tender()
  offer(edit tender, oak, [south, north], :percent(10_00))
  expect draft(Ledger(tender, award_to([oak, oak])), north) == Note {
    decision: "Awarded to Oak, which bid $100.00. Its offer of 10% off North and South applies, and saves $30.00 across those lots.",
    points: [
      Point {
        words: "Ash bid $95.00, which is $5.00 less. Giving it this lot would lose a discount of $30.00 from Oak (on North and South), and so raise the total by $25.00.",
        priced: ash,
      },
    ],
  }
}

test "each limit is cited with its figures, and a disqualification with its grounds" {
  var tender = small_tender()
  tender.firms[oak].disqualified = "Debarred."
  tender.firms[ash].capacity = 35
  (tender.caps.lots, tender.caps.share, tender.caps.value) = (1, 55_00, 400_00)
  expect words(draft(Ledger(tender, award_to([elm, none, ash])), north)) == [
    "Ash bid $95.00, which is $15.00 less. It has won East. With this lot it would hold "
      + "40 units, above its capacity of 35, and 2 lots, above the cap of 1 for one firm, "
      + "and 40 units, above the 33 that the 55% share cap allows, "
      + "and $405.00 of work, above the cap of $400.00 for one firm.",
    "Oak bid $100.00, which is $10.00 less. That bid was disqualified: Debarred.",
  ]
}

test "a limit that the holder would break is cited as the holder's" {
  var tender = small_tender()
  offer(edit tender, oak, [north, east], :amount(150_00))
  tender.caps.value = 250_00
  expect words(draft(Ledger(tender, award_to([oak, none, oak])), north)) == [
    "Ash bid $95.00, which is $5.00 less. Without this lot, Oak would lose a discount and hold $300.00 of work, above the cap of $250.00 for one firm.",
  ]
}

test "a note admits it when a tie or a better deal was passed over" {
  var tender = small_tender()
  tender.firms[oak].bids[north].price = 95_00
  offer(edit tender, elm, [north, east], :amount(20_00))
  note = draft(Ledger(tender, award_to([ash, none, elm])), north)
  expect note.needs_remark()
  expect words(note) == [
    "Oak bid the same. Giving it this lot would leave the total unchanged. No limit stands in its way.",
    "Elm bid $110.00, which is $15.00 more, but would earn a discount. Giving it this lot would gain a discount of $20.00 from Elm (on North and East), and so lower the total by $5.00. No limit stands in its way.",
  ]
}

test "a note admits it when the winner is over a limit" {
  var tender = small_tender()
  tender.firms[ash].capacity = 5
  note = draft(Ledger(tender, award_to([ash])), north)
  expect note.is_over_limit and words(note)[0] == "Ash holds 10 units, above its capacity of 5."
}

test "an open lot's note says who could take it" {
  var tender = small_tender()
  tender.firms[ash].capacity = 5
  tender.firms[elm].bids[north].disqualified = "Late"
  expect words(draft(Ledger(tender, award_to([])), north)) == [
    "Ash bid $95.00. With this lot it would hold 10 units, above its capacity of 5.",
    "Oak bid $100.00. It could take this lot.",
    "Elm bid $110.00. That bid was disqualified: Late.",
  ]
  tender.firms.clear()
  expect words(draft(Ledger(tender, award_to([])), north)) == ["No bids were received."]
}
