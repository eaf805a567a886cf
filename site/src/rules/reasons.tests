import ./fixtures { ash, award_to, east, elm, north, oak, offer, small_tender, south }

fn summary(tender: Tender, holders: [FirmId?], lot: LotId) -> List<Text> {
  passed_over(Ledger(tender, award_to(holders)), lot).map(one => {
    why = match one.reason {
      :disqualified(text) => "disqualified: {text}"
      :over_limit(loads) => loads
        .map(it => "{tender.firms[it.firm].name} {it.limit.name} {it.used}>{it.most}")
        .join(", ")
      :raises_total(it) => "raises {it.change}, gains {it.gained.size}, loses {it.lost.size}"
      :unexplained(it) => "unexplained {it.change}"
    }

    "{tender.firms[one.firm].name}: {why}"
  })
}

test "the lowest bid and an open lot have nothing to explain" {
  expect summary(small_tender(), [ash], north) == []
  expect summary(small_tender(), [ash], south) == []
}

test "no excuse is made up for a dearer winner" {
  expect summary(small_tender(), [elm], north)
    == ["Ash: unexplained -1500", "Oak: unexplained -1000"]
}

test "a tie needs a reason from the buyer" {
  var tender = small_tender()
  tender.firms[ash].bids[north].price = 100_00
  expect summary(tender, [oak], north) == ["Ash: unexplained 0"]
}

test "a disqualification is cited, whether it's the bid's or the firm's" {
  var tender = small_tender()
  tender.firms[ash].bids[north].disqualified = "Late"
  tender.firms[oak].disqualified = "Debarred"
  expect summary(tender, [elm], north) == ["Ash: disqualified: Late", "Oak: disqualified: Debarred"]
}

test "every limit that the cheaper firm would break is cited" {
  var tender = small_tender()
  tender.caps.lots = 1
  tender.firms[ash].capacity = 39
  expect summary(tender, [oak, elm, ash], north) == ["Ash: Ash capacity 40>39, Ash lots 2>1"]
}

test "a lost discount is a reason only if it outweighs the cheaper price" {
  var tender = small_tender()
  offer(edit tender, oak, [north, south], :amount(8_00))
  expect summary(tender, [oak, oak], north) == ["Ash: raises 300, gains 0, loses 1"]
  expect summary(tender, [oak, oak], south) == ["Elm: unexplained -200"]
}

test "a higher bid counts as cheaper if it would complete a discount" {
  var tender = small_tender()
  offer(edit tender, elm, [north, east], :amount(20_00))
  expect summary(tender, [ash, none, elm], north) == ["Elm: unexplained -500"]
}

test "a move is in the way of the holder's value cap if it costs a large discount" {
  var tender = small_tender()
  offer(edit tender, oak, [north, east], :amount(150_00))
  tender.caps.value = 250_00
  expect summary(tender, [oak, none, oak], north) == ["Ash: Oak value 30000>25000"]
}

test "that's so even if the holder is already over another limit" {
  var tender = small_tender()
  offer(edit tender, oak, [north, east], :amount(150_00))
  (tender.caps.value, tender.caps.lots) = (250_00, 1)
  expect summary(tender, [oak, none, oak], north) == ["Ash: Oak value 30000>25000"]
}
