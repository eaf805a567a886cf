import ../rules/fixtures {
  ash, award_to, capped_tender, east, elm, north, oak, offer, paired_tender, rescued_tender,
  small_tender, south, tender_of,
}
import ../search/figure { figure_for }

const best_award = "The best award that gives it this lot"

fn words(tender: Tender, holders: [FirmId?], firm: FirmId, kept_open: [LotId] = []) -> Text {
  basis = Basis { tender, award: award_to(holders), kept_open }
  figure_words(basis, figure_for(basis, north, firm))
}

test "only the valid bids that an awarded lot's note answers get a figure" {
  var tender = small_tender()
  tender.firms[oak].bids[north].disqualified = "Late"
  expect priced_bids(Basis { tender, award: award_to([elm, none, ash]) })
    == [(north, ash), (east, elm), (east, oak)]
}

test "with as many lots, the totals are compared" {
  (south_price, expected) = each(
    (80, "$160.00, which is $10.00 less than"),
    (90, "$170.00, which is the same as"),
    (95, "$175.00, which is $5.00 more than"),
  )
  var tender =
    tender_of([(north, ash, 100), (south, ash, 100), (north, elm, 80), (south, oak, south_price)])
  offer(edit tender, ash, [north, south], :amount(30_00))
  expect words(tender, [ash, ash], elm)
    == "{best_award} costs {expected} this award, with South going to Oak."
}

test "with more lots or fewer, they aren't" {
  var tender = capped_tender()
  expect words(tender, [ash], elm)
    == "{best_award} covers 2 lots to this award's 1, with South going to Oak."
  for firm in [ash, oak] { tender.firms[firm].bids.retain((lot, _) => lot != south) }
  expect words(tender, [ash, elm], elm)
    == "{best_award} covers 1 lot to this award's 2, with South left open."
}

test "four other lots are named, and five are counted" {
  expect words(paired_tender(5, []), List.filled(5, some(elm)), oak).ends_with(
    ", with Lot 2 going to Oak, Lot 3 going to Oak, Lot 4 going to Oak and Lot 5 going to Oak."
  )
  expect words(paired_tender(6, []), List.filled(6, some(elm)), oak)
    == "{best_award} costs $600.00, which is $6.00 less than this award, with 5 other lots changing."
}

test "it says when there's no such award, and owns up to any lot that's kept open" {
  var tender = capped_tender()
  (tender.lots[north].units, tender.firms[elm].capacity) = (20, 10)
  expect words(tender, [ash, elm], elm) == "No award within the rules gives it this lot."
  expect words(rescued_tender(), [elm], ash, kept_open: [south])
    == "No award within the rules gives it this lot, with South kept open."
}

test "a search that's cut short gives only the best found, or none found" {
  warning = "The search was cut short, so a better award may exist."
  capped = Basis { tender: capped_tender(), award: award_to([ash, elm]) }
  expect figure_words(capped, figure_for(capped, north, elm, max_steps: 1))
    == "Of awards that give it this lot, the best found costs $170.00, which is $20.00 more than "
      + "this award, with South going to Oak. {warning}"
  rescued = Basis { tender: rescued_tender(), award: award_to([elm, elm]) }
  expect figure_words(rescued, figure_for(rescued, north, ash, max_steps: 1))
    == "Of awards that give it this lot, there was none found. {warning}"
}
