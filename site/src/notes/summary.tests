import ../rules/fixtures { ash, award_to, elm, small_tender }

test "the summary says no more than the search has shown" {
  (tender, whole, partial) = (small_tender(), award_to([ash, elm, elm]), award_to([ash]))
  facts = "This award covers 3 of 3 lots. It costs $565.00, after $0.00 in discounts."
  expect summary(tender, whole, Outcome { award: whole, is_finished: true })
    == "{facts} No award of as many lots keeps the rules and costs less."
  expect summary(tender, whole, Outcome { award: each(whole, partial), is_finished: false })
    == "{facts} The search for the cheapest award was cut short, so a better award may exist."
  expect summary(tender, whole, none)
    == "{facts} The search for the cheapest award is still running, so a better award may exist."
}

test "the summary says when more lots could be awarded" {
  best = Outcome { award: award_to([ash, elm, elm]), is_finished: true }
  expect summary(small_tender(), award_to([ash]), best)
    .ends_with(" 3 lots could be awarded within the rules.")
}
