// Puts the award as a whole into words, for the top of the report.
import ../rules/discounts { amount }
import ../rules/limits { breaches }
import ../rules/phrases { breach_sentence, lot_names, offer_phrase }
import ../rules/pricing { applied, contract, total }
import ../rules/standing { obstacle }
import ../rules/tender { Award, Bundle, LotId, Tender }
import ../search/suggestion { Outcome }
import ../search/verdict { compare }

// The suggestion is one that leaves open the lots that are kept open.
pub fn summary(
  tender: Tender,
  award: Award,
  suggestion: Outcome?,
  kept_open: [LotId] = [],
) -> Text {
  (cost, saving) = (total(tender, award), applied(tender, award).sum(amount))
  var sentences: List<Text> = [
    "This award covers {award.size} of {tender.lots.size.with_noun("lot", "lots")}.",
    "It costs {tender.currency.show(cost)}, after {tender.currency.show(saving)} in discounts.",
  ]

  sentences.append(tender.bundles.values().filter_map(bundle => set_aside(tender, bundle)))
  sentences.append(breaches(tender, award).map(load => breach_sentence(tender, load)))
  if not kept_open.is_empty() {
    (names, them) = (lot_names(tender, kept_open), if kept_open.size == 1 { "it" } else { "them" })
    sentences.push(
      "The buyer keeps {names} open, and every comparison with another award leaves {them} open."
    )
  }

  if suggestion is some(found) and comparison(tender, award, found, kept_open) is some(text) {
    sentences.push(text)
  }

  if unfinished(suggestion) is some(state) {
    sentences.push("The search for the cheapest award {state}, so a better award may exist.")
  }

  sentences.join(" ")
}

fn set_aside(tender: Tender, bundle: Bundle) -> Text? {
  some(:set_aside(_, bids)) = obstacle(tender, bundle) else return none
  (name, offer) = (tender.firms[bundle.firm].name, offer_phrase(tender, bundle))
  "{name}'s offer of {offer} is set aside, since it bid only {tender.currency.show(bids)} for those lots."
}

fn unfinished(suggestion: Outcome?) -> Text? {
  found = suggestion else return "is still running"
  if found.is_finished { none } else { "was cut short" }
}

fn comparison(tender: Tender, award: Award, found: Outcome, kept_open: [LotId]) -> Text? {
  best = try found.award
  match compare(tender, award, found) {
    :cheapest if not kept_open.is_empty() => "With {lot_names(tender, kept_open)} left open, no award of as many lots keeps the rules and costs less."
    :cheapest => "No award of as many lots keeps the rules and costs less."
    :costs_more(extra) =>
      "Another award would keep the rules and cost {tender.currency.show(extra)} less."
    :leaves_lots_open => "{best.size.with_noun("lot", "lots")} could be awarded within the rules."
    :unbeaten | :breaks_rules => none
  }
}

// A line for each firm that has won something.
pub fn contracts(tender: Tender, award: Award) -> List<Text> {
  tender.firms.keys().filter_map(firm => {
    won = contract(tender, award, firm)
    if won.lots.is_empty() { return none }
    "{tender.firms[firm].name}: {tender.currency.show(won.net())} for {lot_names(tender, won.lots)}"
  })
}
