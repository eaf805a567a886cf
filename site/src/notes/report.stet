// The award report: a summary, what each lot costs, and then every lot's note.
import ../rules/cover { answers_for, covers, covers_just_those }
import ../rules/discounts { amount }
import ../rules/dossier { Dossier }
import ../rules/ledger { Ledger }
import ../rules/limits { breaches, keeps_limits }
import ../rules/phrases { breach_sentence, lot_names, offer_phrase }
import ../rules/pricing { applied, contract, total }
import ../rules/reasons { has_unexplained, passed_over }
import ../rules/standing { obstacle }
import ../rules/tender { Award, Bundle, LotId, Tender }
import ../rules/writing { is_visible }
import ../search/figure { Basis, Figures }
import ../search/suggestion { Outcome }
import ../search/verdict { compare, known_saving }
import ./cost_table { cost_heading, cost_rows }
import ./figures { figure_words }
import ./note { Note, draft }

pub table Status | label: Str {
  explained      | "Explained"
  needs_reason   | "Needs a reason"
  unconfirmed    | "Confirm your reason"
  over_limit     | "Breaks a limit"
  open           | "Open"
}

pub data Entry { key lot: LotId, heading: Text, note: Note, remark: Text, status: Status }

// `is_for_another` says that the buyer's reason isn't needed, and wasn't given for this award.
pub data Whole { status: Status, needs_reason: Bool, is_for_another: Bool }

pub fn is_a_reason(remark: Str) -> Bool { is_visible(remark) }

pub fn entries(dossier: Dossier) -> List<Entry> {
  claim result.size == dossier.tender.lots.size
  claim every at, entry in result { entry.lot == dossier.tender.lots.keys()[at] }
  claim every entry in result { is_status(dossier, entry.lot, entry.status) }

  ledger = Ledger(dossier.tender, dossier.award)
  var found = List<Entry>()
  for lot in dossier.tender.lots.keys() { found.push(entry_for(dossier, ledger, lot)) }
  found
}

fn entry_for(dossier: Dossier, ledger: Ledger, id: LotId) -> Entry {
  proved require Ledger(dossier.tender, dossier.award) returns _
    and identical(ledger, Ledger(dossier.tender, dossier.award))
  claim result.lot == id and is_status(dossier, id, result.status)

  lot = dossier.tender.lots[id]
  note = draft(ledger, id, is_kept_open: dossier.kept_open().has(id))
  remark = dossier.remark(id)
  status: Status = if not dossier.award.has(id) {
    :open
  } else if note.is_over_limit {
    :over_limit
  } else {
    proof covers_just_those(dossier.cover(id), passed_over(ledger, id))
    reason_status(
      note.needs_reason(),
      is_a_reason(remark),
      covers(dossier.cover(id), note.unanswered),
    )
  }

  heading = "{lot.name}, {lot.units.with_noun("unit", "units")}"
  Entry { lot: id, heading, note, remark, status }
}

pub spec fn is_status(dossier: Dossier, lot: LotId, status: Status) -> Bool {
  (tender, award) = (dossier.tender, dossier.award)
  holder = award.get(lot) else return status is :open
  is_lawful = keeps_limits(tender, holder, contract(tender, award, holder))
  (rivals, is_given) = (passed_over(Ledger(tender, award), lot), is_a_reason(dossier.remark(lot)))
  is_covered = answers_for(dossier.cover(lot), rivals)
  match status {
    :explained => is_lawful and (not has_unexplained(rivals) or (is_given and is_covered))
    :needs_reason => is_lawful and has_unexplained(rivals) and not is_given
    :unconfirmed => is_lawful and is_given and not is_covered
    :over_limit => not is_lawful
    :open => false
  }
}

// How the buyer's reason for the award as a whole stands.
pub fn whole(dossier: Dossier, suggestion: Outcome?) -> Whole {
  spec at_stake = known_saving(dossier.tender, dossier.award, suggestion)
  spec has_words = is_a_reason(dossier.award_remark)
  spec was_weighed = dossier.award_cover is some(cover)
    and at_stake <= cover.saving
    and every lot: LotId { cover.award.get(lot) == dossier.award.get(lot) }
  claim result.needs_reason == (at_stake > 0)
  claim (result.status is :explained) == (at_stake == 0 or (has_words and was_weighed))
  claim (result.status is :needs_reason) == (at_stake > 0 and not has_words)
  claim (result.status is :unconfirmed) == (at_stake > 0 and has_words and not was_weighed)

  saving = known_saving(dossier.tender, dossier.award, suggestion)
  (needs_reason, is_given) = (saving > 0, is_a_reason(dossier.award_remark))
  is_for_this = dossier.award_cover?.award == dossier.award
  is_covered = is_for_this and dossier.award_cover is some(cover) and saving <= cover.saving
  Whole {
    status: reason_status(needs_reason, is_given, is_covered),
    needs_reason,
    is_for_another: is_given and not needs_reason and not is_for_this,
  }
}

table reason_status(is_needed: Bool, is_given: Bool, is_covered: Bool) -> Status {
  true | false | _     => :needs_reason
  true | true  | false => :unconfirmed
  _    | _     | _     => :explained
}

// The suggestion is one that leaves open the lots that are kept open.
pub fn summary(
  tender: Tender,
  award: Award,
  suggestion: Outcome?,
  kept_open: [LotId] = [],
) -> Text {
  (cost, saving) = (total(tender, award), applied(tender, award).sum(amount))
  var sentences: List<Text> = [
    "This award covers {award.size} of {tender.lots.size.with_noun("lot", "lots")}.",
    "It costs {tender.currency.show(cost)}, after {tender.currency.show(saving)} in discounts.",
  ]

  sentences.append(tender.bundles.values().filter_map(bundle => set_aside(tender, bundle)))
  sentences.append(breaches(tender, award).map(load => breach_sentence(tender, load)))
  if not kept_open.is_empty() {
    (names, them) = (lot_names(tender, kept_open), if kept_open.size == 1 { "it" } else { "them" })
    sentences.push(
      "The buyer keeps {names} open, and every comparison with another award leaves {them} open."
    )
  }

  if suggestion is some(found) and comparison(tender, award, found, kept_open) is some(text) {
    sentences.push(text)
  }

  if unfinished(suggestion) is some(state) {
    sentences.push("The search for the cheapest award {state}, so a better award may exist.")
  }

  sentences.join(" ")
}

fn set_aside(tender: Tender, bundle: Bundle) -> Text? {
  some(:set_aside(_, bids)) = obstacle(tender, bundle) else return none
  (name, offer) = (tender.firms[bundle.firm].name, offer_phrase(tender, bundle))
  "{name}'s offer of {offer} is set aside, since it bid only {tender.currency.show(bids)} for those lots."
}

fn unfinished(suggestion: Outcome?) -> Text? {
  found = suggestion else return "is still running"
  if found.is_finished { none } else { "was cut short" }
}

fn comparison(tender: Tender, award: Award, found: Outcome, kept_open: [LotId]) -> Text? {
  best = try found.award
  match compare(tender, award, found) {
    :cheapest if not kept_open.is_empty() => "With {lot_names(tender, kept_open)} left open, no award of as many lots keeps the rules and costs less."
    :cheapest => "No award of as many lots keeps the rules and costs less."
    :costs_more(extra) =>
      "Another award would keep the rules and cost {tender.currency.show(extra)} less."
    :leaves_lots_open => "{best.size.with_noun("lot", "lots")} could be awarded within the rules."
    :unbeaten | :breaks_rules => none
  }
}

// A line for each firm that has won something.
pub fn contracts(tender: Tender, award: Award) -> List<Text> {
  tender.firms.keys().filter_map(firm => {
    won = contract(tender, award, firm)
    if won.lots.is_empty() { return none }
    "{tender.firms[firm].name}: {tender.currency.show(won.net())} for {lot_names(tender, won.lots)}"
  })
}

pub fn plain_text(dossier: Dossier, suggestion: Outcome?, found: Figures = Figures()) -> Text {
  (tender, award) = (dossier.tender, dossier.award)
  basis = Basis { tender, award, kept_open: dossier.kept_open() }
  overall = whole(dossier, suggestion)
  var text = "Draft award notes: {tender.title}\n\n"
  text.add("{summary(tender, award, suggestion, basis.kept_open)}{flag(overall.status)}\n")
  for line in contracts(tender, award) { text.add("- {line}\n") }
  if is_a_reason(dossier.award_remark) and not overall.is_for_another {
    text.add("Buyer's reason: {dossier.award_remark.trim()}\n")
  }

  rows = cost_rows(Ledger(tender, award))
  if not rows.is_empty() { text.add("\n{cost_heading}\n") }
  for row in rows { text.add("- {row.line()}\n") }

  for entry in entries(dossier) {
    text.add("\n{entry.heading}{flag(entry.status)}\n{entry.note.decision}\n")
    for point in entry.note.points {
      text.add("- {point.words}")
      if point.priced is some(firm) {
        text.add(" {figure_words(basis, found.get((entry.lot, firm)))}")
      }

      text.add("\n")
    }

    if is_a_reason(entry.remark) { text.add("Buyer's reason: {entry.remark.trim()}\n") }
  }

  text
}

fn flag(status: Status) -> Text {
  if status == :explained { "" } else { " [{status.label}]" }
}
