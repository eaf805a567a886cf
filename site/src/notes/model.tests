// A slow, plain clerk who writes the report from the tender alone. It shares no code with the rules
// or the notes, so a wrong name or figure in a sentence shows up as a difference.
import random
import ../rules/dossier { Dossier }
import ../rules/fixtures { disturb, random_award, random_locks, random_tender }
import ../rules/ledger { Ledger }
import ../rules/tender { Award, Bundle, BundleId, FirmId, LotId, Tender }
import ./cost_table { cost_rows }
import ./note { draft }
import ./status { entries }
import ./summary { contracts, summary }

test "every sentence of a report is the one that the model writes" (seed: u32) {
  _ = checked_sentences(seed)
}

test "that holds for 3,000 tenders in a row, which reach every kind of sentence" {
  set_time_limit(120s)
  var unseen: List<Text> = [
    "the only bid", "the lowest bid", "bid the same", "would earn a discount", "was disqualified",
    "above its capacity", "lots, above the cap", "share cap allows", "of work, above the cap",
    "It has won", "Without this lot", "lose a discount of", "gain a discount of", "raise the total",
    "lower the total", "total unchanged", "could take this lot", "No bids", "applies, and saves",
    "is set aside", "keeps this lot open", "leaves it open", "leaves them open",
  ]

  for seed in 0..3_000 {
    text = checked_sentences(u32(seed)).join(" ")
    unseen.retain(words => not text.contains(words))
  }

  expect unseen == []
}

fn checked_sentences(seed: u32) -> List<Text> {
  tender = random_tender(seed)
  award = random_award(tender, seed)
  locks = random_locks(tender, award, seed)
  kept_open = locks.keys().filter(lot => not award.has(lot))
  clerk = Clerk { tender, award, kept_open }
  expect summary(tender, award, none, kept_open) == clerk.summary()
  expect contracts(tender, award) == clerk.contracts()
  expect cost_rows(Ledger(tender, award)).map(row => row.line()) == clerk.cost_lines()

  var sentences: List<Text> = [clerk.summary()]
  for lot, _ in tender.lots {
    drafted = draft(Ledger(tender, award), lot, is_kept_open: kept_open.has(lot))
    lines = [drafted.decision] + drafted.points.map(point => point.words)
    expect lines == clerk.note(lot)
    expect drafted.points.filter_map(point => point.priced) == clerk.priced(lot)
    expect drafted.needs_remark() == lines.any(line => line.contains("No limit stands"))
    sentences.append(lines)
  }

  sentences
}

test "whatever changes, a reason counts for just the bids and savings that it was written for" {
  set_time_limit(120s)
  var seen = Set<Text>()
  for seed in 0..1_000 {
    var dice = random.new(u32(seed)), dossier = Dossier(random_tender(u32(seed)))
    var weighed = Map<(LotId, FirmId), Map<FirmId, Int>>()
    dossier.replace_award(random_award(dossier.tender, u32(seed)))
    for turn in 0..8 {
      clerk = Clerk { tender: dossier.tender, award: dossier.award }
      for entry in entries(dossier) {
        bid = (entry.lot, clerk.award.get(entry.lot) else continue)
        expect (seed, entry.status.label) == (seed, clerk.status(entry.lot, weighed.get(bid)))
        seen.add(entry.status.label)
        if dice.below(3) > 0 { continue }
        dossier.set_remark(entry.lot, "Reason {turn}")
        weighed[bid] = clerk.unanswered(entry.lot)
      }

      disturb(edit dossier, u32(seed * 8 + turn))
    }
  }

  expect seen.size == 4
}

pub data Clerk { tender: Tender, award: Award, kept_open: List<LotId> = [] }

data Cut { id: BundleId, bundle: Bundle, cents: Int }

pub fn dollars(cents: Int) -> Text {
  "${(cents / 100).with_commas()}.{cents / 10 % 10}{cents % 10}"
}

fn percent(hundredths: Int) -> Text {
  exact = "{hundredths / 100}.{hundredths / 10 % 10}{hundredths % 10}"
  "{exact.strip_suffix(".00") else exact.strip_suffix("0") else exact}%"
}

fn Clerk.name(self, firm: FirmId) -> Text { @tender.firms[firm].name }

fn Clerk.names(self, lots: [LotId]) -> Text {
  var text = ""
  for at, lot in lots {
    text.add(if at == 0 { "" } else if at == lots.size - 1 { " and " } else { ", " })
    text.add(@tender.lots[lot].name)
  }

  text
}

fn Clerk.price(self, lot: LotId, firm: FirmId) -> Int { @tender.firms[firm].bids[lot].price }

fn Clerk.held(self, firm: FirmId) -> List<LotId> {
  @tender.lots.keys().filter(lot => @award.get(lot) == firm)
}

pub fn Clerk.giving(self, lot: LotId, firm: FirmId) -> Clerk {
  var after = self
  after.award[lot] = firm
  after
}

fn Clerk.best_cuts(self, ids: [BundleId], taken: [LotId]) -> List<Cut> {
  id = ids.first() else return []
  (bundle, without) = (@tender.bundles[id], @best_cuts(ids[1..], taken))
  if bundle.lots.any(lot => @award.get(lot) != bundle.firm or taken.has(lot)) { return without }
  price = bundle.lots.sum(lot => @price(lot, bundle.firm))
  cents = match bundle.offer {
    :percent(rate) => price * rate / 10_000 + Int(price * rate % 10_000 >= 5_000)
    :amount(fixed) => if fixed > price { return without } else { fixed }
  }

  using = [Cut { id, bundle, cents }] + @best_cuts(ids[1..], taken + bundle.lots)
  if using.sum(cut => cut.cents) >= without.sum(cut => cut.cents) { using } else { without }
}

fn Clerk.cuts(self) -> List<Cut> {
  @best_cuts(@tender.bundles.keys(), []).sorted_by(cut => Int(cut.bundle.firm))
}

pub fn Clerk.bids(self) -> Int { @award.keys().sum(lot => @price(lot, @award[lot])) }
pub fn Clerk.saving(self) -> Int { @cuts().sum(cut => cut.cents) }
pub fn Clerk.cost(self) -> Int { @bids() - @saving() }

pub fn Clerk.paid(self, firm: FirmId) -> Int {
  @held(firm).sum(lot => @price(lot, firm))
    - @cuts().filter(cut => cut.bundle.firm == firm).sum(cut => cut.cents)
}

// Hands out a discount's odd cents down a ranking of its lots, by what rounding down took from
// each.
fn Clerk.share(self, lot: LotId) -> Int {
  cut = @cuts().first_where(it => it.bundle.lots.has(lot)) else return 0
  lots = @tender.lots.keys().filter(it => cut.bundle.lots.has(it))
  price = lots.sum(it => @price(it, cut.bundle.firm))
  exact = Map.of(lots, it => (it, i128(cut.cents) * @price(it, cut.bundle.firm)))
  odd_cents = cut.cents - lots.sum(it => Int(exact[it] / price))
  ranking = lots.sorted_by(it => -Int(exact[it] % price))
  Int(exact[lot] / price) + Int(ranking[..odd_cents].has(lot))
}

fn Clerk.cost_lines(self) -> List<Text> {
  lines = @tender.lots.map((id, lot) => {
    firm = @award.get(id) else return "{lot.name}: Not awarded"
    (bid, off) = (@price(id, firm), @share(id))
    "{lot.name}: {@name(firm)}, {dollars(bid)} less {dollars(off)}, {dollars(bid - off)} to pay"
  })

  lines + ["Total: {dollars(@bids())} less {dollars(@saving())}, {dollars(@cost())} to pay"]
}

// The words for each limit that a firm is over, by that limit's name.
fn Clerk.excesses(self, firm: FirmId) -> Map<Text, Text> {
  (lots, caps) = (@held(firm), @tender.caps)
  units = lots.sum(lot => Int(@tender.lots[lot].units))
  all_units = @tender.lots.values().sum(lot => Int(lot.units))
  size = if units == 1 { "1 unit" } else { "{units} units" }

  var found = Map<Text, Text>()
  if @tender.firms[firm].capacity is some(most) and units > most {
    found["capacity"] = "{size}, above its capacity of {most}"
  }

  if caps.lots is some(most) and lots.size > most {
    found["lots"] = "{lots.size} lots, above the cap of {most} for one firm"
  }

  if caps.share is some(most) and units * 10_000 > all_units * most {
    allowed = all_units * most / 10_000
    found["share"] = "{size}, above the {allowed} that the {percent(most)} share cap allows"
  }

  if caps.value is some(most) and @paid(firm) > most {
    found["value"] = "{dollars(@paid(firm))} of work, above the cap of {dollars(most)} for one firm"
  }

  found
}

fn Clerk.admissions(self, firm: FirmId) -> List<Text> {
  @excesses(firm).values().map(words => "{@name(firm)} holds {words}.")
}

fn Clerk.summary(self) -> Text {
  opening: List<Text> = [
    "This award covers {@award.size} of {@tender.lots.size} lots.",
    "It costs {dollars(@cost())}, after {dollars(@saving())} in discounts.",
  ]

  (
    opening
      + @tender.bundles.values().filter_map(bundle => @aside(bundle))
      + @tender.firms.keys().flat_map(firm => @admissions(firm))
      + @not_buying()
  ).join(" ") + " The search for the cheapest award is still running, so a better award may exist."
}

fn Clerk.not_buying(self) -> List<Text> {
  start = "The buyer keeps {@names(@kept_open)} open, and every comparison with another award"
  match @kept_open.size {
    0 => []
    1 => ["{start} leaves it open."]
    else => ["{start} leaves them open."]
  }
}

fn Clerk.aside(self, bundle: Bundle) -> Text? {
  :amount(fixed) = bundle.offer else return none
  for lot in bundle.lots {
    if not @tender.firms[bundle.firm].bids.has(lot) or @exclusion(lot, bundle.firm) is not none {
      return none
    }
  }

  price = bundle.lots.sum(lot => @price(lot, bundle.firm))
  if fixed <= price { return none }
  "{@name(bundle.firm)}'s offer of {dollars(fixed)} off {@names(bundle.lots)} is set aside, "
    + "since it bid only {dollars(price)} for those lots."
}

fn Clerk.contracts(self) -> List<Text> {
  winners = @tender.firms.keys().filter(firm => not @held(firm).is_empty())
  winners.map(firm => "{@name(firm)}: {dollars(@paid(firm))} for {@names(@held(firm))}")
}

fn Clerk.note(self, lot: LotId) -> List<Text> {
  bidders = @tender.firms.keys()
    .filter(firm => @tender.firms[firm].bids.has(lot))
    .sorted_by(firm => @price(lot, firm))
  winner = @award.get(lot) else return @open_note(lot, bidders)
  others = bidders.filter(firm => firm != winner)

  var lines = [@decision(lot, winner)] + @admissions(winner)
  if others.all(firm => @price(lot, firm) > @price(lot, winner)) {
    lines.push(
      if others.is_empty() { "This was the only bid." } else { "This was the lowest bid." }
    )
  }

  lines + others.filter_map(firm => @answer(lot, winner, firm))
}

// The firms whose valid bids an awarded lot's note answers.
fn Clerk.priced(self, lot: LotId) -> List<FirmId> {
  winner = @award.get(lot) else return []
  @tender.firms.keys()
    .filter(firm => firm != winner and @tender.firms[firm].bids.has(lot))
    .filter(firm => @exclusion(lot, firm) is none and @answer(lot, winner, firm) is not none)
    .sorted_by(firm => @price(lot, firm))
}

fn Clerk.open_note(self, lot: LotId, bidders: [FirmId]) -> List<Text> {
  var lines: List<Text> = ["Not awarded."]
  if @kept_open.has(lot) { lines[0].add(" The buyer keeps this lot open.") }
  if bidders.is_empty() { lines.push("No bids were received.") }
  for firm in bidders {
    why = @exclusion(lot, firm) else @limits(lot, firm) else "It could take this lot."
    lines.push("{@name(firm)} bid {dollars(@price(lot, firm))}. {why}")
  }

  lines
}

fn Clerk.decision(self, lot: LotId, winner: FirmId) -> Text {
  text = "Awarded to {@name(winner)}, which bid {dollars(@price(lot, winner))}."
  cut = @cuts().first_where(it => it.bundle.lots.has(lot)) else return text
  size = match cut.bundle.offer {
    :percent(rate) => percent(rate)
    :amount(cents) => dollars(cents)
  }

  "{text} Its offer of {size} off {@names(cut.bundle.lots)} applies, "
    + "and saves {dollars(cut.cents)} across those lots."
}

fn Clerk.answer(self, lot: LotId, winner: FirmId, firm: FirmId) -> Text? {
  (gap, rise) = (@price(lot, firm) - @price(lot, winner), @giving(lot, firm).cost() - @cost())
  if gap > 0 and (rise >= 0 or @exclusion(lot, firm) is not none) { return none }
  bid = "{dollars(@price(lot, firm))}, which is {dollars(gap.abs())}"
  compared = if gap == 0 {
    "the same"
  } else if gap < 0 {
    "{bid} less"
  } else {
    "{bid} more, but would earn a discount"
  }

  why = @exclusion(lot, firm) else @limits(lot, firm) else @arithmetic(lot, firm, rise)
  "{@name(firm)} bid {compared}. {why}"
}

// What moving the lot would save, for each bid that no rule or price answers.
fn Clerk.unanswered(self, lot: LotId) -> Map<FirmId, Int> {
  var savings = Map<FirmId, Int>()
  for firm, bidder in @tender.firms {
    if firm == @award[lot] or not bidder.bids.has(lot) { continue }
    if @answer(lot, @award[lot], firm) is some(text) and text.contains("No limit stands") {
      savings[firm] = @cost() - @giving(lot, firm).cost()
    }
  }

  savings
}

// `weighed` is what was unanswered when the buyer wrote her remark, if she has.
fn Clerk.status(self, lot: LotId, weighed: Map<FirmId, Int>?) -> Str {
  if not @excesses(@award[lot]).is_empty() { return "Breaks a limit" }
  for firm, saving in @unanswered(lot) {
    then = weighed else return "Needs a reason"
    if not then.has(firm) or saving > then[firm] { return "Confirm your reason" }
  }

  "Explained"
}

fn Clerk.exclusion(self, lot: LotId, firm: FirmId) -> Text? {
  bidder = @tender.firms[firm]
  grounds = bidder.disqualified else try bidder.bids[lot].disqualified
  "That bid was disqualified: {grounds}."
}

fn Clerk.limits(self, lot: LotId, firm: FirmId) -> Text? {
  after = @giving(lot, firm)
  var sentences = List<Text>()
  if not after.excesses(firm).is_empty() {
    if not @held(firm).is_empty() { sentences.push("It has won {@names(@held(firm))}.") }
    sentences.push("With this lot it would hold {after.excesses(firm).values().join(", and ")}.")
  }

  if @award.get(lot) is some(holder) {
    for limit, words in after.excesses(holder) {
      if @excesses(holder).has(limit) { continue }
      sentences.push("Without this lot, {@name(holder)} would lose a discount and hold {words}.")
    }
  }

  if sentences.is_empty() { none } else { sentences.join(" ") }
}

fn Clerk.arithmetic(self, lot: LotId, firm: FirmId, rise: Int) -> Text {
  (had, has) = (@cuts(), @giving(lot, firm).cuts())
  steps = had.filter(cut => not has.has(cut)).map(cut => "lose {@describe(cut)}, ")
    + has.filter(cut => not had.has(cut)).map(cut => "gain {@describe(cut)}, ")
  start = "Giving it this lot would {steps.join("")}{if steps.is_empty() { "" } else { "and so " }}"
  if rise > 0 { return "{start}raise the total by {dollars(rise)}." }
  outcome = if rise == 0 {
    "leave the total unchanged"
  } else {
    "lower the total by {dollars(-rise)}"
  }

  "{start}{outcome}. No limit stands in its way."
}

fn Clerk.describe(self, cut: Cut) -> Text {
  "a discount of {dollars(cut.cents)} from {@name(cut.bundle.firm)} (on {@names(cut.bundle.lots)})"
}
