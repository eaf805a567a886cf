// The suggested award, and how to get there from the one in the table.
import icons { Icon }
import ../advice
import ../desk
import ../rules/pricing
import ../rules/tender { Award }
import ../search/suggestion { Outcome }
import ../search/verdict { compare, cost_of_locks }
import ./marks { FirmName }

pub view Suggested() {
  <section class="panel suggested" tabindex="-1">
    <h2>"Suggested award"</h2>
    if advice.for_panel is some(outcome) {
      if outcome.award is some(award) {
        <Comparison found={outcome} award={award}/>
        if desk.has_firm_locks { <CostOfLocks found={outcome}/> }
      } else if outcome.is_finished {
        <p>"No award keeps your locks within the rules."</p>
      } else if desk.breaches.is_empty() {
        <NoneCheaper/>
      } else {
        <p>"No award was found that keeps your locks within the rules."</p>
      }
      if caveat(outcome) is some(text) { <p class="hint">{text}</p> }
    } else {
      <p class="muted">"Searching for the cheapest award…"</p>
    }
  </section>
}

// `award` is the one that was found.
view Comparison(found: Outcome, award: Award) {
  live total = desk.currency.show(pricing.total(desk.tender, award))
  live has_locks = not desk.locks.is_empty()

  match compare(desk.tender, desk.award, found) {
    :cheapest | :unbeaten if desk.award.is_empty() => <p>"There's nothing to suggest yet."</p>
    :cheapest if @has_locks => <p class="saves">
      "Yours is the cheapest award that keeps your locks."
    </p>
    :cheapest => <p class="saves">"Yours is the cheapest award that the rules allow."</p>
    :unbeaten => <NoneCheaper/>
    :costs_more(extra) => {
      <p>
        "You could pay "
        <b class="saves">"{desk.currency.show(extra)} less"</b>
        " and keep every rule{if @has_locks { " and lock" } else { "" }}, for a total of {@total}."
      </p>
      <Steps award={award} is_finished={found.is_finished}/>
    }
    :breaks_rules | :leaves_lots_open => {
      <p>
        "{award.size.with_noun("lot", "lots")} can be awarded within the rules"
        if @has_locks { " and your locks" }
        ", for "
        <b>{@total}</b> "."
      </p>
      <Steps award={award} is_finished={found.is_finished}/>
    }
  }
}

view NoneCheaper() {
  award = if desk.has_firm_locks { "award that keeps your locks" } else { "award" }

  if advice.is_looking {
    <p class="muted">"The page is still looking for a cheaper {award}…"</p>
  } else {
    <p>"No cheaper {award} was found."</p>
  }
}

view CostOfLocks(found: Outcome) {
  free = advice.for_summary else return
  cost = cost_of_locks(desk.tender, found, free) else return
  words = match cost {
    :fewer_lots(count) => count.with_noun("lot", "lots")
    :more(cents) => desk.currency.show(cents)
    :nothing => "nothing"
  }

  <p>"Your locks cost " <b>{words}</b> ", against the best award with no lot locked to a firm."</p>
}

view Steps(award: Award, is_finished: Bool) {
  if not is_finished { <p>"That's only the best found."</p> }
  <ul>
    for id, lot in desk.tender.lots {
      if award.get(id) == desk.award.get(id) { continue }
      <li>
        "{lot.name} → "
        if award.get(id) is some(firm) { <FirmName firm={firm}/> } else { "left open" }
      </li>
    }
  </ul>
  <button class="primary" on.click={desk.replace_award(award)}>
    <Icon name={icons.check_check}/>"Use this award"
  </button>
}

fn caveat(outcome: Outcome) -> Text? {
  if not outcome.is_finished {
    return "This tender is too large to search to the end, so a better award may exist."
  }

  open = desk.tender.lots.size - desk.kept_open.size - (try outcome.award).size
  if open == 0 { return none }
  causes = if desk.locks.is_empty() { "bids and limits" } else { "bids, limits and locks" }
  lots = if desk.kept_open.is_empty() {
    open.with_noun("lot has", "lots have")
  } else {
    open.with_noun("more lot has", "more lots have")
  }

  "With these {causes}, at least {lots} to stay open."
}
