// The suggested award, and how to get there from the one in the table.
import icons { Icon }
import ../advice
import ../desk
import ../rules/pricing
import ../search/suggestion { Suggestion }
import ../search/verdict { compare }
import ./marks { FirmName }

pub view Suggested() {
  <section class="panel suggested" tabindex="-1">
    <h2>"Suggested award"</h2>
    if advice.benchmark is some(found) {
      <Comparison found={found}/>
      if caveat(found) is some(text) { <p class="hint">{text}</p> }
    } else {
      <p class="muted">"Searching for the cheapest award…"</p>
    }
  </section>
}

view Comparison(found: Suggestion) {
  live total = desk.currency.show(pricing.total(desk.tender, found.award))

  match compare(desk.tender, desk.award, found) {
    :cheapest | :unbeaten if desk.award.is_empty() => <p>"There's nothing to suggest yet."</p>
    :cheapest => <p class="saves">"Yours is the cheapest award that the rules allow."</p>
    :unbeaten => <p>"No cheaper award was found."</p>
    :costs_more(extra) => {
      <p>
        "You could pay "
        <b class="saves">"{desk.currency.show(extra)} less"</b>
        " and keep every rule, for a total of {@total}."
      </p>
      <Steps found={found}/>
    }
    :breaks_rules | :leaves_lots_open => {
      <p>
        "{found.award.size.with_noun("lot", "lots")} can be awarded within the rules, for "
        <b>{@total}</b> "."
      </p>
      <Steps found={found}/>
    }
  }
}

view Steps(found: Suggestion) {
  <ul>
    for id, lot in desk.tender.lots {
      if found.award.get(id) == desk.award.get(id) { continue }
      <li>
        "{lot.name} → "
        if found.award.get(id) is some(firm) { <FirmName firm={firm}/> } else { "left open" }
      </li>
    }
  </ul>
  <button class="primary" on.click={desk.replace_award(found.award)}>
    <Icon name={icons.check_check}/>"Use this award"
  </button>
}

fn caveat(found: Suggestion) -> Text? {
  if not found.is_cheapest {
    return "This tender is too large to search to the end, so a better award may exist."
  }

  open = desk.tender.lots.size - found.award.size
  if open == 0 { return none }
  "With these bids and limits, at least {open.with_noun("lot has", "lots have")} to stay open."
}
