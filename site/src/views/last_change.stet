// What the last move did to the total, and to discounts on other lots.
import icons { Icon }
import ../desk
import ../rules/discounts { Discount }
import ../rules/ledger { Ledger }
import ../rules/moves { effect }
import ../rules/phrases { offer_phrase }
import ../rules/tender { Award }

pub view LastChange() {
  <section
    class="panel last-change"
    class.has-news={desk.previous_award is not none}
    aria-live="polite"
  >
    <h2>"Last change"</h2>
    if desk.previous_award is some(before) {
      outcome = effect(Ledger(desk.tender, before), desk.ledger)
      <p class="headline">
        <span>{what_moved(before)}</span>
        <b class.saves={outcome.change < 0}>{desk.currency.show_change(outcome.change)}</b>
      </p>
      for discount in outcome.lost key discount.bundle {
        <DiscountNews discount={discount} is_gain={false}/>
      }
      for discount in outcome.gained key discount.bundle {
        <DiscountNews discount={discount} is_gain={true}/>
      }
      if outcome.lost.is_empty() and outcome.gained.is_empty() {
        <p class="muted">"No discount was gained or lost."</p>
      }
    } else {
      <p class="muted">"When you award a lot, any discount that it gains or loses shows here."</p>
    }
  </section>
}

view DiscountNews(discount: Discount, is_gain: Bool) {
  bundle = desk.tender.bundles.get(discount.bundle) else return

  <p class="news" class.gain={is_gain}>
    <Icon name={if is_gain { icons.link } else { icons.unlink }}/>
    <b>"{if is_gain { "Gained" } else { "Lost" }} {desk.currency.show(discount.amount)}"</b>
    <span>"{desk.tender.firms[bundle.firm].name}: {offer_phrase(desk.tender, bundle)}"</span>
  </p>
}

fn what_moved(before: Award) -> Text {
  lots = desk.tender.lots.keys().filter(lot => before.get(lot) != desk.award.get(lot))
  [lot] = lots else return "{lots.size} lots changed"
  name = desk.tender.lots[lot].name
  holder = desk.award.get(lot) else return "{name} is open again"
  "{name} went to {desk.tender.firms[holder].name}"
}
