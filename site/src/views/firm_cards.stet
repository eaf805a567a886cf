// A card for each firm, with what it has won, how near it is to each limit, and its discounts.
import ../desk
import ../rules/limits { Load, loads }
import ../rules/phrases { lot_names, offer_phrase, standing_phrase }
import ../rules/pricing { worth }
import ../rules/standing { standing }
import ../rules/tender { BundleId, FirmId }
import ./marks { BundleTag, FirmName, firm_color }

pub view FirmCards() {
  <section class="firms" aria-label="Bidders">
    for firm, _ in desk.tender.firms { <FirmCard firm={firm}/> }
  </section>
}

view FirmCard(firm: FirmId) {
  live won = desk.ledger.won(firm)

  <article class="panel firm-card firm-{firm_color(firm)}">
    <header>
      <h3><FirmName firm={firm}/></h3>
      <b class="net">{desk.currency.show(@won.net())}</b>
      <p class="hint held">
        if @won.lots.is_empty() { "No lots" } else { {lot_names(desk.tender, @won.lots)} }
      </p>
    </header>
    for load in loads(desk.ledger, firm) key load.limit { <Gauge load={load}/> }
    for id, bundle in desk.tender.bundles {
      if bundle.firm == firm { <BundleStanding id={id}/> }
    }
  </article>
}

view Gauge(load: Load) {
  live percent = min(load.used * 100 / max(load.most, 1), 100)

  <div class="gauge" class.over={load.is_over()}>
    <span class="limit">{load.limit.label}</span>
    <span class="reading">{reading(load)}</span>
    <div class="track"><div class="fill" style.width="{@percent}%"></div></div>
  </div>
}

fn reading(load: Load) -> Text {
  match load.limit {
    :capacity | :share => "{load.used.with_commas()} of {load.most.with_noun("unit", "units")}"
    :lots => "{load.used} of {load.most.with_noun("lot", "lots")}"
    :value if load.is_over() => "{desk.currency.show(load.used - load.most)} over"
    :value => "{desk.currency.show(load.most - load.used)} left"
  }
}

view BundleStanding(id: BundleId) {
  bundle = desk.tender.bundles.get(id) else return
  stands = standing(desk.ledger, id)

  <div class="bundle">
    <BundleTag id={id}/>
    <span>{offer_phrase(desk.tender, bundle)}</span>
    <span class="standing muted" class.saves={stands is :applied}>
      {standing_phrase(desk.tender, stands)}
      match (stands, worth(desk.tender, bundle)) {
        (:applied, some(cents)) => ", saving {desk.currency.show(cents)}"
        (:needs(_), some(cents)) => ". Worth {desk.currency.show(cents)}"
        else => {}
      }
    </span>
  </div>
}
