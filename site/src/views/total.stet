// The total, and how it's made up.
import ../desk
import ../rules/discounts { amount }

pub view Total() {
  live saving = desk.discounts.sum(amount)

  <section class="total" aria-label="Total">
    <h2>"Total for {desk.award.size} of {desk.tender.lots.size.with_noun("lot", "lots")}"</h2>
    <output id="total">{desk.currency.show(desk.total)}</output>
    <dl>
      <div><dt>"Winning bids"</dt><dd>{desk.currency.show(desk.total + @saving)}</dd></div>
      <div><dt>"Less discounts"</dt><dd>{desk.currency.show(@saving)}</dd></div>
    </dl>
  </section>
}
