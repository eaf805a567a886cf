import ../desk
import ../rules/phrases { breach_sentence }
import ./firm_cards { FirmCards }
import ./award_table { AwardTable }
import ./last_change { LastChange }
import ../rules/tender { Award }
import ./suggested { Suggested }
import ./total { Total }

pub view AwardScreen() {
  <div class="award-screen">
    <aside class="scoreboard">
      <Total/>
      <Breaches/>
      <LastChange/>
      <Suggested/>
    </aside>
    <div class="table">
      <AwardTable/>
      <footer>
        <p class="hint">
          "Click a bid to award its lot, and again to take it back. Under each price is what that click would do to the total, counting every discount. Lock a lot to keep it as it is, awarded or open."
        </p>
        <button
          class="small"
          disabled={desk.award.all((lot, _) => desk.locks.has(lot))}
          on.click={desk.replace_award(Award())}
        >
          "Clear the award"
        </button>
      </footer>
    </div>
    <FirmCards/>
  </div>
}

view Breaches() {
  if not desk.breaches.is_empty() {
    <section class="panel breaches" role="alert">
      <h2>"This award breaks the rules"</h2>
      for load in desk.breaches key (load.firm, load.limit) {
        <p>{breach_sentence(desk.tender, load)}</p>
      }
    </section>
  }
}
