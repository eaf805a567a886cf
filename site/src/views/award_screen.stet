import ./award_table { AwardTable }
import ./last_change { LastChange }
import ./total { Total }

pub view AwardScreen() {
  <div class="award-screen">
    <aside class="scoreboard">
      <Total/>
      <LastChange/>
    </aside>
    <div class="table">
      <AwardTable/>
      <p class="hint">
        "Click a bid to award its lot, and again to take it back. Under each price is what that click would do to the total, counting every discount."
      </p>
    </div>
  </div>
}
