import widgets/tooltips
import ./desk
import ./views/award_table { AwardTable }
import ./views/total { Total }

view Page() {
  <div class="page">
    <header class="masthead">
      <hgroup><p>"Contract Lot Awards"</p><h1>{desk.tender.title}</h1></hgroup>
    </header>
    <main class="stack">
      <div class="scoreboard"><Total/></div>
      <AwardTable/>
    </main>
    <tooltips.Tooltips/>
  </div>
}
