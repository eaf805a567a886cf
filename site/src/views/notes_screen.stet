// The drafted report, to read, add to and take away.
import browser
import icons { Icon }
import widgets/toasts
import ../advice
import ../desk
import ../notes/figures { figure_words }
import ../notes/note { remark_line }
import ../notes/plain_text { plain_text }
import ../notes/status { Entry, Status, entries, whole }
import ../notes/summary { contracts, summary }
import ../rules/tender { FirmId, LotId }
import ./lot_costs { LotCosts }

live notes = entries(desk.dossier)

fn report_text() -> Text {
  plain_text(desk.dossier, advice.for_summary, advice.progress)
}

action copy_report() {
  skip if running

  if await Clipboard.write(report_text()) {
    toasts.show("The notes were copied.", kind: :success)
  } else {
    toasts.show("This browser wouldn't copy the notes. Download them instead.", kind: :error)
  }
}

pub view NotesScreen() {
  <div class="notes-screen">
    <div class="row no-print">
      <p class="progress">
        "Lots explained: {@notes.count(it => it.status == :explained)} of {@notes.size}"
      </p>
      <button on.click={copy_report()}><Icon name={icons.clipboard}/>"Copy"</button>
      <button on.click={Files.download(File([report_text()], "award-notes.txt"))}>
        <Icon name={icons.download}/>"Download"
      </button>
      <button on.click={Window.print()}><Icon name={icons.printer}/>"Print"</button>
    </div>
    <article class="panel report">
      <Summary/>
      <LotCosts/>
      for entry in @notes { <LotNote entry={entry}/> }
    </article>
  </div>
}

table tone(status: Status) -> Literal {
  :explained                             => "success no-print"
  :needs_remark or :unconfirmed or :open => "warning"
  :over_limit                            => "danger"
}

view Summary() {
  var is_writing = false
  live overall = whole(desk.dossier, advice.for_summary)
  live remark = desk.dossier.award_remark

  <section class="whole">
    <header>
      <h2>"Draft award notes"</h2>
      if @overall.status != :explained {
        <span class="badge {tone(@overall.status)}">{@overall.status.label}</span>
      }
    </header>
    <p class="summary">{summary(desk.tender, desk.award, advice.for_summary, desk.kept_open)}</p>
    <ul>
      for i, line in contracts(desk.tender, desk.award) key i { <li>{line}</li> }
    </ul>
    if @is_writing or @overall.needs_remark() or not @remark.is_empty() {
      <RemarkField
        id="remark-whole"
        subject="the award as a whole"
        remark={@remark}
        status={@overall.status}
        on.write={
          @is_writing = true
          desk.set_award_remark(value, @overall.saving)
        }
        on.confirm={desk.confirm_award_remark(@overall.saving)}
      >
        if @overall.needs_remark() {
          <small>
            "Another award costs less. Say why you chose this award as a whole, or change it."
          </small>
        } else if @overall.is_for_another {
          <small>"You wrote this for another award, so the report leaves it out."</small>
        }
      </RemarkField>
    }
    <PrintedRemark remark={@overall.printed_remark}/>
  </section>
}

view LotNote(entry: Entry) {
  // Once it has been typed in, the field stays, even while it's empty.
  var is_writing = false

  <section class="note">
    <header>
      <h3>{entry.heading}</h3>
      <span class="badge {tone(entry.status)}">{entry.status.label}</span>
    </header>
    <p>{entry.note.decision}</p>
    <ul>
      for i, point in entry.note.points key i {
        <li>
          {point.words}
          if point.priced is some(firm) { " " <BidFigure lot={entry.lot} firm={firm}/> }
        </li>
      }
    </ul>
    if entry.status == :open { return }
    if @is_writing or entry.note.needs_remark() or not entry.remark.is_empty() {
      <RemarkField
        id="remark-{Int(entry.lot)}"
        subject={entry.heading}
        remark={entry.remark}
        status={entry.status}
        on.write={
          @is_writing = true
          desk.set_remark(entry.lot, value)
        }
        on.confirm={desk.confirm_remark(entry.lot)}
      >
        if entry.note.needs_remark() {
          <small>
            "No rule or price settles this lot. Say why you chose this bid, or change the award."
          </small>
        }
      </RemarkField>
    } else {
      <button
        class="link no-print"
        aria-label="Add your own reason for {entry.heading}"
        on.click={
          @is_writing = true
          Window.focus("remark-{Int(entry.lot)}")
        }
      >
        "Add your own reason"
      </button>
    }
    <PrintedRemark remark={entry.printed_remark}/>
  </section>
}

// It's a view of its own, so that a figure's arrival redraws nothing else.
view BidFigure(lot: LotId, firm: FirmId) {
  live found = advice.progress.figures.get((lot, firm))

  <span class="figure" class.muted={@found is none}>{figure_words(advice.basis, @found)}</span>
}

// On paper, this takes the place of the field.
view PrintedRemark(remark: Text?) {
  if remark is some(words) { <p class="printed-remark">{remark_line(words)}</p> }
}

// Its children are the field's hint.
view RemarkField(
  id: HtmlName,
  subject: Str,
  remark: Str,
  status: Status,
  on.write: Text,
  on.confirm,
  children: view(),
) {
  <label class="no-print">
    "Your reason"
    <textarea
      id={id}
      aria-label="Your reason for {subject}"
      value={remark}
      on.focus={desk.begin_remark()}
      on.input={on.write(value)}
    ></textarea>
    children()
  </label>
  if status == :unconfirmed {
    <div class="row confirm no-print">
      <button
        aria-label="Confirm your reason for {subject}"
        on.click={
          on.confirm()
          Window.focus(id)
        }
      >
        "Confirm"
      </button>
      <small>
        "Your reason doesn't yet cover the facts above. Edit it, or confirm that it still holds."
      </small>
    </div>
  }
}
