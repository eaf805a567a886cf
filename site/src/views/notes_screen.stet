// The drafted report, to read, add to and take away.
import browser
import icons { Icon }
import widgets/toasts
import ../advice
import ../desk
import ../notes/report { Entry, Status }

live entries = report.entries(desk.dossier)

fn report_text() -> Text { report.plain_text(desk.dossier, advice.current) }

action copy_report() {
  skip if running

  if await Clipboard.write(report_text()) {
    toasts.show("The notes were copied.", kind: :success)
  } else {
    toasts.show("This browser wouldn't copy the notes. Download them instead.", kind: :error)
  }
}

pub view NotesScreen() {
  <div class="notes-screen">
    <div class="row no-print">
      <p class="progress">
        "Lots explained: {@entries.count(it => it.status == :explained)} of {@entries.size}"
      </p>
      <button on.click={copy_report()}><Icon name={icons.clipboard}/>"Copy"</button>
      <button on.click={Files.download(File([report_text()], "award-notes.txt"))}>
        <Icon name={icons.download}/>"Download"
      </button>
      <button on.click={Window.print()}><Icon name={icons.printer}/>"Print"</button>
    </div>
    <article class="panel report">
      <h2>"Draft award notes"</h2>
      <p class="summary">{report.summary(desk.tender, desk.award, advice.current)}</p>
      <ul>
        for i, line in report.contracts(desk.tender, desk.award) key i { <li>{line}</li> }
      </ul>
      for entry in @entries { <LotNote entry={entry}/> }
    </article>
  </div>
}

table tone(status: Status) -> Literal {
  :explained                             => "success no-print"
  :needs_reason or :unconfirmed or :open => "warning"
  :over_limit                            => "danger"
}

view LotNote(entry: Entry) {
  // Once it has been typed in, the field stays, even while it's empty.
  var is_writing = false

  <section class="note">
    <header>
      <h3>{entry.heading}</h3>
      <span class="badge {tone(entry.status)}">{entry.status.label}</span>
    </header>
    <p>{entry.note.decision}</p>
    <ul>
      for i, point in entry.note.points key i { <li>{point}</li> }
    </ul>
    if entry.status == :open { return }
    if @is_writing or entry.note.needs_reason() or not entry.remark.is_empty() {
      <label class="no-print">
        "Your reason"
        <textarea
          id="reason-{Int(entry.lot)}"
          aria-label="Your reason for {entry.heading}"
          value={entry.remark}
          on.focus={desk.begin_remark()}
          on.input={
            @is_writing = true
            desk.set_remark(entry.lot, value)
          }
        ></textarea>
        if entry.note.needs_reason() {
          <small>
            "No rule or price settles this lot. Say why you chose this bid, or change the award."
          </small>
        }
      </label>
      if entry.status == :unconfirmed {
        <div class="row confirm no-print">
          <button
            aria-label="Confirm your reason for {entry.heading}"
            on.click={
              desk.confirm_remark(entry.lot)
              Window.focus("reason-{Int(entry.lot)}")
            }
          >
            "Confirm"
          </button>
          <small>
            "Your reason doesn't yet cover every bid and saving above. Edit it, or confirm that it still holds."
          </small>
        </div>
      }
    } else {
      <button
        class="link no-print"
        aria-label="Add your own reason for {entry.heading}"
        on.click={
          @is_writing = true
          Window.focus("reason-{Int(entry.lot)}")
        }
      >
        "Add your own reason"
      </button>
    }
    if report.is_a_reason(entry.remark) {
      <p class="printed-reason">"Buyer's reason: {entry.remark}"</p>
    }
  </section>
}
