// What the dialogs that edit the tender have in common.
import widgets/dialog
import widgets/toasts
import ../desk
import ../entry/typed { Refusal }
import ../rules/phrases { lot_names }
import ../rules/tender { Tender }

// Edits the tender, and says what else went with the edit. Returns why it was refused, if it was.
pub fn attempt(make_edit: fn(edit Tender) fails Refusal) -> Text? {
  (awarded, offered) = (desk.award.size, desk.tender.bundles.size)
  (written, locked) = (desk.dossier.remark_count(), desk.locks.keys())
  desk.revise(make_edit) catch refused { return refused.message }
  (reopened, removed) = (awarded - desk.award.size, offered - desk.tender.bundles.size)
  if reopened > 0 {
    toasts.show("{reopened.with_noun("lot is", "lots are")} no longer awarded.")
  }

  unlocked = locked.filter(lot => desk.tender.lots.has(lot) and not desk.locks.has(lot))
  if not unlocked.is_empty() {
    verb = if unlocked.size == 1 { "is" } else { "are" }
    toasts.show("{lot_names(desk.tender, unlocked)} {verb} now open and unlocked.", duration: 15s)
  }

  if removed > 0 {
    toasts.show("{removed.with_noun("discount was", "discounts were")} removed.")
  }

  erased = written - desk.dossier.remark_count()
  if erased > 0 {
    toasts.show(
      "{erased.with_noun("reason that you wrote was", "reasons that you wrote were")} removed."
    )
  }

  none
}

// A dialog's state. It's done once an edit is accepted, or it's canceled.
pub helper editor(on.done) {
  pub var problem: Text? = none
  var opened_on = desk.tender

  pub fn apply(make_edit: fn(edit Tender) fails Refusal) {
    // The fields would put back old values, and an id may by now belong to something else.
    if desk.tender != @opened_on {
      @problem = "The tender was changed in another tab. Cancel, and open this again."
      return
    }

    @problem = attempt(make_edit)
    if @problem is none { on.done() }
  }

  pub fn cancel() { on.done() }
}

// `other_button` goes at the start of the footer, away from the one that saves.
pub view FormDialog(
  title: Str,
  editing: editor,
  accept: Str = "Save",
  on.save,
  children: view(),
  other_button: view(),
) {
  <dialog.AlertDialog aria-label={title} on.close={editing.cancel()}>
    <form on.submit={on.save()}>
      <h2>{title}</h2>
      children()
      if editing.problem is some(message) { <p class="alert danger" role="alert">{message}</p> }
      <footer>
        <span class="other-button">other_button()</span>
        <button type="button" on.click={editing.cancel()}>"Cancel"</button>
        <button class="primary">{accept}</button>
      </footer>
    </form>
  </dialog.AlertDialog>
}
