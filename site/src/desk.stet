// What's on the buyer's desk: the dossier, which is saved in the browser at every change.
import storage
import extra/undo { History }
import ./example { example }
import ./rules/dossier { Dossier }
import ./rules/ledger { Ledger }
import ./rules/limits
import ./rules/tender { Award, FirmId, LotId, Tender }

live store = storage.slot("dossier", example(), on.outside_change: forget_history())
var history = History<Dossier>.new(max_steps: 200)

// The award as it was before the last step, if that step only moved lots.
pub var previous_award: Award? = none

type Subject = lot(LotId) | award

// Whose remark the last step changed. More typing there joins that step.
var remarking: Subject? = none

pub live dossier = @store.value
pub live tender = @dossier.tender
pub live award = @dossier.award
pub live locks = @dossier.locks
pub live kept_open = @dossier.kept_open()
pub live has_firm_locks = @locks.any((_, holder) => holder is not none)
pub live currency = @tender.currency
pub live ledger = Ledger(@tender, @award)
pub live total = @ledger.total()
pub live discounts = @ledger.applied()
pub live breaches = limits.breaches(@tender, @award)
pub live is_unreadable = @store.is_unreadable
pub live can_undo = @history.can_undo()
pub live can_redo = @history.can_redo()

// Awards a lot to a firm, or opens it again if that firm already holds it.
pub fn toggle(lot: LotId, firm: FirmId) {
  change(it => if it.award.get(lot) == firm { it.reopen(lot) } else { it.give(lot, firm) })
}

pub fn toggle_lock(lot: LotId) { change(it => it.toggle_lock(lot)) }
pub fn replace_dossier(next: Dossier) { change(it => it = next) }
pub fn replace_award(next: Award) { change(it => it.replace_award(next)) }

// Each visit to a remark's field is a step of its own.
pub fn begin_remark() { @remarking = none }

pub fn set_remark(lot: LotId, text: Str) {
  if text != @dossier.remark(lot) { type_remark(:lot(lot), it => it.set_remark(lot, text)) }
}

pub fn set_award_remark(text: Str, saving: Int) {
  if text != @dossier.award_remark { type_remark(:award, it => it.set_award_remark(text, saving)) }
}

// The words must have changed, or there would be no step for the rest of the typing to join.
fn type_remark(subject: Subject, write: fn(edit Dossier)) {
  if @remarking == subject { step(write) } else { change(write) }
  @remarking = subject
}

pub fn confirm_remark(lot: LotId) { change(it => it.set_remark(lot, it.remark(lot))) }

pub fn confirm_award_remark(saving: Int) {
  change(it => it.set_award_remark(copy it.award_remark, saving))
}

// If the edit fails partway, none of it is kept.
pub fn revise<E>(make_edit: fn(edit Tender) fails E) fails E {
  var edited = copy @tender
  make_edit(edit edited)
  change(it => it.revise(edited))
}

pub fn undo() { step(it => @history.undo(edit it)) }
pub fn redo() { step(it => @history.redo(edit it)) }

fn change(make_change: fn(edit Dossier)) { step(it => @history.change(edit it, make_change)) }

fn step(take_step: fn(edit Dossier)) {
  before = copy @store.value
  var after = copy before
  take_step(edit after)
  if after == before { return }
  has_moved = after.tender == before.tender and after.award != before.award
  @previous_award = if has_moved { before.award } else { none }
  @remarking = none
  @store.set(after)
}

// Undoing past another tab's change would erase it.
fn forget_history() {
  @history.clear()
  @previous_award = none
  @remarking = none
}
