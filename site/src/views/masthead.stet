import icons { Icon }
import ../desk

pub view Masthead() {
  <header class="masthead">
    <hgroup><p>"Contract Lot Awards"</p><h1>{desk.tender.title}</h1></hgroup>
    <div class="row no-print">
      <button class="ghost" disabled={not desk.can_undo} on.click={desk.undo()}>
        <Icon name={icons.undo_2}/>"Undo"
      </button>
      <button class="ghost" disabled={not desk.can_redo} on.click={desk.redo()}>
        <Icon name={icons.redo_2}/>"Redo"
      </button>
    </div>
  </header>
}
