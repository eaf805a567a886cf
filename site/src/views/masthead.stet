import icons { Icon }
import ../desk
import ../example { example }
import ./tender_menu { TenderMenu }

pub view Masthead() {
  <header class="masthead">
    <hgroup>
      <p>
        "Contract Lot Awards" if desk.tender == example().tender { " · A made-up example" }
      </p>
      <h1>{desk.tender.title}</h1>
    </hgroup>
    <div class="row no-print">
      <button class="ghost" disabled={not desk.can_undo} on.click={desk.undo()}>
        <Icon name={icons.undo_2}/>"Undo"
      </button>
      <button class="ghost" disabled={not desk.can_redo} on.click={desk.redo()}>
        <Icon name={icons.redo_2}/>"Redo"
      </button>
      <TenderMenu/>
    </div>
  </header>
  if desk.is_unreadable {
    <p class="alert danger" role="alert">
      "The tender saved in this browser couldn't be read, so the example is shown instead."
    </p>
  }
}
