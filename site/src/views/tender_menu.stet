// Naming the tender, starting another, and keeping one in a file.
import browser
import icons { Icon }
import json
import uploads
import widgets/dialog
import widgets/menus
import widgets/toasts
import ../desk
import ../entry/overlap { first_excess }
import ../entry/saved_file { open_dossier }
import ../entry/typed
import ../example { example }
import ../rules/dossier { Dossier }
import ../rules/money { Currency }
import ../rules/tender { Tender }
import ./form_dialog { FormDialog, editor }
import ./screens

pub view TenderMenu() {
  var is_naming = false

  <uploads.FileButton
    class="ghost"
    accept=".json"
    multiple={false}
    on.files={for file in value { open_file(file) }}
  >
    <Icon name={icons.folder_open}/>
    "Open"
  </uploads.FileButton>
  <menus.Menu>
    view label() { "Tender" <Icon name={icons.chevron_down}/> }
    <menus.MenuItem on.click={@is_naming = true}>"Title and currency…"</menus.MenuItem>
    <menus.MenuItem on.click={save_file()}>"Save to a file"</menus.MenuItem>
    <menus.MenuItem on.click={switch_to(Dossier(Tender {}))}>"Start a new tender"</menus.MenuItem>
    <menus.MenuItem on.click={switch_to(example())}>"Load the example"</menus.MenuItem>
  </menus.Menu>
  if @is_naming { <TitleDialog on.close={@is_naming = false}/> }
}

fn save_file() {
  Files.download(File([json.encode(desk.dossier)], "{desk.tender.title}.json"))
  if first_excess(desk.tender) is some(excess) {
    toasts.show(
      "The file was saved, but this page won't open it. {excess}",
      kind: :error,
      duration: 15s,
    )
  }
}

action open_file(file: File) {
  queue if running

  text = await Files.read_text(file) else ""
  opened = open_dossier(text) catch refused {
    toasts.show(refused.message, kind: :error, duration: 15s)
    return
  }

  switch_to(opened)
}

// Undo doesn't outlast a reload, so this asks before it puts away anything of the buyer's own.
action switch_to(next: Dossier) {
  skip if running

  if desk.dossier != example() and desk.tender != Tender {} {
    advice = if first_excess(desk.tender) is some(excess) {
      "A file of this one won't open again. {excess}"
    } else {
      "To keep this one, save it to a file first."
    }

    is_sure = await dialog.confirm(
      "Replace “{desk.tender.title}”?",
      detail: "This browser keeps one tender at a time. {advice}",
      accept: "Replace",
      is_destructive: true,
    )
    if not is_sure { return }
  }

  desk.replace_dossier(next)
  screens.show(if next.tender.lots.is_empty() { :bids } else { :award })
}

view TitleDialog(on.close) {
  live editing = editor(on.done: on.close())
  var title: Text = desk.tender.title
  var currency = desk.currency

  fn save() {
    @editing.apply(it => {
      it.title = typed.words(@title, "Give the tender a title.")
      it.currency = @currency
    })
  }

  <FormDialog title="Title and currency" editing={@editing} on.save={save()}>
    <label>"Title" <input value={edit @title}/></label>
    <label>
      "Currency"
      <select aria-label="Currency" value={edit @currency}>
        for choice in Currency.all { <option value={choice.name}>{choice.label}</option> }
      </select>
      <small>"This changes the symbol. No amount is converted."</small>
    </label>
  </FormDialog>
}
