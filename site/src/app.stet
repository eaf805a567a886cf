import widgets/dialog
import widgets/shortcuts { Command }
import widgets/tabs
import widgets/toasts
import widgets/tooltips
import ./desk
import ./views/award_screen { AwardScreen }
import ./views/bids_screen { BidsScreen }
import ./views/masthead { Masthead }
import ./views/notes_screen { NotesScreen }
import ./views/screens { Screen }
import ./views/terms_screen { TermsScreen }

type Shortcut = undo | redo

const commands: List<Command<Shortcut>> = [
  Command { id: :undo, label: "Undo", keys: "mod+z" },
  Command { id: :redo, label: "Redo", keys: "mod+shift+z" },
]

view Page() {
  var listener = shortcuts.Listener()

  fn press(key: KeyEvent) {
    match @listener.press(key, commands) else return {
      :undo => desk.undo()
      :redo => desk.redo()
    }
  }

  <div class="page" on.keydown={press(event)}>
    <Masthead/>
    <main>
      <tabs.Tabs
        id="screens"
        class="no-print"
        aria-label="Screens"
        items={Screen.all}
        selected={screens.current}
        on.select={screens.show(value)}
      >
        view label(screen) { {screen.label} }
      </tabs.Tabs>
      <tabs.Panel id="screens">
        match screens.current {
          :bids => <BidsScreen/>
          :terms => <TermsScreen/>
          :award | :notes if desk.tender.lots.is_empty() => <NoLots/>
          :award => <AwardScreen/>
          :notes => <NotesScreen/>
        }
      </tabs.Panel>
    </main>
    <dialog.ConfirmDialog/>
    <toasts.ToastList/>
    <tooltips.Tooltips/>
  </div>
}

view NoLots() {
  <div class="empty">
    <h2>"There's nothing to award yet"</h2>
    <p>"Begin with the lots, the bidders and their prices."</p>
    <button class="primary" on.click={screens.show(:bids)}>"Enter the bids"</button>
  </div>
}
