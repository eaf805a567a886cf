import widgets/shortcuts { Command }
import widgets/tooltips
import ./desk
import ./views/award_screen { AwardScreen }
import ./views/masthead { Masthead }

type Shortcut = undo | redo

const commands: List<Command<Shortcut>> = [
  Command { id: :undo, label: "Undo", keys: "mod+z" },
  Command { id: :redo, label: "Redo", keys: "mod+shift+z" },
]

view Page() {
  var listener = shortcuts.Listener()

  fn press(key: KeyEvent) {
    match @listener.press(key, commands) else return {
      :undo => desk.undo()
      :redo => desk.redo()
    }
  }

  <div class="page" on.keydown={press(event)}>
    <Masthead/>
    <main><AwardScreen/></main>
    <tooltips.Tooltips/>
  </div>
}
