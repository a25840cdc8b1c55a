// The keys that work anywhere on the page.
import widgets/shortcuts
import ./fingers { Tool }
import ./kitchen
import ./piano

type Command = choose(Tool) | undo | redo

const commands: List<shortcuts.Command<Command>> = [
  shortcuts.Command { id: Command.choose(:pull), label: "Pull", keys: "1" },
  shortcuts.Command { id: Command.choose(:fold), label: "Fold", keys: "2" },
  shortcuts.Command { id: Command.choose(:touch), label: "Touch", keys: "3" },
  shortcuts.Command { id: Command.choose(:loop), label: "Loop", keys: "4" },
  shortcuts.Command { id: Command.undo, label: "Undo", keys: "mod+z" },
  shortcuts.Command { id: Command.redo, label: "Redo", keys: "mod+shift+z" },
]

var listener = shortcuts.Listener()

pub fn press(event: KeyEvent) {
  if event.key == "Escape" { fingers.drop_strokes() }
  match @listener.press(event, commands) {
    some(:choose(tool)) => fingers.choose(tool)
    some(:undo) => kitchen.undo_change()
    some(:redo) => kitchen.redo_change()
    none => piano.play_key(event)
  }
}
