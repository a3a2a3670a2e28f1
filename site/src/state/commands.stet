// What the keyboard can do from anywhere on the page.
import widgets/shortcuts
import ./drag
import ./selection
import ./store

pub table Command | label: Str                          | keys: Str {
  undo            | "Undo"                              | "mod+z"
  redo            | "Redo"                              | "mod+shift+z"
  let_go          | "Cancel a drag, or close the visit" | "escape"
}

// While a bar is held, the plan mustn't change under it.
pub live available = Command.all
  .filter(command => command == :let_go or not drag.is_active)
  .map(command => shortcuts.Command { id: command, label: command.label, keys: command.keys })

pub fn run(command: Command) {
  match command {
    :undo => store.undo()
    :redo => store.redo()
    :let_go => if drag.is_active { drag.cancel() } else { selection.clear() }
  }
}
