// The keys that work anywhere on the page. How to play lists them in this order.
import widgets/shortcuts { Command }
import ./drawing_from_notes
import ./tools { Tool }

pub type Shortcut = tool(Tool) | draw_from_notes

pub const commands: List<Command<Shortcut>> = [
  Command { id: :tool(:next_passenger), label: "Next passenger", keys: "n" },
  Command { id: :tool(:pencil), label: "Pencil", keys: "p" },
  Command { id: :tool(:erase), label: "Erase", keys: "e" },
  Command { id: :draw_from_notes, label: "Draw from notes", keys: "d" },
  Command { id: :tool(:nudge), label: "Nudge", keys: "g" },
  Command { id: :tool(:hint), label: "Hint", keys: "h" },
  Command { id: :tool(:undo), label: "Undo", keys: "mod+z" },
  Command { id: :tool(:redo), label: "Redo", keys: "mod+shift+z" },
  Command { id: :tool(:cancel), label: "Cancel a drag", keys: "escape" },
]

var listener = shortcuts.Listener()

pub fn press(key: KeyEvent) {
  match @listener.press(key, commands) {
    some(:tool(tool)) => tools.use_tool(tool)
    some(:draw_from_notes) => drawing_from_notes.press()
    none => {}
  }
}
