// What the tools under the grid do, whether by their buttons or by their keys.
import ./focus
import ./game
import ./guiding
import ./pen
import ./rules/sheet { Sheet }

pub type Tool = hint | nudge | pencil | erase | undo | redo | clear | next_passenger | cancel

live blank = Sheet(game.current.train())

pub live can_erase = game.would_change(paper => paper.erase(pen.selected))
pub live can_clear = game.written != @blank

// Every tool first drops any stroke that's under way.
pub fn use_tool(tool: Tool) {
  pen.cancel()
  match tool {
    :hint | :nudge => {
      if tool == :hint { guiding.ask_for_hint() } else { guiding.ask_for_nudge() }
      focus.lend_to_guidance()
    }
    :pencil => pen.toggle_pencil()
    :erase => game.amend(paper => paper.erase(pen.selected))
    :undo => game.step_back()
    :redo => game.step_forward()
    :clear => game.write(@blank)
    :next_passenger => pen.select((pen.selected + 1) % game.current.cast.size)
    :cancel => {}
  }
}
