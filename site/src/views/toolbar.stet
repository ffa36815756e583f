// The tools, their keys, and the buttons for them that are under the grid.
import icons { Icon }
import widgets/shortcuts { Command }
import widgets/toasts
import ../art/people { Portrait }
import ../focus
import ../game
import ../guiding
import ../pen
import ../rules/sheet { Sheet }
import ../story/names

pub type Tool =
  | hint
  | nudge
  | pencil
  | erase
  | draw_from_notes
  | undo
  | redo
  | clear
  | next_passenger
  | cancel

pub const commands = [
  Command { id: Tool.next_passenger, label: "Next passenger", keys: "n" },
  Command { id: Tool.pencil, label: "Pencil", keys: "p" },
  Command { id: Tool.erase, label: "Erase", keys: "e" },
  Command { id: Tool.draw_from_notes, label: "Draw from notes", keys: "d" },
  Command { id: Tool.nudge, label: "Nudge", keys: "g" },
  Command { id: Tool.hint, label: "Hint", keys: "h" },
  Command { id: Tool.undo, label: "Undo", keys: "mod+z" },
  Command { id: Tool.redo, label: "Redo", keys: "mod+shift+z" },
  Command { id: Tool.cancel, label: "Cancel a drag", keys: "escape" },
]

live erased = {
  var paper = game.written
  paper.erase(pen.selected)
  paper
}

live blank = Sheet(game.current.train())

pub live can_draw_from_notes = {
  var paper = copy game.written
  not paper.draw_from_notes().is_empty()
}

fn draw_from_notes() {
  var paper = copy game.written
  drawn = paper.draw_from_notes().map(passenger => names.person(game.current, passenger))
  focus.rescue_if_disabled()
  game.write(paper)
  toasts.show("Drew {names.listed(drawn, "and")} from your notes.")
}

pub fn use_tool(tool: Tool) {
  if tool == :draw_from_notes and not @can_draw_from_notes { return }
  pen.cancel()
  match tool {
    :hint | :nudge => {
      if tool == :hint { guiding.ask_for_hint() } else { guiding.ask_for_nudge() }
      focus.lend_to_guidance()
    }
    :pencil => pen.toggle_pencil()
    :erase => game.write(@erased)
    :draw_from_notes => draw_from_notes()
    :undo => game.step_back()
    :redo => game.step_forward()
    :clear => game.write(@blank)
    :next_passenger => pen.select((pen.selected + 1) % game.current.cast.size)
    :cancel => {}
  }
}

pub view Toolbar() {
  <div class="toolbar">
    <Roster/>
    <div class="tools">
      <ToolButton tool={:pencil} label="Pencil" aria-pressed={pen.is_pencil}>
        <Icon name={icons.pencil}/>
      </ToolButton>
      <ToolButton
        tool={:erase}
        label="Erase the {game.current.cast[pen.selected].name}"
        disabled={@erased == game.written}
      >
        <Icon name={icons.eraser}/>
      </ToolButton>
      <ToolButton tool={:undo} label="Undo" disabled={not game.history.can_undo()}>
        <Icon name={icons.undo_2}/>
      </ToolButton>
      <ToolButton tool={:redo} label="Redo" disabled={not game.history.can_redo()}>
        <Icon name={icons.redo_2}/>
      </ToolButton>
      <ToolButton tool={:clear} label="Clear the grid" disabled={@blank == game.written}>
        <Icon name={icons.trash}/>
      </ToolButton>
      <button class="nudge" disabled={game.is_solved} on.click={use_tool(:nudge)}>
        <Icon name={icons.footprints}/>"Nudge"
      </button>
      <button class="primary" disabled={game.is_solved} on.click={use_tool(:hint)}>
        <Icon name={icons.lightbulb}/>"Hint"
      </button>
    </div>
  </div>
}

view ToolButton(tool: Tool, label: Str, children: view(), ...button) {
  <button class="icon ghost" aria-label={label} data-tip={label} on.click={use_tool(tool)} ...>
    children()
  </button>
}

// The cards may have scrolled out of sight, so everyone can be picked from here too.
view Roster() {
  <div
    class="roster"
    role="group"
    aria-label="Who to draw"
    style.--passengers={game.current.cast.size}
  >
    for passenger, character in game.current.cast key passenger {
      <button
        class="plain"
        class.drawn={game.written.board.has_bar(passenger)}
        aria-label="Draw the {character.name}"
        aria-pressed={pen.selected == passenger}
        data-tip={character.title}
        on.click={pen.select(passenger)}
      >
        <Portrait character={character}/>
      </button>
    }
  </div>
}
