// The buttons under the grid: everyone's portrait, and the tools.
import icons { Icon }
import ../art/people { Portrait }
import ../game
import ../pen
import ../tools { Tool, use_tool }

pub view Toolbar() {
  <div class="toolbar">
    <Roster/>
    <div class="tools">
      <ToolButton tool={:pencil} label="Pencil" aria-pressed={pen.is_pencil}>
        <Icon name={icons.pencil}/>
      </ToolButton>
      <ToolButton
        tool={:erase}
        label="Erase the {game.current.cast[pen.selected].name}"
        disabled={not tools.can_erase}
      >
        <Icon name={icons.eraser}/>
      </ToolButton>
      <ToolButton tool={:undo} label="Undo" disabled={not game.history.can_undo()}>
        <Icon name={icons.undo_2}/>
      </ToolButton>
      <ToolButton tool={:redo} label="Redo" disabled={not game.history.can_redo()}>
        <Icon name={icons.redo_2}/>
      </ToolButton>
      <ToolButton tool={:clear} label="Clear the grid" disabled={not tools.can_clear}>
        <Icon name={icons.trash}/>
      </ToolButton>
      <button class="nudge" disabled={game.is_solved} on.click={use_tool(:nudge)}>
        <Icon name={icons.footprints}/>"Nudge"
      </button>
      <button class="primary" disabled={game.is_solved} on.click={use_tool(:hint)}>
        <Icon name={icons.lightbulb}/>"Hint"
      </button>
    </div>
  </div>
}

view ToolButton(tool: Tool, label: Str, children: view(), ...button) {
  <button class="icon ghost" aria-label={label} data-tip={label} on.click={use_tool(tool)} ...>
    children()
  </button>
}

// The cards may have scrolled out of sight, so everyone can be picked from here too.
view Roster() {
  <div
    class="roster"
    role="group"
    aria-label="Who to draw"
    style.--passengers={game.current.cast.size}
  >
    for passenger, character in game.current.cast key passenger {
      <button
        class="plain"
        class.drawn={game.written.board.has_bar(passenger)}
        aria-label="Draw the {character.name}"
        aria-pressed={pen.selected == passenger}
        data-tip={character.title}
        on.click={pen.select(passenger)}
      >
        <Portrait character={character}/>
      </button>
    }
  </div>
}
