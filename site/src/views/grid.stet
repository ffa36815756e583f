// The timetable's cells and bars, and the keys that move among them.
import ../art/people { Portrait }
import ../game
import ../pen
import ../pointer
import ../rules/gesture { Cell }
import ../rules/stay { Passenger, Stay }
import ../story/names

live bunks = game.current.train().bunks()
live legs = game.current.train().legs

pub view Grid() {
  var cursor = (0, 0)

  fn move_cursor(down: Int, right: Int) {
    row = (@cursor.0 + down).clamp(0, @bunks.size - 1)
    leg = (@cursor.1 + right).clamp(0, @legs - 1)
    Window.focus("cell-{row}-{leg}")
  }

  <div
    class="grid"
    role="group"
    style.--selected-color={game.current.cast[pen.selected].color}
    aria-label="Bunks by leg"
    on.pointerdown={pointer.press(event)}
    on.pointermove={pointer.move(event)}
    on.pointerup={pointer.release(event)}
    on.pointercancel={pointer.cancel(event)}
    on.keydown.up.prevent={move_cursor(-1, 0)}
    on.keydown.down.prevent={move_cursor(1, 0)}
    on.keydown.left.prevent={move_cursor(0, -1)}
    on.keydown.right.prevent={move_cursor(0, 1)}
  >
    for row, bunk in @bunks key row {
      for leg in 0..@legs {
        <CellButton
          cell={Cell { bunk, leg }}
          id="cell-{row}-{leg}"
          tabindex={if @cursor == (row, leg) { 0 } else { -1 }}
          on.focus={
            @cursor = (row, leg)
            pen.point_at(Cell { bunk, leg })
          }
        />
      }
    }
    for passenger, bar in pen.shown.board.bars key passenger {
      if bar is some(stay) {
        <Bar passenger={passenger} stay={stay} is_selected={pen.selected == passenger}/>
      }
    }
  </div>
}

view CellButton(cell: Cell, ...button) {
  live marked = pen.shown.marked_in(cell).map(who => game.current.cast[who])
  live contents = match gesture.occupant(pen.shown.board, cell) {
    some(who) => names.person(game.current, who)
    none if @marked.is_empty() => "empty"
    none => "maybe {names.listed(@marked.map(character => "the {character.name}"), "or")}"
  }

  // The grid has already dealt with a pointer's click. One from a key has no count.
  fn tap(event: PointerEvent) {
    if event.click_count > 0 { return }
    pen.press(cell)
    pen.release()
  }

  <button
    class="cell plain"
    class.floor={cell.bunk.tier == 0}
    style.--marks={@marked.size}
    aria-label="{names.stay(game.current, cell.stay())}: {@contents}"
    on.click={tap(event)}
    ...
  >
    for character in @marked {
      <span class="mark" style.--color={character.color}>{character.initial()}</span>
    }
  </button>
}

// The hidden journey, with a line that's `distance` legs along.
pub view SolutionGrid(distance: F64) {
  <div class="grid solution">
    for row, bunk in @bunks key row {
      for leg in 0..@legs { <div class="cell" class.floor={bunk.tier == 0}></div> }
    }
    for passenger, stay in game.current.puzzle.journey key passenger {
      <Bar passenger={passenger} stay={stay}/>
    }
    <div class="playhead" style.left="{distance / F64(@legs) * 100.0}%"></div>
  </div>
}

view Bar(passenger: Passenger, stay: Stay, is_selected: Bool = false) {
  character = game.current.cast.get(passenger) else return
  row = @bunks.find(stay.bunk) else return

  <div
    class="bar"
    class.selected={is_selected}
    role="img"
    aria-label="{character.title}: {names.stay(game.current, stay)}"
    data-passenger={character.name}
    style.--color={character.color}
    style.--row={row}
    style.--from={stay.from}
    style.--length={stay.length()}
  >
    <Portrait character={character}/>
    <span>{character.title}</span>
  </div>
}
