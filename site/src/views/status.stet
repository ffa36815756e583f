// A line that says how things stand, and what to do next.
import ../game
import ../pen
import ../story/names
import ./solution { NextCrossing }

live broken =
  game.current.puzzle.remarks.count(remark => game.written.board.verdict(remark) == :broken)

live message = {
  drawn = game.written.board.drawn_count()
  tally = "{drawn} of {game.current.cast.size} drawn"
  who = names.person(game.current, pen.selected)
  if game.is_solved {
    if game.book.entry(game.ticket).had_help {
      "Solved. The berth list is whole again."
    } else {
      "★ Solved unaided. The berth list is whole again."
    }
  } else if pen.is_pencil and game.written.board.has_bar(pen.selected) {
    "Pencil: {who} has a bar. Erase it first, or pick someone else."
  } else if pen.is_pencil {
    "Pencil: mark the cells where {who} might have been."
  } else if drawn == 0 {
    "Pick a passenger, then drag along a bunk’s row, from where they boarded to where they left."
  } else if @broken > 0 {
    "{tally}, but your bars contradict {names.amount(@broken, "remark", "remarks")}."
  } else {
    "{tally}. Pick another passenger."
  }
}

pub view Status() {
  <div class="standing" class.solved={game.is_solved}>
    <p role="status">{@message}</p>
    if game.is_solved { <NextCrossing/> }
  </div>
}
