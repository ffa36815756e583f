// The hint that's on show. It gives a little more away each time that it's asked.
import ./focus
import ./game
import ./pen
import ./rules/hint { Hint }

pub var offered: Hint? = none
pub var is_explained = false

// A hint stays while the player works on it. It goes once they've done what it says, or taken away
// a bar that it started from.
task retire_hint {
  run while @offered is some(current) and not current.applies_to(game.written.board)

  dismiss()
}

pub fn ask() {
  next = hint.next_hint(game.current.puzzle, game.written.board) else return
  game.note_help()
  pen.select(next.goal.passenger)
  @is_explained = @offered == next
  @offered = next
}

pub fn explain() { @is_explained = true }

pub fn follow() {
  current = @offered else return
  var paper = copy game.written
  current.follow(edit paper.board)
  game.write(paper)
}

pub fn dismiss() {
  focus.give_back()
  @offered = none
}
