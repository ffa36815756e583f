// The guidance that's on show, which is a hint or a nudge. It gives a little more away each time
// that it's asked.
import ./focus
import ./game
import ./pen
import ./rules/hint
import ./rules/nudge { Guidance }
import ./rules/sheet { Sheet }

pub var offered: Guidance? = none
pub var is_explained = false

// The sheet as it was before its latest change.
var last_seen: Sheet? = none

// Guidance stays while the player works on it. It goes once they've done what it says, or taken
// away something that it started from.
task retire_guidance {
  restart on game.written

  if @offered is some(current)
      and @last_seen is some(before)
      and not current.outlasts(before, game.written) {
    dismiss()
  }

  @last_seen = game.written
}

pub fn ask_for_hint() {
  if hint.next_hint(game.current.puzzle, game.written.board) is some(next) { offer(:hint(next)) }
}

pub fn ask_for_nudge() {
  if nudge.next_nudge(game.current.puzzle, game.written) is some(next) { offer(next) }
}

fn offer(next: Guidance) {
  @last_seen = game.written
  game.record_help()
  pen.select(next.passenger())
  @is_explained = @offered == next
  @offered = next
}

pub fn explain() { @is_explained = true }

pub fn follow() {
  current = @offered else return
  game.amend(paper => current.follow(edit paper))
}

pub fn dismiss() {
  focus.give_back()
  @offered = none
}
