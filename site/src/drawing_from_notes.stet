// What Draw from notes does, whether by its button in the notes or by its key.
import widgets/toasts
import ./focus
import ./game
import ./pen
import ./rules/stay { Passenger }
import ./story/names

pub live is_possible = game.would_change(paper => { _ = paper.draw_from_notes() })

// With nobody to draw it does nothing at all, so a stroke that's under way goes on.
pub fn press() {
  if not @is_possible { return }
  pen.cancel()
  focus.rescue_if_disabled()
  var drawn = List<Passenger>()
  game.amend(paper => drawn = paper.draw_from_notes())
  people = drawn.map(passenger => names.person(game.current, passenger))
  toasts.show("Drew {names.listed(people, "and")} from your notes.")
}
