// Follows a mouse or a finger on the grid, and tells the pen which cells it presses and crosses.
import browser
import ./game
import ./layout
import ./pen
import ./rules/gesture { Cell }

// A press is a click until it has gone this many pixels from where it went down.
const least_drag = 8.0

// Only the latest pointer to go down can draw, so a second finger can't pull at the first's bar.
var latest: Int? = none

// Where in the window that pointer went down, or none once it has made a drag.
var clicked_at: (F64, F64)? = none

live bunks = game.current.train().bunks()
live legs = game.current.train().legs

// How many legs along the grid the pointer is.
fn distance(event: PointerEvent) -> F64 { event.x / event.width * F64(@legs) }

// A pointer that has left the grid counts as being in the nearest cell.
fn cell_under(event: PointerEvent) -> Cell {
  row = (event.y / event.height * F64(@bunks.size)).floor().to_int_clamped(0, @bunks.size - 1)
  Cell { bunk: @bunks[row], leg: distance(event).floor().to_int_clamped(0, @legs - 1) }
}

fn is_still_a_click(event: PointerEvent) -> Bool {
  @clicked_at is some((x, y)) and (event.client_x - x).hypot(event.client_y - y) < least_drag
}

pub fn press(event: PointerEvent) {
  if event.button != 0 { return }
  layout.hold_grid()
  (@latest, @clicked_at) = (event.id, (event.client_x, event.client_y))
  cell = cell_under(event)
  pen.press(cell, across: distance(event) - F64(cell.leg))
}

pub fn move(event: PointerEvent) {
  if @latest == event.id and pen.is_down {
    if is_still_a_click(event) { return }
    @clicked_at = none
    pen.drag_to(cell_under(event))
  }

  pen.point_at(cell_under(event))
}

pub fn release(event: PointerEvent) {
  if @latest == event.id { pen.release() }
}

pub fn cancel(event: PointerEvent) {
  if @latest == event.id { pen.cancel() }
}

// A release is never reported if a menu opens first, and a stroke keeps the grid from scrolling.
task drop_abandoned_stroke {
  run while pen.is_down

  window.on_pointermove(moved => {
    if @latest == moved.pointer_id and moved.buttons == 0 { pen.cancel() }
  })
}
