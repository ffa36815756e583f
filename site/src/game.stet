// The crossing that's open, and what the player has done with it.
import ./rules/board { Board }
import ./rules/gesture { Cell, Gesture }
import ./rules/stay { Passenger }
import ./story/crossing { Crossing, Ticket }

pub live current = Crossing(Ticket { service: :local, number: 1 })

pub var selected: Passenger = 0
pub var drawn = Board(@current.train())
var held: Gesture? = none

// The board as it would be if the player let go now.
pub live shown = with_gesture(@drawn, @held)

fn with_gesture(take board: Board, gesture: Gesture?) -> Board {
  if gesture is some(proposed) { board.draw(proposed.passenger, proposed.stay) }
  board
}

pub fn select(passenger: Passenger) { @selected = passenger }

pub fn press(cell: Cell, across: F64 = 0.5) {
  started = Gesture(@drawn, @selected, cell, across: across)
  @selected = started.passenger
  @held = started
}

pub fn drag_to(cell: Cell) {
  if edit @held is some(moving) { moving.move_to(@drawn, cell) }
}

pub fn release() {
  @drawn = @shown
  @held = none
}

pub fn cancel_gesture() { @held = none }
