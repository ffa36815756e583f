// Who the player is drawing, with what, and the stroke that they're in the middle of.
import ./game
import ./rules/gesture { Cell, Gesture }
import ./rules/sheet { Sheet }
import ./rules/stay { Leg, Passenger }

type Stroke = ink(Gesture) | pencil(passenger: Passenger, from: Cell, to: Cell)

pub var selected: Passenger = 0
pub var is_pencil = false

// The leg that the pointer or the focus was last on.
pub var leg: Leg = 0

var held: Stroke? = none
pub live is_down = @held is not none

// The sheet as it would be if the player let go now.
pub live shown = with_stroke(game.written, @held)

fn with_stroke(take paper: Sheet, stroke: Stroke?) -> Sheet {
  match stroke {
    some(:ink(proposed)) => paper.board.draw(proposed.passenger, proposed.stay)
    some(:pencil(passenger, from, to)) => paper.pencil(passenger, from, to)
    none => {}
  }

  paper
}

pub fn reset() { (@selected, @is_pencil, @leg, @held) = (0, false, 0, none) }

pub fn select(passenger: Passenger) { @selected = passenger }

pub fn toggle_pencil() { @is_pencil = not @is_pencil }

pub fn press(cell: Cell, across: F64 = 0.5) {
  point_at(cell)
  if @is_pencil and gesture.occupant(game.written.board, cell) is none {
    @held = :pencil(@selected, cell, cell)
  } else {
    started = Gesture(game.written.board, @selected, cell, across: across)
    @selected = started.passenger
    @held = :ink(started)
  }
}

pub fn point_at(cell: Cell) { @leg = cell.leg }

pub fn drag_to(cell: Cell) {
  match edit @held {
    some(:ink(moving)) => moving.move_to(game.written.board, cell)
    some(:pencil(_, _, to)) => to = cell
    none => {}
  }
}

pub fn release() {
  game.write(@shown)
  @held = none
}

pub fn cancel() { @held = none }
