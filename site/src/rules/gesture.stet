// What pressing and dragging on the grid mean. A gesture only proposes a bar, so there's nothing to
// take back if it's interrupted.
import ./board { Board }
import ./stay { Bunk, Leg, Passenger, Stay }

pub data Cell { bunk: Bunk, leg: Leg }

pub fn Cell.is_in(self, stay: Stay) -> Bool { stay.bunk == @bunk and stay.covers(@leg) }

pub fn occupant(board: Board, cell: Cell) -> Passenger? {
  board.bars.find_where(bar => bar is some(stay) and cell.is_in(stay))
}

// A bar is either stretched from a cell that stays put, or carried whole.
type Grip = stretch(anchor: Cell) | carry(offset: Int)

pub type Gesture {
  pub readonly passenger: Passenger,
  pub readonly stay: Stay,
  grip: Grip,
  at: Cell,
}

// This much of a cell, at each end of a bar, takes hold of just that end.
const handle_width = 0.35

// A press on a bar takes hold of it, and one on an empty cell draws the selected passenger.
// `across` is how far along the cell the press was, from 0 to 1.
pub fn Gesture.new(board: Board, selected: Passenger, at: Cell, across: F64 = 0.5) -> Gesture {
  // Until it's dragged, a press on a bar proposes that very bar.
  claim every passenger, bar in board.bars {
    if bar is some(stay) and stay.bunk == at.bunk and stay.from <= at.leg < stay.to {
      result.passenger == passenger and result.stay == stay
    }
  }

  if occupant(board, at) is some(passenger) and board.bars[passenger] is some(stay) {
    return Gesture { passenger, stay, grip: grip_on(stay, at.leg, across), at }
  }

  Gesture { passenger: selected, stay: tapped(board, selected, at), grip: :stretch(at), at }
}

fn grip_on(stay: Stay, leg: Leg, across: F64) -> Grip {
  last_leg = stay.to - 1
  if leg == stay.from and across < handle_width {
    :stretch(Cell { bunk: stay.bunk, leg: last_leg })
  } else if leg == last_leg and across > 1.0 - handle_width {
    :stretch(Cell { bunk: stay.bunk, leg: stay.from })
  } else {
    :carry(leg - stay.from)
  }
}

// A tap further along a passenger's own row lengthens their bar, so that nobody has to drag.
fn tapped(board: Board, passenger: Passenger, cell: Cell) -> Stay {
  if board.bars[passenger] is some(bar) and bar.bunk == cell.bunk {
    longer = reaching(bar, cell.leg)
    if board.has_room(passenger, longer) { return longer }
  }

  cell.stay()
}

pub fn Cell.stay(self) -> Stay { Stay { bunk: @bunk, from: @leg, to: @leg + 1 } }

fn reaching(stay: Stay, leg: Leg) -> Stay {
  Stay { bunk: stay.bunk, from: min(stay.from, leg), to: max(stay.to, leg + 1) }
}

pub fn Gesture.move_to(edit self, board: Board, cell: Cell) {
  if cell == @at { return }
  @at = cell
  wanted = match @grip {
    :stretch(anchor) => stretched(board, @passenger, anchor, cell.leg)
    :carry(offset) => {
      from = (cell.leg - offset).clamp(0, board.train.legs - @stay.length())
      Stay { bunk: cell.bunk, from, to: from + @stay.length() }
    }
  }

  if board.has_room(@passenger, wanted) { @stay = wanted }
}

// The bar from the anchor toward this leg, which stops short of anyone who's in the way.
fn stretched(board: Board, passenger: Passenger, anchor: Cell, leg: Leg) -> Stay {
  stay = reaching(anchor.stay(), leg)
  if leg == anchor.leg or board.has_room(passenger, stay) { return stay }
  stretched(board, passenger, anchor, if leg > anchor.leg { leg - 1 } else { leg + 1 })
}
