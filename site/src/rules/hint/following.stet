// Doing what a hint says, and telling when it has been done or no longer applies.
part of hint

// The player may have drawn more since the hint was given. Any bar that's now in the way of the
// right one has to be wrong, so it goes. A wrong bar that they've since moved is left alone.
pub fn Hint.follow(self, edit board: Board) {
  // The advised bar is drawn, whatever was in its way, or it's erased.
  claim match @goal.advice {
    :draw(stay) => if (old board).train.fits(stay) { board.bars[@goal.passenger] == stay }
    :erase(stay) => if (old board).bars[@goal.passenger] == stay {
      board.bars[@goal.passenger] is none
    }
  }

  // Good advice never costs the player a true bar, however the board has changed since.
  claim every stays: List<Stay> {
    if board.train.is_journey(stays) and @goal.is_true_of(stays) {
      every passenger, stay in stays {
        if (old board).bars[passenger] == stay { board.bars[passenger] == stay }
      }
    }
  }

  // Nobody else's bar is lost unless it's in the way.
  claim every other, bar in old board.bars {
    if other != @goal.passenger and board.bars[other] != bar {
      bar is some(theirs) and @goal.advice is :draw(stay) and clash(theirs, stay)
    }
  }

  if @is_followed(board) { return }
  board.erase(@goal.passenger)
  if @goal.advice is :draw(stay) { board.draw_over(@goal.passenger, stay) }
}

// Whether the hint can stay on show beside this board.
pub fn Hint.applies_to(self, board: Board) -> Bool {
  not @is_followed(board) and every passenger, bar in @given.bars {
    bar is none or board.bars.get(passenger) == some(bar)
  }
}

fn Hint.is_followed(self, board: Board) -> Bool {
  match @goal.advice {
    :draw(stay) => board.bars[@goal.passenger] == stay
    :erase(stay) => board.bars[@goal.passenger] != stay
  }
}
