// All that the player has written down: bars in ink, and guesses in pencil.
import ./board { Board }
import ./gesture { Cell }
import ./stay { Passenger, Train }

// A mark means "this passenger might have been here". It's only a note, and no rule reads it.
pub data Mark { passenger: Passenger, cell: Cell }

pub data Sheet { board: Board, marks: List<Mark> }

pub fn Sheet.new(train: Train) -> Sheet { Sheet { board: Board(train), marks: [] } }

// Whether the only marks that have come or gone are this passenger's, and weren't put away.
spec fn Sheet.keeps_other_marks(self, before: Sheet, passenger: Passenger) -> Bool {
  every mark: Mark {
    @marks.has(mark) == before.marks.has(mark)
      or (mark.passenger == passenger and not before.board.has_bar(passenger))
  }
}

// Rubs out a passenger's bar, or if they have none, their marks.
pub fn Sheet.erase(edit self, passenger: Passenger) {
  claim @keeps_other_marks(old self, passenger)

  if @board.bars[passenger] is none { @marks.retain(mark => mark.passenger != passenger) }
  @board.erase(passenger)
}

// Marks every cell in the rectangle between two corners, or unmarks them if `from` was marked.
// Does nothing while the passenger's marks are put away.
pub fn Sheet.pencil(edit self, passenger: Passenger, from: Cell, to: Cell) {
  claim @keeps_other_marks(old self, passenger) and @board == old @board

  if @board.has_bar(passenger) { return }
  cells = rectangle(@board.train, from, to)
  was_marked = @marks.has(Mark { passenger, cell: from })
  @marks.retain(mark => mark.passenger != passenger or not cells.has(mark.cell))
  if not was_marked { @marks.append(cells.map(cell => Mark { passenger, cell })) }
}

fn rectangle(train: Train, a: Cell, b: Cell) -> List<Cell> {
  bunks = train.bunks()
  top = bunks.find_where(bunk => bunk == a.bunk or bunk == b.bunk) else return []
  bottom = bunks.find_last_where(bunk => bunk == a.bunk or bunk == b.bunk) else return []
  var cells = List<Cell>()
  for bunk in bunks[top..bottom + 1] {
    for leg in min(a.leg, b.leg)..=max(a.leg, b.leg) { cells.push(Cell { bunk, leg }) }
  }

  cells
}

// A passenger's marks are put away while they have a bar, and come back if it's erased.
pub fn Sheet.marked_in(self, cell: Cell) -> List<Passenger> {
  @marks
    .filter(mark => mark.cell == cell and @board.bars.get(mark.passenger) is some(none))
    .map(mark => mark.passenger)
    .sorted()
}
