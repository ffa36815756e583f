import ./samples { lower, small_train, upper }

const blank = Options.anywhere_on(small_train)

test "keeping only one choice strikes out nothing in another list, or for anyone else" {
  var paper = Sheet(small_train)
  paper.keep_only(1, :boarding(2))
  expect paper.notes_on(1) == Options { ..blank, boardings: [2] }
  expect paper.notes_on(0) == blank
}

test "keeping only a choice restores it, and doing so again changes nothing" {
  var paper = Sheet(small_train)
  paper.strike_out(1, [:leaving(4), :leaving(2)])
  paper.keep_only(1, :leaving(2))
  expect paper.notes_on(1).leavings == [2]
  once = copy paper
  paper.keep_only(1, :leaving(2))
  expect paper == once
}

test "notes allow only stays that leave later than they board" {
  var paper = Sheet(small_train)
  paper.keep_only(0, :bunk(upper(1, 2, 4).bunk))
  paper.keep_only(0, :boarding(2))
  paper.strike_out(0, [:leaving(3)])
  expect paper.notes_on(0).stays() == [upper(1, 2, 4)]
  paper.strike_out(0, [:leaving(4)])
  expect paper.notes_on(0).leavings == [1, 2] and paper.notes_on(0).stays() == []
}

test "notes are put away under a bar, come back unchanged, and then are erased with the marks" {
  var paper = Sheet(small_train)
  cell = Cell { bunk: blank.bunks[0], leg: 0 }
  paper.pencil(0, cell, cell)
  for passenger in [0, 1] { paper.strike_out(passenger, [:boarding(0)]) }
  paper.board.draw(0, lower(0, 0, 2))
  paper.keep_only(0, :boarding(0))
  expect paper.board.has_bar(0) and paper.notes_on(0) == blank

  paper.erase(0)
  expect paper.notes_on(0).boardings == [1, 2, 3]
  paper.erase(0)
  expect paper.notes_on(0) == blank and paper.marks == []
  expect paper.notes_on(1).boardings == [1, 2, 3]
}
