import random
import ./samples { all_stays, lower, small_train, upper }

const blank = Options.anywhere_on(small_train)

test "keeping only one choice strikes out nothing in another list, or for anyone else" {
  var paper = Sheet(small_train)
  paper.keep_only(1, :boarding(2))
  expect paper.notes_on(1) == Options { ..blank, boardings: [2] }
  expect paper.notes_on(0) == blank
}

test "keeping only a choice restores it, and doing so again changes nothing" {
  var paper = Sheet(small_train)
  paper.strike_out(1, [:leaving(4), :leaving(2)])
  paper.keep_only(1, :leaving(2))
  expect paper.notes_on(1).leavings == [2]
  once = copy paper
  paper.keep_only(1, :leaving(2))
  expect paper == once
}

test "notes allow only stays that leave later than they board" {
  var paper = Sheet(small_train)
  paper.keep_only(0, :bunk(upper(1, 2, 4).bunk))
  paper.keep_only(0, :boarding(2))
  paper.strike_out(0, [:leaving(3)])
  expect paper.notes_on(0).stays() == [upper(1, 2, 4)]
  paper.strike_out(0, [:leaving(4)])
  expect paper.notes_on(0).leavings == [1, 2] and paper.notes_on(0).stays() == []
}

test "notes are put away under a bar, come back unchanged, and then are erased with the marks" {
  var paper = Sheet(small_train)
  cell = Cell { bunk: blank.bunks[0], leg: 0 }
  paper.pencil(0, cell, cell)
  for passenger in [0, 1] { paper.strike_out(passenger, [:boarding(0)]) }
  paper.board.draw(0, lower(0, 0, 2))
  paper.keep_only(0, :boarding(0))
  expect paper.board.has_bar(0) and paper.notes_on(0) == blank

  paper.erase(0)
  expect paper.notes_on(0).boardings == [1, 2, 3]
  paper.erase(0)
  expect paper.notes_on(0) == blank and paper.marks == []
  expect paper.notes_on(1).boardings == [1, 2, 3]
}

fn settle(edit paper: Sheet, passenger: Passenger, stay: Stay) {
  for part in parts_of(stay) { paper.keep_only(passenger, part) }
}

test "notes are drawn if they allow one stay, even with choices to spare, but not two or none" {
  var paper = Sheet(small_train)
  for passenger in 0..3 { paper.keep_only(passenger, :bunk(blank.bunks[passenger])) }
  paper.keep_only(0, :boarding(2))
  paper.keep_only(1, :boarding(3))
  paper.keep_only(2, :boarding(2))
  paper.keep_only(2, :leaving(1))
  expect paper.draw_from_notes() == [1]
  expect paper.board.bars == [none, some(lower(0, 3, 4)), none, none]
  expect paper.draw_from_notes() == []
}

test "a bar in the way stays, and only the passenger whom it crowds out is left undrawn" {
  var paper = Sheet(small_train)
  paper.board.draw(3, lower(0, 1, 3))
  settle(edit paper, 0, lower(0, 0, 2))
  settle(edit paper, 1, lower(0, 0, 1))
  expect paper.is_crowded_out(0) and not paper.is_crowded_out(1)
  expect paper.draw_from_notes() == [1]
  expect paper.board.bars == [none, some(lower(0, 0, 1)), none, some(lower(0, 1, 3))]
}

test "where two people's stays clash, the earlier is drawn" {
  var paper = Sheet(small_train)
  settle(edit paper, 2, upper(1, 2, 4))
  settle(edit paper, 1, upper(1, 1, 3))
  settle(edit paper, 0, upper(1, 0, 2))
  expect paper.draw_from_notes() == [0, 2] and paper.is_crowded_out(1)
}

test "drawing from notes matches a model that tries every stay" (seed: u16) {
  stays = all_stays(small_train)
  var rng = random.new(seed), paper = Sheet(small_train)
  for passenger in 0..4 {
    for part in parts_of(stays[rng.below(stays.size)]) {
      if rng.below(5) > 0 { paper.keep_only(passenger, part) }
    }

    if rng.below(4) == 0 { paper.board.draw(passenger, stays[rng.below(stays.size)]) }
  }

  var bars = copy paper.board.bars, drawn = List<Passenger>()
  for passenger in 0..4 {
    struck = paper.strikes.filter(strike => strike.passenger == passenger)
    [only] = stays.filter(stay => not struck.any(strike => parts_of(stay).has(strike.choice)))
      else continue
    if bars[passenger] is none and not bars.any(bar => bar is some(other) and clash(only, other)) {
      bars[passenger] = only
      drawn.push(passenger)
    }
  }

  before = copy paper
  expect paper.draw_from_notes() == drawn and paper.board.bars == bars
  expect paper.marks == before.marks and paper.strikes == before.strikes
}
