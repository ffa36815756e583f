import random
import ./generator
import ./samples { board_with, lower, small_journey, small_puzzle, small_train }

fn advised(paper: Sheet) -> (Passenger, Advice) {
  some(:nudge(found)) = next_nudge(small_puzzle(), paper) else panic("there's no nudge")
  (found.passenger, found.advice)
}

test "a wrong bar comes before a wrong strike, that before an only stay, and that before a step" {
  var paper = Sheet(small_train)
  expect advised(paper).1 is :note(_)
  for passenger in [3, 1] {
    for part in parts_of(small_journey()[passenger]) { paper.keep_only(passenger, part) }
    expect advised(paper) == (passenger, :draw(small_journey()[passenger]))
  }

  // Each of these is earlier than the last, by card or by list.
  for passenger in [3, 2] {
    for part in parts_of(small_journey()[passenger]).reversed() {
      paper.strike_out(passenger, [part])
      expect advised(paper) == (passenger, :restore(part.topic()))
    }
  }

  paper.board.draw(0, lower(0, 0, 1))
  expect next_nudge(small_puzzle(), paper)
    == hint.next_hint(small_puzzle(), paper.board).map(whole => Guidance.hint(whole))
}

test "a solved puzzle has no nudge, whatever notes are put away" {
  var paper = Sheet(small_train)
  paper.strike_out(0, parts_of(small_journey()[0]))
  paper.board = board_with(small_journey())
  expect next_nudge(small_puzzle(), paper) is none
}

test "nudges finish a puzzle from any bars and notes" (
  seed: u16,
  strikes: List<(u8, Choice)>,
  bars: List<(u8, Stay)>,
) {
  train = Train { compartments: 2, tiers: 3, legs: 5, passengers: 5 }
  var rng = random.new(seed), paper = Sheet(train)
  puzzle = generator.invent(train, edit rng)
  for (who, struck) in strikes { paper.strike_out(who % 5, [struck]) }
  for (who, stay) in bars { paper.board.draw(who % 5, stay) }

  // At worst each passenger has a bar to erase, 3 lists to restore, 13 strikes and a bar to draw.
  for _ in 0..5 * 18 {
    offered = next_nudge(puzzle, paper) else break
    offered.follow(edit paper)
  }

  expect paper.board.solves(puzzle)
}
