import random
import ./generator
import ./samples { board_with, lower, small_journey, small_puzzle }
import ./stay { Train }

test "a hint for the last bar quotes just the remarks that it needs" {
  var board = board_with(small_journey())
  board.erase(2)
  hint = next_hint(small_puzzle(), board) else panic("there's no hint")
  expect hint.goal == Goal { passenger: 2, advice: :draw(small_journey()[2]) }
  expect hint.remarks() == [5, 4]
  expect hint.findings.map(finding => finding.after.leavings) == [[4], [4]]
}

test "a wrong bar is pointed out before anything else" {
  hint = next_hint(small_puzzle(), board_with([lower(0, 1, 3), lower(1, 0, 3)]))
    else panic("there's no hint")
  expect hint.goal == Goal { passenger: 1, advice: :erase(lower(1, 0, 3)) }
  expect hint.remarks().has(3)
}

test "an old hint to erase a bar spares it once it has been put right" {
  hint = next_hint(small_puzzle(), board_with([lower(0, 0, 1)])) else panic("there's no hint")
  var board = board_with(small_journey()[..1])
  hint.follow(edit board)
  expect board == board_with(small_journey()[..1])
}

test "a solved puzzle has no hint" {
  expect next_hint(small_puzzle(), board_with(small_journey())) is none
}

test "hints finish a puzzle from any board, with reasons each time" (
  seed: u16,
  scribbles: List<(u8, Stay)>,
) {
  train = Train { compartments: 2, tiers: 3, legs: 5, passengers: 5 }
  var rng = random.new(seed)
  puzzle = generator.invent(train, edit rng)
  var board = Board(train)
  for (who, stay) in scribbles { board.draw(who % 5, stay) }

  // At worst, each bar has to be erased and then drawn.
  for _ in 0..10 {
    hint = next_hint(puzzle, board) else break
    match hint.goal.advice {
      :draw(_) => expect not hint.findings.is_empty()
      :erase(_) => expect hint.objection is not none
    }

    expect hint.findings.all(finding => finding.after.count() < finding.before.count())
    hint.follow(edit board)
  }

  expect board.solves(puzzle)
}
