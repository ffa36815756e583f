import ./remark { Memory }
import ./samples { board_with, lower, small_journey, small_puzzle, upper }

test "drawing someone again replaces their bar" {
  var board = board_with([lower(0, 0, 2)])
  board.draw(0, lower(0, 1, 4))
  expect board.bars == [some(lower(0, 1, 4)), none, none, none]
}

test "a bar isn't drawn over someone else's, or off the train" {
  board = board_with([lower(0, 0, 2), lower(0, 1, 3), lower(2, 0, 1), upper(0, 3, 5)])
  expect board.drawn_count() == 1
}

test "only the whole hidden journey solves the puzzle" {
  expect board_with(small_journey()).solves(small_puzzle())
  expect not board_with(small_journey()[..3]).solves(small_puzzle())
  expect not board_with(small_journey().reversed()).solves(small_puzzle())
}

test "a count is kept once everyone is drawn, and broken as soon as it's out of reach" {
  two_overhead = Remark { speaker: 0, memory: :counted(:overhead, 2) }
  expect board_with([]).verdict(two_overhead) == :open
  expect board_with(small_journey()[..3]).verdict(two_overhead) == :open
  expect board_with(small_journey()).verdict(two_overhead) == :kept
  expect board_with([upper(0, 0, 4)]).verdict(two_overhead) == :broken
}

test "a remark about two people waits for both of them" {
  warm_bunk = Remark { speaker: 1, memory: :named(:warmed_bunk, 0) }
  expect board_with([lower(0, 0, 2)]).verdict(warm_bunk) == :open
  expect board_with([lower(0, 0, 2), lower(0, 2, 3)]).verdict(warm_bunk) == :kept
  expect board_with([lower(0, 0, 2), lower(0, 3, 4)]).verdict(warm_bunk) == :broken
}

test "a full board leaves no remark undecided" (
  moves: List<(u8, Stay)>,
  speaker: u8,
  memory: Memory,
) {
  var board = board_with(small_journey())
  for (who, stay) in moves { board.draw(who % 4, stay) }
  expect board.verdict(Remark { speaker: speaker % 4, memory }) != :open
}
