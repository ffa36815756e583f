import ./samples { board_with, lower, upper }

fn lower_cell(leg: Leg) -> Cell { Cell { bunk: lower(0, 0, 1).bunk, leg } }

// Drags along the first lower bunk, with passenger 1 selected.
fn dragged(bars: [Stay], from: Leg, across: F64, to: Leg) -> (Int, Stay) {
  var gesture = Gesture(board_with(bars), 1, lower_cell(from), across: across)
  gesture.move_to(board_with(bars), lower_cell(to))
  (gesture.passenger, gesture.stay)
}

test "a drag draws in either direction, and stops at someone else's bar" {
  expect dragged([], 1, 0.5, 2) == (1, lower(0, 1, 3))
  expect dragged([], 3, 0.5, 0) == (1, lower(0, 0, 4))
  expect dragged([lower(0, 2, 3)], 0, 0.5, 3) == (1, lower(0, 0, 2))
  expect dragged([lower(0, 0, 1)], 3, 0.5, 0) == (1, lower(0, 1, 4))
}

test "a bar is resized by its ends, and carried by its middle as far as the edge" {
  expect dragged([lower(0, 1, 3)], 1, 0.1, 0) == (0, lower(0, 0, 3))
  expect dragged([lower(0, 1, 3)], 2, 0.9, 1) == (0, lower(0, 1, 2))
  expect dragged([lower(0, 1, 3)], 2, 0.1, 1) == (0, lower(0, 0, 2))
  expect dragged([lower(0, 1, 3)], 1, 0.9, 3) == (0, lower(0, 2, 4))
}

test "a carried bar waits where it last had room" {
  expect dragged([lower(0, 0, 2), lower(0, 3, 4)], 0, 0.9, 2) == (0, lower(0, 0, 2))
}

test "a tap lengthens a bar in its own row, unless someone is between" {
  expect dragged([upper(0, 0, 1), lower(0, 0, 1)], 2, 0.5, 2) == (1, lower(0, 0, 3))
  expect dragged([lower(0, 1, 2), lower(0, 0, 1)], 2, 0.5, 2) == (1, lower(0, 2, 3))
  expect dragged([upper(1, 0, 1), upper(0, 0, 1)], 2, 0.5, 2) == (1, lower(0, 2, 3))
}
