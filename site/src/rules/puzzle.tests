import ./samples { small_journey, small_remarks, small_train }

test "true remarks that settle the journey make a puzzle" {
  puzzle = Puzzle.checked(small_train, small_remarks(), small_journey())
  expect puzzle?.journey == small_journey()
}

test "a false remark is refused" {
  remarks = small_remarks() + [Remark { speaker: 0, memory: :own(:rode(3)) }]
  expect Puzzle.checked(small_train, remarks, small_journey()) is none
}

test "remarks that leave one end of one bar open are refused" {
  remarks = small_remarks().filter(remark => remark.memory != :own(:left_at(4)))
  expect Puzzle.checked(small_train, remarks, small_journey()) is none
}
