import ../rules/samples { lower, small_puzzle }
import ./sample_crossing { small_crossing }

test "the train stands at each station, and ends at the last" {
  expect Frame.at(8000 + 3000).distance() == 1.0
  expect Frame.at(8000 + 3500 + 2250).distance() == 1.5
  expect Frame.at(length_ms(small_puzzle().train)) == Frame { station: 4, stop: 1.0, run: 0.0 }
}

test "someone is off the train before the next person climbs toward their bunk" {
  for ms in 0..32_000 by 50 {
    frame = Frame.at(ms)
    (first, second) = (frame.how_far_aboard(lower(0, 0, 2)), frame.how_far_aboard(lower(0, 2, 3)))
    expect first == 0.0 or second == 0.0
    if frame.is_moving() {
      expect (first == 1.0) == (frame.station < 2) and (second == 1.0) == (frame.station == 2)
    }
  }
}

test "each station's comings and goings are announced" {
  expect announcement(small_crossing(), 0) == "Arden! The judge and the violinist board."
  expect announcement(small_crossing(), 2) == "Corvo! The judge gets off. The nurse boards."
}

test "only people who are aboard speak, and never the same words twice" {
  puzzle = small_puzzle()
  for leg, line in narration(puzzle) {
    expect line is some(remark) and puzzle.journey[remark.speaker].covers(leg)
    expect narration(puzzle).count(other => other == line) == 1
  }
}
