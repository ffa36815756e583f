import ../rules/deduction { Step }
import ../rules/options { Options }
import ../rules/samples { small_train }
import ./sample_crossing { small_crossing }

fn rows(numbers: [Int]) -> Text {
  which_bunks(small_crossing(), numbers.map(row => small_train.bunks()[row]))
}

test "bunks are described in the shortest exact way" {
  expect rows([3, 1]) == "had one of the lower bunks"
  expect rows([2, 3]) == "was in compartment 2"
  expect rows([0, 1, 3]) == "wasn’t in upper 2"
  expect rows([3, 0]) == "was in upper 1 or lower 2"
  expect rows([1]) == "was in lower 1"
}

test "only an unbroken run of stations is given as a range" {
  expect which_stations(small_crossing(), [4, 1, 2, 3]) == "somewhere from Brume to Elsk"
  expect which_stations(small_crossing(), [0, 1, 2, 4]) == "at Arden, Brume, Corvo or Elsk"
}

test "a conclusion leaves out what didn't change" {
  before = Options.anywhere_on(small_train)
  after = Options { ..before, boardings: [2], leavings: [3, 4] }
  finding = Finding {
    step: Step { passenger: 1, remark: none },
    before,
    after,
    needs_free_bunk: true,
  }

  expect conclusion(small_crossing(), finding)
    == "So, given who’s in the way, the judge boarded at Corvo and left at Dorn or Elsk."
}
