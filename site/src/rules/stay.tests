import ./samples { lower, small_journey, small_train, upper }

test "a bunk can change hands at a station, but can't be shared for a leg" {
  expect not clash(lower(0, 0, 2), lower(0, 2, 4))
  expect clash(lower(0, 0, 3), lower(0, 2, 4))
  expect not clash(lower(0, 0, 3), upper(0, 0, 3))
}

test "the rows go down each compartment in turn" {
  expect small_train.bunks().map(bunk => (bunk.compartment, bunk.tier))
    == [(0, 1), (0, 0), (1, 1), (1, 0)]
}

test "a journey has everyone on the train, in a bunk of their own" {
  expect small_train.is_journey(small_journey())
  expect not small_train.is_journey(small_journey()[1..])
  for misfit in [lower(2, 1, 3), lower(0, 1, 5), upper(0, 1, 2)] {
    var stays = small_journey()
    stays[0] = misfit
    expect not small_train.is_journey(stays)
  }
}
