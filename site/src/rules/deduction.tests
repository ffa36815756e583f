import ./samples { lower, small_train, upper }

test "two people overhead means a lower bunk" {
  remarks = [Remark { speaker: 0, memory: :counted(:overhead, 2) }]
  step = Step { passenger: 0, remark: 0 }
  var working = blank_working(small_train)
  expect step.apply(remarks, edit working)
  expect working[0].bunks.map(bunk => bunk.tier) == [0, 0]
  expect not step.apply(remarks, edit working)
}

test "someone who is settled pushes a second passenger to the rest of the bunk" {
  var working = blank_working(small_train)
  working[0] = Options.only(upper(0, 0, 3))
  working[1].bunks = [upper(0, 0, 3).bunk]
  deduce([], edit working)
  expect working[1].stay_if_one_choice_each() == upper(0, 3, 4)
}

test "a compartment that someone had alone is crossed out for everyone else" {
  var working = blank_working(small_train)
  working[3] = Options.only(lower(1, 0, 4))
  deduce([Remark { speaker: 3, memory: :counted(:roommate, 0) }], edit working)
  expect working[0].bunks.map(bunk => bunk.compartment) == [0, 0]
}
