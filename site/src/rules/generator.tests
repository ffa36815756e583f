import ./samples { small_train }

// Finds every answer by trying each stay for each passenger, with none of the deduction's
// reasoning.
fn answers(train: Train, remarks: [Remark], so_far: [Stay]) -> List<List<Stay>> {
  is_whole = so_far.size == train.passengers
  for remark in remarks {
    can_tell = match remark.memory {
      :own(_) => remark.speaker < so_far.size
      :named(_, other) => remark.speaker < so_far.size and other < so_far.size
      :counted(_, _) => is_whole
    }

    if can_tell and not remark.is_true_of(so_far) { return [] }
  }

  if is_whole { return [so_far] }
  var found = List<List<Stay>>()
  for bunk in train.bunks() {
    for to in 1..=train.legs {
      for from in 0..to {
        stay = Stay { bunk, from, to }
        if so_far.any(other => clash(stay, other)) { continue }
        found.append(answers(train, remarks, so_far + [stay]))
      }
    }
  }

  found
}

test "a search of every journey finds the hidden one and no other" {
  var rng = random.new(each(0..40))
  puzzle = invent(small_train, edit rng)
  expect answers(small_train, puzzle.remarks, []) == [puzzle.journey]
}

test "everyone speaks, nobody repeats themselves, and the train is never empty" {
  var rng = random.new(each(0..20))
  puzzle = invent(Train { compartments: 2, tiers: 3, legs: 6, passengers: 7 }, edit rng)
  for passenger in 0..7 {
    expect puzzle.remarks.any(remark => remark.speaker == passenger)
  }

  for remark in puzzle.remarks { expect puzzle.remarks.count(other => other == remark) == 1 }
  for leg in 0..6 {
    expect puzzle.journey.any(stay => stay.from <= leg < stay.to)
  }
}
