import ./samples { lower, small_journey }

// Every speaker and other passenger in the sample journey who have this link.
fn pairs(link: Link) -> List<(Int, Int)> {
  var found = List<(Int, Int)>()
  for speaker in 0..4 {
    for other in 0..4 {
      remark = Remark { speaker, memory: :named(link, other) }
      if other != speaker and remark.is_true_of(small_journey()) { found.push((speaker, other)) }
    }
  }

  found
}

test "each link holds between just the people that it should" {
  expect pairs(:overhead) == [(0, 1), (0, 2)]
  expect pairs(:underneath) == [(1, 0), (2, 0)]
  expect pairs(:roommate) == [(0, 1), (0, 2), (1, 0), (2, 0)]
  expect pairs(:neighbor) == [(0, 3), (3, 0)]
  expect pairs(:warmed_bunk) == [(2, 1)]
  expect pairs(:had_bunk_earlier) == [(2, 1)]
  expect pairs(:left_as_i_boarded) == [(2, 1)]
  expect pairs(:boarded_with) == [(1, 3), (3, 1)]
  expect pairs(:left_with) == [(2, 3), (3, 2)]
  expect pairs(:never_met) == [(1, 2), (2, 1)]
  expect pairs(:outlasted) == [(0, 3)]
}

test "a bunk that stood empty for a leg is no longer warm" {
  expect Link.had_bunk_earlier.holds(lower(0, 2, 3), lower(0, 0, 1))
  expect not Link.warmed_bunk.holds(lower(0, 2, 3), lower(0, 0, 1))
}

test "overhead and through the wall reach only the very next bunk" {
  corner = Bunk { compartment: 0, tier: 0 }
  expect not Place.above.holds(corner, Bunk { compartment: 0, tier: 2 })
  expect not Place.below.holds(Bunk { compartment: 0, tier: 2 }, corner)
  expect not Place.through_wall.holds(corner, Bunk { compartment: 2, tier: 0 })
}

test "a count is exact, and leaves out the speaker" {
  people = each(0..4)
  for link in [Link.overhead, :roommate] {
    remark = Remark { speaker: 0, memory: :counted(link, people) }
    expect remark.is_true_of(small_journey()) == (people == 2)
  }
}

test "details describe the speaker's own stay" {
  stay = lower(1, 1, 3)
  for detail in [
    Detail.boarded_at(1), :left_at(3), :rode(2), :on_tier(0), :in_compartment(1), :saw(2),
    :missed(3),
  ] {
    expect detail.holds(stay)
  }

  for detail in [
    Detail.boarded_at(3), :left_at(2), :rode(3), :on_tier(1), :in_compartment(0), :saw(3),
    :missed(1),
  ] {
    expect not detail.holds(stay)
  }
}
