import ./volunteers { Volunteer, play_out }

// In how many of twenty seasons this way of playing comes to this ending.
fn seasons_ending(volunteer: Volunteer, ending: Ending) -> Int {
  List
    .filled_by(20, seed => ending_of(season.replay(seed, play_out(volunteer, seed))))
    .count(found => found == ending)
}

test "weaning her at the right pace nearly always makes a wild owl" {
  expect seasons_ending(:careful, :wild) >= 18
}

test "feeding her in plain sight to the end makes a tame one" {
  expect seasons_ending(:doting, :tame) >= 18
}

test "never cutting her meals makes a lodger" { expect seasons_ending(:generous, :lodger) >= 18 }

test "an owl who is let out early, or with no practice, usually has to be brought back" {
  expect seasons_ending(:hasty, :second_chance) >= 12 and seasons_ending(:hasty, :wild) == 0
  expect seasons_ending(:untaught, :second_chance) >= 18
}

test "an owl who is never let out stays for good" {
  expect seasons_ending(:jailer, :resident) == 20
}

test "three visits in the last month are a wild owl's, and four are a lodger's" {
  seasons = List.filled_by(120, seed => season.replay(seed, play_out(:careful, seed)))
  for (visits, expected) in [(3, Ending.wild), (4, Ending.lodger)] {
    matching = seasons.filter(
      played => played.nights[152..].count(night => night.trip_to_shelf() is not none) == visits
    )

    expect not matching.is_empty() and matching.all(played => ending_of(played) == expected)
  }
}
