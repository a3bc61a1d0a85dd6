import ./calendar { last_autumn_night }
import ./plan { Approach }

const by_hand = Move.spend_night(Plan { ration: 4, approach: :openly })
const starve = Move.spend_night(Plan { ration: 0, approach: :unseen })

fn after(nights: Size, move: Move) -> Season { replay(1, List.filled(nights, move)) }

test "the door can't be opened until she can fly" {
  expect not after(10, by_hand).allows(:open_door)
  var season = after(11, by_hand)
  season.play(:open_door)
  expect season.is_free and not season.allows(:open_door)
}

test "a starved owl gets warnings, and then can only be brought back" {
  var season = after(1, starve)
  expect season.owl.body.weight == 253 and season.is_underweight() and season.allows(starve)
  season.play(starve)
  season.play(starve)
  expect season.owl.body.weight == 213 and season.is_critical() and not season.allows(starve)

  season.play(:bring_back)
  expect season.nights.map(night => night.weight) == [253, 232, 213, 241, 266, 289, 310]
  expect not season.allows(:bring_back) and season.allows(by_hand)
}

test "an owl left to the winter too soon stops the calendar, and can be brought back" {
  var season = after(last_autumn_night - 1, by_hand)
  season.play(:open_door)
  season.play(by_hand)
  expect not season.allows(by_hand)

  season.play(:step_away(0))
  expect season.is_underweight() and not season.is_spring() and season.nights.size < 50
  season.play(:bring_back)
  expect not season.is_free and not season.allows(:open_door)
  season.play(:step_away(0))
  expect season.is_spring() and season.nights.size == 182
}

test "there's always a move to make until spring" (seed: u16, moves: List<Move>) {
  season = replay(seed, moves)
  expect season.is_spring()
    != [by_hand, :bring_back, :step_away(0)].any(move => season.allows(move))
}

test "the nearer you go, the more of a free owl's pellets you find" {
  for (approach, fewest, most) in [
    (Approach.openly, 100, 100),
    (Approach.screened, 70, 90),
    (Approach.unseen, 38, 62),
  ] {
    moves = List.filled(11, by_hand) + [:open_door, :spend_night(Plan { ration: 4, approach })]
    pellets = List.filled_by(100, seed => replay(seed, moves).owl.body.found_pellets().size - 11)
    expect fewest <= pellets.sum() <= most
  }
}

test "a bare shelf doesn't count as an untouched one" {
  plan = Plan { ration: 0, approach: :unseen }
  away = Night {
    number: 30,
    weather: :clear,
    home: :fields,
    plan,
    trips: [],
    weight: 350,
    fondness: 0,
  }

  expect not away.is_shelf_untouched()
  expect Night { ..away, plan: Plan { ..plan, ration: 1 } }.is_shelf_untouched()
}
