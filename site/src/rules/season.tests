import ./calendar { last_autumn_night }
import ./mind { Memory }
import ./plan { Approach }
import ./volunteers { Volunteer, play_out }

const by_hand = Move.spend_night(Plan { ration: 4, approach: :openly })
const starve = Move.spend_night(Plan { ration: 0, approach: :unseen })

fn after(nights: Size, move: Move) -> Season { replay(1, List.filled(nights, move)) }

test "the door can't be opened until she can fly" {
  expect not after(10, by_hand).allows(:open_door)
  var season = after(11, by_hand)
  season.play(:open_door)
  expect season.is_free and not season.allows(:open_door)
}

test "a starved owl gets warnings, and then can only be brought back" {
  var season = after(1, starve)
  expect season.owl.body.weight == 253 and season.is_underweight() and season.allows(starve)
  season.play(starve)
  season.play(starve)
  expect season.owl.body.weight == 213 and season.is_critical() and not season.allows(starve)

  season.play(:bring_back)
  expect season.nights.map(night => night.weight) == [253, 232, 213, 241, 266, 289, 310]
  expect not season.allows(:bring_back) and season.allows(by_hand)
}

test "an owl left to the winter too soon stops the calendar, and can be brought back" {
  var season = after(last_autumn_night - 1, by_hand)
  season.play(:open_door)
  season.play(by_hand)
  expect not season.allows(by_hand)

  expect not season.allows(:step_away(0))
  season.play(:step_away(1))
  expect season.is_underweight() and not season.is_spring() and season.nights.size < 50
  season.play(:bring_back)
  expect not season.is_free and not season.allows(:open_door)
  season.play(:step_away(0))
  expect season.is_spring() and season.nights.size == 182
}

test "there's always a move to make until spring" (seed: u16, nature: Nature, moves: List<Move>) {
  season = replay(seed, moves, nature: nature)
  expect season.is_spring()
    != [by_hand, :bring_back, :step_away(1)].any(move => season.allows(move))
}

test "the nearer you go, the more of a free owl's pellets you find" {
  for (approach, fewest, most) in [
    (Approach.openly, 100, 100),
    (Approach.screened, 70, 90),
    (Approach.unseen, 38, 62),
  ] {
    moves = List.filled(11, by_hand) + [:open_door, :spend_night(Plan { ration: 4, approach })]
    pellets = List.filled_by(100, seed => replay(seed, moves).owl.body.found_pellets().size - 11)
    expect fewest <= pellets.sum() <= most
  }
}

test "a bare shelf doesn't count as an untouched one" {
  plan = Plan { ration: 0, approach: :unseen }
  away = Night {
    number: 30,
    weather: :clear,
    home: :fields,
    plan,
    trips: [],
    weight: 350,
    memory: Memory { fondness: 0 },
  }

  expect not away.is_shelf_untouched()
  expect Night { ..away, plan: Plan { ..plan, ration: 1 } }.is_shelf_untouched()
}

// Checks the meals and the pellets against the catches and the morning weights, and leaves each
// trip's own list of prey out of it.
fn expect_meals_add_up(season: Season) {
  var weight = 276
  for night in season.nights {
    eaten = season.owl.body.eaten.filter(meal => meal.night == night.number).map(meal => meal.prey)
    caught_at = night.trips.flat_map(trip => List.filled(trip.catches, trip.place))
    taken = caught_at.count(place => place == :shelf)
    expect eaten.count(prey => prey == :white_mouse) == taken
    expect taken <= (if night.home == :care_room { 5 } else { night.plan.ration })
    expect eaten.count(prey => prey.is_wild)
      == caught_at.count(place => place is not :shelf | :practice)
    expect eaten.count(prey => prey is :cricket | :brown_mouse)
      == (if night.plan.drill == :lure { 0 } else { caught_at.count(place => place == :practice) })
    expect night.home == :fields or not eaten.any(prey => prey.is_wild)

    weight += eaten.sum(prey => prey.grams) - weight / 12
    expect night.weight == weight
  }

  // A pellet is known by its night, and has all that she ate since the one before.
  var last_cast = 0
  for pellet in season.owl.body.pellets {
    expect pellet.meals
      == season.owl.body.eaten.filter(meal => last_cast < meal.night <= pellet.night)
    last_cast = pellet.night
  }

  expect season.owl.body.eaten.count(meal => meal.night > last_cast) <= 1
}

test "in a whole season, the pellets hold each meal once, in the order she ate them" {
  for volunteer in Volunteer.all {
    her = replay(7, play_out(volunteer, 7)).owl.body
    in_pellets = her.pellets.flat_map(pellet => pellet.meals)
    expect in_pellets == her.eaten[..in_pellets.size] and her.eaten.size - in_pellets.size <= 1
  }
}

test "her meals add up through a season with nursing in the autumn and in the winter" {
  var season = after(2, starve)
  for move in [Move.bring_back] + List.filled(34, by_hand) + [:open_door, by_hand] {
    season.play(move)
  }

  for move in [Move.step_away(1), :bring_back, :step_away(0)] { season.play(move) }

  in_care = season.nights.filter(night => night.home == :care_room).map(night => night.number)
  expect season.is_spring() and in_care.has(3) and in_care.any(night => night > 40)
  expect_meals_add_up(season)
}

test "her meals add up through any season" (
  seed: u16,
  nature: Nature,
  start: u8,
  moves: List<Move>,
) {
  // The generated moves take over from a volunteer at any point, and the season is then played out.
  for volunteer in [Volunteer.careful, Volunteer.hasty] {
    opening = play_out(volunteer, seed)
    var season = replay(seed, opening[..Int(start) % opening.size] + moves, nature: nature)
    while not season.is_spring() {
      season.play(
        [Move.step_away(1), by_hand, :bring_back].first_where(move => season.allows(move))
          else panic("no move is left")
      )
    }

    expect_meals_add_up(season)
  }
}
