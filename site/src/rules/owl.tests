fn in_aviary(plan: Plan) -> Evening { Evening { night: 1, weather: :clear, plan, is_free: false } }

fn night_of(edit owl: Owl, evening: Evening) -> List<Trip> {
  var rng = random.new(1)
  owl.spend_night(evening, edit rng)
}

test "a new owlet eats four mice from your hand, one from a glove, and none alone" {
  for (approach, mice, fondness) in [
    (Approach.openly, 4, 16),
    (Approach.screened, 1, 11),
    (Approach.unseen, 0, 7),
  ] {
    var owl = Owl {}
    trips = night_of(edit owl, in_aviary(Plan { ration: 4, approach }))
    expect trips == [
      Trip { place: :shelf, tries: 4, catches: mice, prey: List.filled(mice, Prey.white_mouse) },
    ]
    expect owl.body.weight == 253 + 9 * mice and owl.memory.fondness == fondness
  }
}

test "she practices while she's hungry, and stops once the shelf has filled her up" {
  var owl = Owl { nerve: 12 }
  feast = in_aviary(Plan { ration: 4, approach: :screened, drill: :lure })
  expect night_of(edit owl, feast).map(trip => trip.place) == [:shelf, :practice]
  for _ in 0..12 { _ = night_of(edit owl, feast) }
  expect night_of(edit owl, feast).map(trip => trip.place) == [:shelf]
}

test "a night's meals are just what her trips caught" (plan: Plan, is_free: Bool, seed: u16) {
  var owl = Owl { craft: Craft { skill: 50 }, nerve: 6 }, rng = random.new(seed)
  trips = owl.spend_night(Evening { night: 9, weather: :clear, plan, is_free }, edit rng)
  eaten = owl.body.eaten.map(meal => meal.prey)
  caught_at = trips.flat_map(trip => List.filled(trip.catches, trip.place))

  expect eaten.count(prey => prey == :white_mouse) == caught_at.count(place => place == :shelf)
  expect eaten.count(prey => prey == :white_mouse) <= plan.ration
  expect eaten.count(prey => prey.is_wild)
    == caught_at.count(place => place is not :shelf | :practice)
  expect eaten.count(prey => prey is :cricket | :brown_mouse)
    == (if plan.drill == :lure { 0 } else { caught_at.count(place => place == :practice) })
  expect is_free or not eaten.any(prey => prey.is_wild)
  expect Set.of(trips.map(trip => trip.place)).size == trips.size
}

test "her strikes land as often as her chance in that field says" {
  // With a skill of 60, she has 30 before the field, the weather and the winter take their share.
  for (field, weather, night, percent) in [
    (Field.meadow, Weather.clear, 40, 30),
    (Field.meadow, Weather.clear, 41, 20),
    (Field.meadow, Weather.rain, 40, 5),
    (Field.hedgerow, Weather.rain, 40, 16),
    (Field.riverbank, Weather.windy, 40, 16),
  ] {
    var rng = random.new(1), tries = 0, catches = 0
    for _ in 0..5000 {
      var owl = Owl { craft: Craft { skill: 60 } }
      plan = Plan { ration: 0, approach: :unseen }
      trip = owl.hunt(field, Evening { night, weather, plan, is_free: true }, edit rng)
      tries += trip.tries
      catches += trip.catches
    }

    expect tries == 20_000 and (catches - 200 * percent).abs() < 200
  }
}

test "mice that she didn't dare to take aren't remembered as a meal" {
  // She hoped for 50, and moves a third of the way to 0 for no mouse, or to 25 for one.
  for (approach, hope) in [(Approach.unseen, 33), (Approach.screened, 41)] {
    var owl = Owl {}
    _ = night_of(edit owl, in_aviary(Plan { ration: 4, approach }))
    expect owl.memory.hope(:shelf) == hope
  }
}

test "a clingy owlet grows fond twice as fast, forgets slowly, and looks for you at a bare shelf" {
  for (approach, ration, nerve, if_clingy, otherwise) in [
    (Approach.openly, 4, 0, 12, 6),
    (Approach.screened, 4, 0, 2, 1),
    (Approach.unseen, 4, 12, -2, -3),
    // The shelf isn't bare just because she daren't take from it.
    (Approach.unseen, 4, 0, -2, -3),
    (Approach.openly, 0, 0, 6, 3),
    (Approach.screened, 0, 0, 6, 0),
    (Approach.unseen, 0, 0, 6, -3),
  ] {
    for nature in Nature.all {
      var owl = Owl { nature, nerve }
      _ = night_of(edit owl, in_aviary(Plan { ration, approach }))
      expect owl.memory.fondness - 10 == if nature == :clingy { if_clingy } else { otherwise }
    }
  }
}

test "nursing makes a clingy owlet twice as fond" (nature: Nature) {
  var owl = Owl { nature }
  _ = owl.spend_night_in_care(1)
  expect owl.memory.fondness == if nature == :clingy { 22 } else { 16 }
}
