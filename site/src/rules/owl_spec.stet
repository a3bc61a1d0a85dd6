// The terms that owl.stet's claims are written in. None of this runs.
part of owl

// Her new meals, and the weight that they add, are just what the trip caught or took.
spec fn was_fed_by(trip: Trip, now: Body, before: Body, evening: Evening) -> Bool {
  now.weight == before.weight + choice.grams_from(trip)
    and now.diet() == before.diet() + dated(evening.night, trip.prey)
    and trip.ate_its_catches(evening.plan)
}

// The night's meals are just what her trips caught or took, and the shelf held what was put there.
spec fn are_her_meals(trips: [Trip], now: Body, before: Body, evening: Evening) -> Bool {
  now.diet() == before.diet() + dated(evening.night, prey_from(trips)) and every trip in trips {
    trip.ate_its_catches(evening.plan)
      and if trip.place == :shelf { trip.tries == evening.plan.ration }
  }
}

// She learns each field that she tries, catch or no catch, and forgets nothing.
spec fn has_learned(now: Craft, trips: [Trip], before: Craft) -> Bool {
  now.skill >= before.skill and every field: Field {
    known = before.local_knowledge[Int(field)]
    now.local_knowledge[Int(field)] >= known and every trip in trips {
      if trip.place == place_of(field) { now.local_knowledge[Int(field)] >= min(known + 1, 15) }
    }
  }
}

// She chose each of the trips so far, and her weight and her memory are as they left them.
spec fn has_chosen(trips: [Trip], now: Owl, dusk: Dusk) -> Bool {
  (every i, trip in trips { dusk.goes_next(trips[..i], trip.place) })
    and now.body.weight == dusk.weight_after(trips)
    and now.memory.fondness == dusk.memory.fondness
    and every place: Place {
      now.memory.successes[Int(place)] == dusk.success(trips, place)
    }
}

// These are the places that she can still go to, in the order that settles a tie.
spec fn are_left_to_try(places: [Place], trips: [Trip], dusk: Dusk) -> Bool {
  (places.has(:shelf) or trips.any(trip => trip.place == :shelf))
    and (every place: Place { places.has(place) == dusk.is_open(trips, place) })
    and every j in 0..places.size {
      every i in 0..j { Int(places[i]) < Int(places[j]) }
    }
}

// This is written out apart from `fondness_gained`, so that it can catch a slip in it.
spec fn fondness_due(
  nature: Nature,
  approach: Approach,
  trips: [Trip],
  found_it_bare: Bool,
) -> Int {
  was_fed = any trip in trips { trip.place == :shelf and trip.catches > 0 }
  (usual, if_clingy) = match approach {
    :openly => if was_fed { (6, 12) } else { (3, 6) }
    :screened => if was_fed { (1, 2) } else { (0, 0) }
    :unseen => (-3, -2)
  }

  if nature != :clingy { usual } else if found_it_bare { 6 } else { if_clingy }
}
