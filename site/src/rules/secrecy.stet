// The proof that an owl gives away nothing, not even her nature, but by what she's seen to do. Once
// she's free, that's her visits and her pellets.
part of notebook

// The two nights may differ in all that she did and learned in the fields, and if she stayed away
// from the shelf, in her weight and her feeling for you as well.
spec fn look_alike(a: Night, b: Night) -> Bool {
  was_seen = a.home != :fields or any trip in a.trips { trip.place == :shelf }
  (a.number, a.weather, a.home, a.plan, a.is_neighbors)
      == (b.number, b.weather, b.home, b.plan, b.is_neighbors)
    and a.trips.filter(trip => trip.place is :shelf | :practice)
      == b.trips.filter(trip => trip.place is :shelf | :practice)
    and if was_seen {
      a.weight == b.weight and manner_of(a.memory.fondness) == manner_of(b.memory.fondness)
    }
}

// This compares whole notebooks, so it covers any field that's added later. Nothing is required of
// the two owls' natures.
pub proof fn same_signs_give_the_same_notebook(a: Season, b: Season) {
  spec found_of_a = a.owl.body.pellets.filter(pellet => pellet.is_found)
  spec found_of_b = b.owl.body.pellets.filter(pellet => pellet.is_found)

  require a.is_free == b.is_free and not a.is_spring()
  require a.is_free or a.owl.craft.best_drill() == b.owl.craft.best_drill()
  require a.forecast() == b.forecast()
  require a.nights.size == b.nights.size
  require every i, night in a.nights { look_alike(night, b.nights[i]) }
  require found_of_a.size == found_of_b.size
  require every i, pellet in found_of_a {
    pellet.night == found_of_b[i].night
      and pellet.meals.map(meal => meal.prey) == found_of_b[i].meals.map(meal => meal.prey)
  }

  claim Notebook(a) == Notebook(b)
  claim every move: season.Move { a.allows(move) == b.allows(move) }

  prove every i, night in a.nights {
    observe(night) == observe(b.nights[i])
      and night.is_shelf_untouched() == b.nights[i].is_shelf_untouched()
  } by {
    are_observed_alike(night, b.nights[i])
  }

  prove a.untouched_streak() == b.untouched_streak()
}

proof fn are_observed_alike(a: Night, b: Night) {
  require look_alike(a, b)
  claim observe(a) == observe(b)
  claim (a.trip_to_shelf() is none) == (b.trip_to_shelf() is none)
}
