// What it means for a night's trips to be her own choice. Only claims use this. It's written apart
// from mind.stet and owl.stet, and calls nothing in them, so that it can catch a slip in either.
import ./mind { Memory, Place }
import ./trip { Trip }

// All that her choice may depend on. The weather and what's on the shelf aren't here.
pub spec data Dusk { weight: Int, memory: Memory, is_free: Bool, has_drill: Bool }

// Each of these is about the point in the night when she has made `trips`.

pub spec fn Dusk.is_open(self, trips: [Trip], place: Place) -> Bool {
  is_in_reach = match place {
    :shelf => true
    :practice => @has_drill and not @is_free
    :meadow | :hedgerow | :riverbank => @is_free
  }

  is_in_reach and every trip in trips { trip.place != place }
}

pub spec fn Dusk.weight_after(self, trips: [Trip]) -> Int { @weight + trips.sum(grams_from) }

pub spec fn grams_from(trip: Trip) -> Int { trip.prey.sum(prey => prey.grams) }

// How well a trip went, out of 100, if it left her at that weight.
pub spec fn outcome_of(trip: Trip, weight: Int) -> Int {
  worth = match trip.place {
    :shelf => if weight >= 350 { 9 * trip.tries } else { grams_from(trip) }
    :practice => 15 + 7 * trip.catches
    else => 2 * grams_from(trip)
  }

  min(worth, 36) * 100 / 36
}

// A trip moves her memory of that place, and of no other, a third of the way to how it went.
pub spec fn Dusk.success(self, trips: [Trip], place: Place) -> Int? {
  last = trips.last() else return @memory.successes[Int(place)]
  earlier = trips[..trips.size - 1]
  if last.place != place { return @success(earlier, place) }
  hope = @success(earlier, place) else @success(earlier, :practice) else 40
  (2 * hope + outcome_of(last, @weight_after(trips))) / 3
}

spec fn Dusk.hunger(self, trips: [Trip]) -> Int { max(0, min(350 - @weight_after(trips), 100)) }

spec fn Dusk.pull(self, trips: [Trip], place: Place) -> Int {
  hope = @success(trips, place) else @success(trips, :practice) else 40
  if place == :shelf { hope + @memory.fondness / 2 + max(0, @hunger(trips) - 50) } else { hope }
}

spec fn Dusk.is_tempted(self, trips: [Trip], place: Place) -> Bool {
  @is_open(trips, place) and @hunger(trips) > 0 and @pull(trips, place) + @hunger(trips) >= 55
}

// No open place pulls harder, and a tie goes to the first in the order of `Place`.
pub spec fn Dusk.goes_next(self, trips: [Trip], place: Place) -> Bool {
  @is_tempted(trips, place) and every other: Place {
    if @is_open(trips, other) and other != place {
      @pull(trips, other) < @pull(trips, place)
        or (@pull(trips, other) == @pull(trips, place) and Int(place) < Int(other))
    }
  }
}

// She chose each of these trips, stopped only when nothing tempted her, and woke remembering them.
pub spec fn Dusk.leads_to(self, trips: [Trip], morning: Memory) -> Bool {
  (every i, trip in trips { @goes_next(trips[..i], trip.place) })
    and (every place: Place { not @is_tempted(trips, place) })
    and every place: Place { morning.successes[Int(place)] == @success(trips, place) }
}
