// What the volunteer gets to know. Until the spring visit, the page tells of each night from an
// Entry, and never from the Night itself.
import ./calendar { Weather }
import ./mind { Score }
import ./night { Home, Night, low_weight }
import ./owl { Trip }
import ./plan { Plan }
import ./prey { Prey }
import ./season { Season }

// How she behaves toward people.
pub type Manner = wary | watchful | expectant | devoted

pub table manner_of(fondness: Score) -> Manner {
  0..=19  => :wary
  20..=39 => :watchful
  40..=59 => :expectant
  else    => :devoted
}

// What the camera and the scale record when she's in front of them.
pub data Sighting { weight: Int, manner: Manner }

pub data Entry {
  night: Int,
  weather: Weather,
  home: Home,
  plan: Plan,
  // Her trips to the shelf and to practice, in order. Those to the fields are left out.
  trips: List<Trip>,
  sighting: Sighting?,
}

pub fn observe(night: Night) -> Entry {
  claim every trip in result.trips { trip.place is :shelf | :practice }

  // Once she's free, she's seen on just those nights when she comes to the shelf.
  claim (result.sighting is none) == (night.home == :fields and night.trip_to_shelf() is none)
  claim if result.sighting is some(seen) { seen.weight == night.weight }

  is_seen = night.home != :fields or night.trip_to_shelf() is not none
  Entry {
    night: night.number,
    weather: night.weather,
    home: night.home,
    plan: night.plan,
    trips: night.trips.filter(trip => trip.place is :shelf | :practice),
    sighting: if is_seen {
      Sighting { weight: night.weight, manner: manner_of(night.fondness) }
    } else {
      none
    },
  }
}

pub fn entries_of(season: Season) -> List<Entry> {
  claim result.size == season.nights.size

  // Every morning on which she was too light has a warning in the notebook, and no other has.
  claim every i, night in season.nights { result[i].is_warning() == (night.weight < 260) }

  season.nights.map(observe)
}

// A pellet as it lies on the tray. It leaves out the meals' numbers, whose gaps would tell how much
// she ate in between.
pub data FoundPellet { night: Int, prey: List<Prey> }

pub fn pellets_of(season: Season) -> List<FoundPellet> {
  spec found = season.owl.body.pellets.filter(pellet => pellet.is_found)

  // Each pellet that was found is here once, with just what it held, and no other is.
  claim result.size == found.size
  claim every i, pellet in found {
    result[i].night == pellet.night and result[i].prey == pellet.meals.map(meal => meal.prey)
  }

  season.owl.body.found_pellets()
    .map(pellet => FoundPellet { night: pellet.night, prey: pellet.meals.map(meal => meal.prey) })
}

// The weight to warn the player of this morning, or none if there's nothing to warn of.
pub fn warning_for(season: Season) -> Int? {
  claim (result is none) == (season.owl.body.weight >= 260)
  claim if result is some(weight) { weight == season.owl.body.weight }

  entry = observe(try season.nights.last())
  if entry.is_warning() { entry.sighting?.weight } else { none }
}

pub fn Entry.is_warning(self) -> Bool { @sighting is some(seen) and seen.weight < low_weight }

pub fn Entry.trip_to(self, place: mind.Place) -> Trip? {
  @trips.first_where(trip => trip.place == place)
}

pub fn Entry.mice_taken(self) -> Int { @trip_to(:shelf)?.catches else 0 }

pub fn Entry.mice_left(self) -> Int { max(0, @plan.ration - @mice_taken()) }

// The latest night on which she was seen, and what was seen.
pub fn last_sighting(entries: [Entry]) -> (Int, Sighting)? {
  entry = try entries.last_where(entry => entry.sighting is not none)
  (entry.night, try entry.sighting)
}
