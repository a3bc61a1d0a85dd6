// The whole truth about one night. The player sees only part of it, which notebook.stet picks out.
import json { Json }

import ./calendar { Weather }
import ./choice { Dusk }
import ./mind { Memory }
import ./plan { Plan }
import ./trip { Trip }

// Below this weight, the player is warned.
pub const low_weight = 260

pub type Home = aviary | fields | care_room

pub data Night {
  number: Int,
  weather: Weather,
  home: Home,
  plan: Plan,
  trips: List<Trip>,
  // These two are as they stood in the morning.
  weight: Int,
  memory: Memory,
  // Whether the neighbor put the mice out.
  is_neighbors: Bool = false,
}

// This is only for the notebook's fingerprint. older_saves.stet says why it skips that field.
pub Night is Json { skip is_neighbors }

pub fn Night.trip_to_shelf(self) -> Trip? { @trips.first_where(trip => trip.place == :shelf) }

// She was free and there was food on the shelf, and she didn't even come to look.
pub fn Night.is_shelf_untouched(self) -> Bool {
  @home == :fields and @plan.ration > 0 and @trip_to_shelf() is none
}

pub spec fn Night.kept_apart(self) -> Bool {
  @plan.approach != :openly and every trip in @trips { trip.place != :shelf }
}

// Each meal was a catch, and unless she was being nursed, the shelf held just what was put there.
pub spec fn Night.ate_its_catches(self) -> Bool {
  every trip in @trips {
    trip.ate_its_catches(@plan)
      and if trip.place == :shelf and @home != :care_room { trip.tries == @plan.ration }
  }
}

// This night is what an owl who woke with that weight and that memory would choose to do, and
// her new weight comes of its meals. Indoors she has no choice to make, and learns nothing of any
// place.
pub spec fn Night.follows_from(self, weight: Int, memory: Memory) -> Bool {
  if @weight != weight - weight / 12 + @trips.sum(choice.grams_from) { return false }
  if @home == :care_room { return @memory.successes == memory.successes }
  dusk = Dusk {
    weight: weight - weight / 12,
    memory,
    is_free: @home == :fields,
    has_drill: @plan.drill is not none,
  }

  dusk.leads_to(@trips, @memory)
}
