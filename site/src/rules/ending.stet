// What the spring visit finds.
import json { Json }

import ./mind { Place }
import ./nature { Nature }
import ./night { Night }
import ./notebook
import ./season { Season }

// She's judged on her last month, in which a wild owl may still take the odd easy meal.
pub const nights_judged = 30
const most_visits_if_wild = 3

pub type Ending = wild | lodger | tame | second_chance | resident

// The whole truth comes out at last.
pub data Visit { ending: Ending, nights: List<Night>, nature: Nature = :steady }

// This is only for the notebook's fingerprint. older_saves.stet says why it skips that field.
pub Visit is Json { skip nature }

table ending_for(is_free: Bool, is_fond: Bool, needs_shelf: Bool) -> Ending {
  true  | false | false => :wild
  true  | false | true  => :lodger
  true  | true  | _     => :tame
  false | false | _     => :second_chance
  false | true  | _     => :resident
}

// On how many of the last `nights_judged` nights she came to the shelf.
pub fn recent_visits(nights: [Night]) -> Size {
  recent = nights[max(0, nights.size - nights_judged)..]
  recent.count(night => night.trip_to_shelf() is not none)
}

internal fn ending_of(season: Season) -> Ending {
  // A free owl who doesn't wait for people is wild if she came to the shelf on at most three of the
  // last thirty nights.
  claim if season.is_free and season.owl.memory.fondness < 40 {
    last_month = season.nights[max(0, season.nights.size - 30)..]
    (result == :wild)
      == (last_month.count(night => night.trips.any(trip => trip.place == :shelf)) <= 3)
  }

  // Any other owl gets an ending that says truly whether she's caged, and whether she waits for
  // people. So she's never called wild.
  claim (result is :second_chance | :resident) == not season.is_free
  claim (result is :tame | :resident) == (season.owl.memory.fondness >= 40)

  is_fond = notebook.manner_of(season.owl.memory.fondness).is_fond()
  ending_for(season.is_free, is_fond, recent_visits(season.nights) > most_visits_if_wild)
}

// How many meals she got from a place, on the nights when she was free.
pub fn free_meals_at(nights: [Night], place: Place) -> Int {
  nights
    .filter(night => night.home == :fields)
    .sum(night => night.trips.sum(trip => if trip.place == place { Int(trip.catches) } else { 0 }))
}
