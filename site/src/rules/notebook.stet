// What the volunteer gets to know. A Notebook is all that the page is given of a season.
import json { Json }
import xxh

import ./body { Pellet }
import ./calendar { Weather }
import ./ending { Visit }
import ./mind { Score }
import ./night { Home, Night, low_weight }
import ./owl { mice_dared }
import ./plan { Drill, Plan, Ration }
import ./prey { Prey }
import ./season { Season, nights_of_care }
import ./trip { Trip }

part secrecy

pub type Notebook {
  pub readonly entries: List<Entry>,
  pub readonly pellets: List<FoundPellet>,
  // The weight to warn the player of this morning.
  pub readonly warning: Int?,
  pub readonly is_critical: Bool,
  pub readonly is_free: Bool,
  pub readonly forecast: Weather,
  pub readonly untouched_streak: Int,
  pub readonly can_open_door: Bool,
  pub readonly can_step_away: Bool,
  // You can only judge her hunting in the aviary, so this is none while she's free.
  pub readonly best_drill: Drill?,
  pub readonly spring_visit: Visit?,
}

// This is only for its fingerprint.
Notebook is Json

pub fn Notebook.new(season: Season) -> Notebook {
  spec weight = season.owl.body.weight
  spec found = season.owl.body.pellets.filter(pellet => pellet.is_found)

  // There's a warning just when she's too light, and it gives her real weight.
  claim result.warning == if weight < 260 { some(weight) } else { none }
  claim result.is_critical == (weight < 225)

  // It says whether she'd still be indoors at the frost, after which the door can't be opened.
  claim result.would_winter_indoors()
    == (weight < 260 and season.nights.size + nights_of_care(weight) >= 40)

  // Every morning on which she was too light is marked, and no other is.
  claim result.entries.size == season.nights.size
  claim every i, night in season.nights { result.entries[i].is_warning() == (night.weight < 260) }

  // Each pellet that was found is here once, with just what it held, and no other is.
  claim result.pellets.size == found.size
  claim every i, pellet in found {
    result.pellets[i].night == pellet.night
      and result.pellets[i].prey == pellet.meals.map(meal => meal.prey)
  }

  // The page offers the moves that the rules allow.
  claim result.is_free == season.is_free and result.can_open_door == season.allows(:open_door)
  claim every ration: Ration {
    if ration >= 1 { result.can_step_away == season.allows(:step_away(ration)) }
  }

  // The spring visit never comes early, and never takes the place of a warning.
  claim (result.spring_visit is not none) == (season.nights.size >= 182 and weight >= 260)

  // It says rightly what she would dare to eat, and never passes a fond owl off as one who isn't.
  claim every plan: Plan {
    result.would_dare(plan) == (plan.ration <= mice_dared(season.owl.nerve, plan.approach))
  }

  claim if season.owl.memory.fondness >= 40 { result.may_be_fond() }

  // What's proved of these elsewhere holds for the page's copies too.
  claim result.entries == season.nights.map(observe)
  claim result.untouched_streak == season.untouched_streak()
  claim result.forecast == season.forecast()
  claim if result.spring_visit is some(visit) {
    visit.ending == ending.ending_of(season)
      and visit.nights == season.nights
      and visit.nature == season.owl.nature
  }

  entries = season.nights.map(observe)
  Notebook {
    warning: warning_in(entries),
    entries,
    pellets: season.owl.body.found_pellets().map(tease_apart),
    is_critical: season.is_critical(),
    is_free: season.is_free,
    forecast: season.forecast(),
    untouched_streak: season.untouched_streak(),
    can_open_door: season.allows(:open_door),
    can_step_away: season.allows(:step_away(1)),
    best_drill: if season.is_free { none } else { season.owl.craft.best_drill() },
    spring_visit: if season.is_spring() {
      Visit { ending: ending.ending_of(season), nights: season.nights, nature: season.owl.nature }
    } else {
      none
    },
  }
}

// Stands for all that the player can see of the season, including any field that's added later,
// unless its type skips it. `fingerprint_of` in save.stet adds those.
internal fn Notebook.fingerprint(self) -> Text { xxh.xxh64(json.encode(self)).hex(16) }

// The number of the night that's coming.
pub fn Notebook.tonight(self) -> Int { @entries.size + 1 }

pub fn Notebook.is_winter(self) -> Bool { calendar.is_winter(@tonight()) }

pub fn Notebook.is_spring(self) -> Bool { @spring_visit is not none }

// Whether bringing her back this morning would keep her in until spring.
pub fn Notebook.would_winter_indoors(self) -> Bool {
  @warning is some(weight) and calendar.is_winter(@tonight() + nights_of_care(weight))
}

// Whether she'd dare take all of that plan's mice tonight. Any owlet's nerve grows by the night, so
// this gives nothing away.
pub fn Notebook.would_dare(self, plan: Plan) -> Bool {
  plan.ration <= mice_dared(@entries.size, plan.approach)
}

// Before night 7, she daren't take a full meal unless you're in plain sight.
pub fn Notebook.needs_hand_feeding(self) -> Bool {
  claim result == (@tonight() < 7)

  not @would_dare(Plan { ration: 4, approach: :screened })
}

// How she was toward people when she was last seen.
pub fn Notebook.manner(self) -> Manner { last_sighting(@entries)?.1.manner else :wary }

// The reading of her manner is as old as her last visit, and she may have seen you about since.
pub fn Notebook.may_be_fond(self) -> Bool {
  (night, seen) = last_sighting(@entries) else return true
  seen.manner.is_fond() or @entries[night..].any(entry => entry.plan.approach == :openly)
}

// How she behaves toward people.
pub type Manner = wary | watchful | expectant | devoted

// A fond owl waits for people, so she can't be wild.
pub fn Manner.is_fond(self) -> Bool { self is :expectant | :devoted }

pub table manner_of(fondness: Score) -> Manner {
  0..=19  => :wary
  20..=39 => :watchful
  40..=59 => :expectant
  else    => :devoted
}

// What the camera and the scale record when she's in front of them.
pub data Sighting { weight: Int, manner: Manner }

pub data Entry {
  night: Int,
  weather: Weather,
  home: Home,
  plan: Plan,
  // Her trips to the shelf and to practice, in order. Those to the fields are left out.
  trips: List<Trip>,
  sighting: Sighting?,
  // Whether the neighbor put the mice out.
  is_neighbors: Bool = false,
}

// This is only for the notebook's fingerprint. older_saves.stet says why it skips that field.
Entry is Json { skip is_neighbors }

fn observe(night: Night) -> Entry {
  claim (result.night, result.weather, result.home, result.plan, result.is_neighbors)
    == (night.number, night.weather, night.home, night.plan, night.is_neighbors)
  claim every trip in result.trips { trip.place is :shelf | :practice }
  claim every trip in night.trips {
    if trip.place is :shelf | :practice { result.trips.has(trip) }
  }

  // Once she's free, she's seen on just those nights when she comes to the shelf.
  claim (result.sighting is none) == (night.home == :fields and night.trip_to_shelf() is none)
  claim if result.sighting is some(seen) {
    seen.weight == night.weight and seen.manner == manner_of(night.memory.fondness)
  }

  is_seen = night.home != :fields or night.trip_to_shelf() is not none
  Entry {
    night: night.number,
    weather: night.weather,
    home: night.home,
    plan: night.plan,
    is_neighbors: night.is_neighbors,
    trips: night.trips.filter(trip => trip.place is :shelf | :practice),
    sighting: if is_seen {
      Sighting { weight: night.weight, manner: manner_of(night.memory.fondness) }
    } else {
      none
    },
  }
}

// A pellet as it lies on the tray. It leaves out the meals' numbers, whose gaps would tell how much
// she ate in between.
pub data FoundPellet { night: Int, prey: List<Prey> }

fn tease_apart(pellet: Pellet) -> FoundPellet {
  FoundPellet { night: pellet.night, prey: pellet.meals.map(meal => meal.prey) }
}

fn warning_in(entries: [Entry]) -> Int? {
  entry = try entries.last()
  if entry.is_warning() { entry.sighting?.weight } else { none }
}

pub fn Entry.is_warning(self) -> Bool { @sighting is some(seen) and seen.weight < low_weight }

pub fn Entry.trip_to(self, place: mind.Place) -> Trip? {
  @trips.first_where(trip => trip.place == place)
}

pub fn Entry.mice_taken(self) -> Int { @trip_to(:shelf)?.catches else 0 }

pub fn Entry.mice_left(self) -> Int { max(0, @plan.ration - @mice_taken()) }

// The latest night on which she was seen, and what was seen.
pub fn last_sighting(entries: [Entry]) -> (Int, Sighting)? {
  entry = try entries.last_where(entry => entry.sighting is not none)
  (entry.night, try entry.sighting)
}
