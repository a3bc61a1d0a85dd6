// The owl as a whole, and how she spends a night.
import random { Rng }

import ./body { Body, dated }
import ./calendar { Weather }
import ./choice { Dusk }
import ./hunting { Craft, Field }
import ./mind { Memory, Place }
import ./nature { Nature }
import ./plan { Approach, Drill, Plan }
import ./prey { Prey }
import ./trip { Trip, prey_from }

part owl_spec

const strikes_per_trip = 4

// Indoors she's fed by hand, and gets more than the shelf would ever hold.
const mice_in_care = 5

// She arrives with middling hopes of the shelf, and has tried nowhere else.
pub const first_memory = Memory { successes: [50, none, none, none, none] }

// All that she meets in one night.
pub data Evening { night: Int, weather: Weather, plan: Plan, is_free: Bool }

pub data Owl {
  nature: Nature = :steady,
  body: Body = Body(),
  memory: Memory = first_memory,
  craft: Craft = Craft {},
  // An owlet has to find the nerve to feed herself.
  nerve: Size = 0,
}

// She visits each place at most once, for as long as one seems worth the flight.
pub fn Owl.spend_night(edit self, evening: Evening, edit rng: Rng) -> List<Trip> {
  spec dusk = Dusk {
    weight: old @body.weight - old @body.weight / 12,
    memory: old @memory,
    is_free: evening.is_free,
    has_drill: evening.plan.drill is not none,
  }

  // Her own hunger and her own memory choose each trip, among all of the places open to her.
  claim dusk.leads_to(result, @memory)

  // She goes nowhere but where her hunger and her memory have just sent her.
  claim before Owl.visit(_, place, _, _) {
    last mind.choose returned some(chosen) and chosen == place
  }

  claim @body.weight >= old @body.weight - old @body.weight / 12
  claim @body.weight == dusk.weight_after(result)

  // She never goes badly hungry without trying the shelf, so its scale always catches a low weight.
  claim if @body.weight <= 290 { result.any(trip => trip.place == :shelf) }

  claim are_her_meals(result, @body, old @body, evening)
  claim has_learned(@craft, result, old @craft)

  // Her feeling for you changes by the table. The winter changes neither that nor her skill.
  claim if evening.night <= 40 {
    found_it_bare = evening.plan.ration == 0 and result.any(trip => trip.place == :shelf)
    change = fondness_due(@nature, evening.plan.approach, result, found_it_bare)
    @memory.fondness == max(0, min(old @memory.fondness + change, 100))
  }

  claim if evening.night > 40 and evening.is_free { @craft.skill == old @craft.skill }
  claim if evening.night > 40 { @memory.fondness == old @memory.fondness }
  claim @nerve == old @nerve + if evening.night <= 40 { 1 } else { 0 }

  @body.pass_day()
  var trips = List<Trip>(), places = places_open(evening)
  while mind.choose(@body.hunger(), @memory, places) is some(place) {
    invariant has_chosen(trips, self, dusk) and are_left_to_try(places, trips, dusk)
    invariant are_her_meals(trips, @body, old @body, evening)
    invariant has_learned(@craft, trips, old @craft)

    trips.push(@visit(place, evening, edit rng))
    places.retain(other => other != place)
  }

  if not calendar.is_winter(evening.night) { @get_used_to(evening.plan.approach, trips) }
  trips
}

pub fn Owl.spend_night_in_care(edit self, night: Int) -> Trip {
  claim @memory.fondness
    == min(old @memory.fondness + (if @nature == :clingy { 12 } else { 6 }), 100)
  claim @body.weight == old @body.weight - old @body.weight / 12 + 45 and @nerve == old @nerve + 1
  claim choice.grams_from(result) == 45 and @body.pellets == old @body.pellets
  claim @body.diet() == (old @body).diet() + dated(night, result.prey)
  claim result.place == :shelf and every plan: Plan { result.ate_its_catches(plan) }

  @body.pass_day()
  var trip = Trip { place: :shelf, tries: mice_in_care, catches: mice_in_care }
  for _ in 0..mice_in_care { @eat(:white_mouse, night, edit trip) }
  @get_used_to(:openly, [trip])
  trip
}

fn places_open(evening: Evening) -> List<Place> {
  if evening.is_free { return [:shelf, :meadow, :hedgerow, :riverbank] }
  if evening.plan.drill is none { [:shelf] } else { [:shelf, :practice] }
}

fn Owl.visit(edit self, place: Place, evening: Evening, edit rng: Rng) -> Trip {
  proved require @body.weight < 350
  spec hope_before = (old @memory).hope(place)

  // She never remembers a success that she didn't have. Only practice is worth anything without a
  // meal, and a shelf that left her hungry is worth no more than she got from it.
  claim if place != :practice and @body.weight == old @body.weight {
    @memory.hope(place) <= hope_before
  }

  claim if place == :shelf and @body.weight < 350 {
    @memory.hope(place) <= max(hope_before, 100 * result.prey.size / 4)
  }

  claim @body.weight >= old @body.weight and result.place == place
  claim was_fed_by(result, @body, old @body, evening)
  claim @memory.fondness == old @memory.fondness
  claim every other: Place {
    @memory.successes[Int(other)]
      == if other == place {
        some((2 * hope_before + choice.outcome_of(result, @body.weight)) / 3)
      } else {
        old @memory.successes[Int(other)]
      }
  }

  claim has_learned(@craft, [result], old @craft)
  claim if evening.night > 40 and place != :practice { @craft.skill == old @craft.skill }
  claim if place == :shelf { result.tries == evening.plan.ration }

  weight_before = @body.weight
  trip = match place {
    :shelf => @visit_shelf(evening)
    :practice => @practice(evening.plan.drill else panic("no drill was set up"), evening, edit rng)
    :meadow => @hunt(:meadow, evening, edit rng)
    :hedgerow => @hunt(:hedgerow, evening, edit rng)
    :riverbank => @hunt(:riverbank, evening, edit rng)
  }

  @memory.remember(place, worth_of(trip, @body.weight - weight_before, @body.hunger() == 0))
  trip
}

// What a trip is worth in her memory, in grams. A shelf that filled her up counts for all that it
// held. Practice is play, so even a miss is worth something, and a meal that she caught in the wild
// counts double.
fn worth_of(trip: Trip, grams_eaten: Int, is_full: Bool) -> Int {
  match trip.place {
    :shelf => if is_full { trip.tries * Prey.white_mouse.grams } else { grams_eaten }
    :practice => 15 + 7 * trip.catches
    else => grams_eaten * 2
  }
}

fn Owl.visit_shelf(edit self, evening: Evening) -> Trip {
  // A mouse on the shelf is certain. She leaves one only if she's full, or doesn't dare.
  claim @body.weight >= 350
    or result.catches == min(evening.plan.ration, mice_dared(old @nerve, evening.plan.approach))
  claim was_fed_by(result, @body, old @body, evening)

  most = min(evening.plan.ration, mice_dared(@nerve, evening.plan.approach))
  var trip = Trip { place: :shelf, tries: evening.plan.ration, catches: 0 }
  while trip.catches < most and @body.hunger() > 0 {
    trip.catches += 1
    @eat(:white_mouse, evening.night, edit trip)
  }

  trip
}

fn Owl.eat(edit self, prey: Prey, night: Int, edit trip: Trip) {
  claim @body.diet() == (old @body).diet() + [(night, prey)]
  claim @body.weight == old @body.weight + prey.grams and trip.prey == old trip.prey + [prey]

  @body.eat(prey, night)
  trip.prey.push(prey)
}

// At first she'll only eat a full meal from your hand.
internal fn mice_dared(nerve: Size, approach: Approach) -> Int {
  match approach {
    :openly => 4
    :screened => 1 + nerve / 2
    :unseen => nerve / 3
  }
}

fn Owl.practice(edit self, drill: Drill, evening: Evening, edit rng: Rng) -> Trip {
  proved require evening.plan.drill == some(drill)
  claim was_fed_by(result, @body, old @body, evening)
  claim before Craft.practice(_, _, _, nature) { nature == old @nature }

  var trip = Trip { place: :practice, tries: 0, catches: 0 }
  while trip.tries < evening.plan.approach.practice_tries and @body.hunger() > 0 {
    invariant was_fed_by(trip, @body, old @body, evening)

    is_catch = rng.below(100) < @craft.chance_at(drill)
    @craft.practice(drill, is_catch, @nature)
    trip.tries += 1
    if not is_catch { continue }
    trip.catches += 1
    if hunting.prey_of(drill) is some(prey) { @eat(prey, evening.night, edit trip) }
  }

  trip
}

table place_of(field: Field) -> Place {
  :meadow    => :meadow
  :hedgerow  => :hedgerow
  :riverbank => :riverbank
}

fn Owl.hunt(edit self, field: Field, evening: Evening, edit rng: Rng) -> Trip {
  spec odds = (old @craft).chance_in(field, evening.weather, evening.night > 40)

  // Every strike is rolled at her chance in that field, in tonight's weather.
  claim before strike_lands(rolled_at, _) { rolled_at == odds }
  claim before Craft.hunt(_, _, _, night, nature) {
    night == evening.night and nature == old @nature
  }

  claim result.tries == strike_lands.calls.size
  claim result.tries == 4 or @body.weight >= 350
  claim was_fed_by(result, @body, old @body, evening)

  chance = @craft.chance_in(field, evening.weather, calendar.is_winter(evening.night))
  var trip = Trip { place: place_of(field), tries: 0, catches: 0 }
  while trip.tries < strikes_per_trip and @body.hunger() > 0 {
    invariant was_fed_by(trip, @body, old @body, evening)

    trip.tries += 1
    if not strike_lands(chance, edit rng) { continue }
    trip.catches += 1
    @eat(hunting.prey_in(field, rng.below(10)), evening.night, edit trip)
  }

  @craft.hunt(field, trip.catches, evening.night, @nature)
  trip
}

fn strike_lands(chance: Int, edit rng: Rng) -> Bool { rng.below(100) < chance }

// What one night does to her fondness. A clingy owl who finds the shelf bare goes looking for you.
table fondness_gained(
  nature: Nature,
  approach: Approach,
  was_fed: Bool,
  found_it_bare: Bool,
) -> Int {
  :clingy | _         | _     | true => 6
  :clingy | :openly   | true  | _    => 12
  :clingy | :openly   | false | _    => 6
  :clingy | :screened | true  | _    => 2
  :clingy | :screened | false | _    => 0
  :clingy | :unseen   | _     | _    => -2
  _       | :openly   | true  | _    => 6
  _       | :openly   | false | _    => 3
  _       | :screened | true  | _    => 1
  _       | :screened | false | _    => 0
  _       | :unseen   | _     | _    => -3
}

fn Owl.get_used_to(edit self, approach: Approach, trips: [Trip]) {
  was_fed = trips.any(trip => trip.place == :shelf and trip.catches > 0)
  found_it_bare = trips.any(trip => trip.place == :shelf and trip.tries == 0)
  gained = fondness_gained(@nature, approach, was_fed, found_it_bare)
  @memory.fondness = (@memory.fondness + gained).clamp(0, 100)
  @nerve += 1
}
